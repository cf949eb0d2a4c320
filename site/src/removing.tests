// A row that's removed leaves the next one under the pointer.
import test_tabs { css }
import ./page_helpers/visits { open_on_sunday }
import ./rules/dish { Dish, Ingredient }
import ./rules/household { Household, Lot }
import ./rules/kitchen { family, hana, recipe, sunday }

with test_tabs

// It has three of everything, and each lot is a single portion.
fn full_house() -> Household {
  var home = family()
  foods: List<Text> = ["Leek", "Miso", "Tofu"]
  ingredients = foods.map(name => Ingredient { name, amount: 1 })
  home.change_child(hana, child => child.excluded = copy foods)
  for name in ["Fry", "Soup", "Stew"] {
    dish_id = home.add_dish(Dish { ..recipe(name), ingredients })
    home.add_lot(Lot { dish_id, cooked_on: sunday, place: :fridge, portions: 1 })
  }

  home
}

test "a double click on any list's button removes just its own row" {
  (path, button, rows): (List<Text>, Text, Text) = each(
    (["Portions"], "Take one Fry out of stock", "tbody tr"),
    (["Portions"], "Take all the Soup out of stock", "tbody tr"),
    (["Dishes", "Edit Stew"], "Remove ingredient 2", ".ingredient"),
    (["Family"], "Remove: Leek", ".ruled-out"),
  )

  tab = open_on_sunday(full_house())
  for step in path { tab.click(step) }
  expect tab.count(css(rows)) == 3
  tab.double_click(button)
  expect tab.count(css(rows)) == 2
}
