// A row that's removed leaves the next one under the pointer.
import test_tabs { css }
import ./page_helpers/visits { open_on_sunday }
import ./rules/dish { BatchSize, Dish, Ingredient }
import ./rules/household { Household, Lot }
import ./rules/keeping { Place }
import ./rules/kitchen { family, hana, recipe, sunday }

with test_tabs

// It has three of everything, and each lot has that many portions in that place.
fn full_house(portions: BatchSize, place: Place) -> Household {
  var home = family()
  foods: List<Text> = ["Leek", "Miso", "Tofu"]
  ingredients = foods.map(name => Ingredient { name, amount: 1 })
  home.change_child(hana, child => child.excluded = copy foods)
  for name in ["Fry", "Soup", "Stew"] {
    dish_id = home.add_dish(Dish { ..recipe(name, freezer: 14), ingredients })
    home.add_lot(Lot { dish_id, cooked_on: sunday, place, portions })
  }

  home
}

test "a double click on a lot's button removes just that lot" {
  (portions, place, button, left): (BatchSize, Place, Text, List<Text>) = each(
    (1, :fridge, "Take one Fry out of stock", ["Soup", "Stew"]),
    (1, :fridge, "Take all the Soup out of stock", ["Fry", "Stew"]),
    (2, :freezer, "Take all the Fry out of stock", ["Soup", "Stew"]),
  )

  tab = open_on_sunday(full_house(portions, place))
  tab.click("Portions")
  expect tab.count(css("tbody tr")) == 3
  tab.double_click(button)
  expect tab.texts(css("tbody .dish")) == left
}

test "a double click on any other list's button removes just its own row" {
  (path, button, rows): (List<Text>, Text, Text) = each(
    (["Dishes", "Edit Stew"], "Remove ingredient 2", ".ingredient"),
    (["Family"], "Remove: Leek", ".ruled-out"),
  )

  tab = open_on_sunday(full_house(1, :fridge))
  for step in path { tab.click(step) }
  expect tab.count(css(rows)) == 3
  tab.double_click(button)
  expect tab.count(css(rows)) == 2
}
