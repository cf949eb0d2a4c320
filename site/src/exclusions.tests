// What an exclusion keeps out of a child's boxes, from Family through to the grid.
import test_tabs { BrowserTab, css }
import ./rules/household { Household, Lot }
import ./rules/kitchen { family, hana, made_of, recipe, ren, sunday }
import ./visit { open_on_sunday }

with test_tabs

// Types a dish into an empty cell, and leaves the cell empty again.
fn is_accepted(tab: BrowserTab, child: Str, dish: Str) -> Bool {
  cell = "{child}, Friday, Main"
  tab.click("Week")
  tab.type(cell, dish)
  tab.press("enter")
  if tab.value(cell) != dish { return false }
  tab.press_in(cell, "delete")
  true
}

fn hana_alone(excluded: List<Text>) -> Household {
  var home = family()
  home.remove_child(ren)
  home.change_child(hana, child => child.excluded = copy excluded)
  home
}

test "a child who can't have dairy isn't offered a cheese gratin, or given one" {
  (excluded, foods): (Text, List<Str>) =
    each(("dairy", ["Cheese", "Butter", "Potatoes"]), ("乳", ["チーズ"]))
  var home = hana_alone([excluded])
  dish_id = home.add_dish(made_of(recipe("Gratin", fridge: 3, course: :side), foods))
  home.add_lot(Lot { dish_id, cooked_on: sunday, place: :fridge, portions: 2 })
  tab = open_on_sunday(home)
  expect tab.count(css(".use")) == 0 and tab.is_visible("2 wasted")
  expect not is_accepted(tab, "Hana", "Gratin")
  expect tab.is_visible("Gratin has {excluded}, which Hana can't have.")
  tab.click("Family")
  expect tab.texts(css(".ruled-out")) == ["{excluded} rules out Gratin."]
}

test "a child who can't have cheese can have milk" {
  var home = hana_alone(["cheese"])
  home.add_dish(recipe("Pudding", from: "Milk"))
  expect is_accepted(open_on_sunday(home), "Hana", "Pudding")
}
