// What an exclusion keeps out of a child's boxes, from Family through to the grid.
import test_tabs { BrowserTab, css }
import ./rules/household { Household, Lot }
import ./rules/kitchen { family, hana, made_of, recipe, ren, sunday }
import ./visit { open_on_sunday }

with test_tabs

// Types a dish into an empty cell, and leaves the cell empty again.
fn is_accepted(tab: BrowserTab, child: Str, dish: Str) -> Bool {
  cell = "{child}, Friday, Main"
  tab.click("Week")
  tab.type(cell, dish)
  tab.press("enter")
  if tab.value(cell) != dish { return false }
  tab.press_in(cell, "delete")
  true
}

fn hana_alone(excluded: List<Text>) -> Household {
  var home = family()
  home.remove_child(ren)
  home.change_child(hana, child => child.excluded = copy excluded)
  home
}

test "a child who can't have dairy isn't offered a cheese gratin, or given one" {
  (excluded, foods): (Text, List<Str>) =
    each(("dairy", ["Cheese", "Butter", "Potatoes"]), ("乳", ["チーズ"]))
  var home = hana_alone([excluded])
  dish_id = home.add_dish(made_of(recipe("Gratin", fridge: 3, course: :side), foods))
  home.add_lot(Lot { dish_id, cooked_on: sunday, place: :fridge, portions: 2 })
  tab = open_on_sunday(home)
  expect tab.count(css(".use")) == 0 and tab.is_visible("2 wasted")
  expect not is_accepted(tab, "Hana", "Gratin")
  expect tab.is_visible("Gratin has {excluded}, which Hana can't have.")
  tab.click("Family")
  expect tab.texts(css(".ruled-out")) == ["{excluded} rules out Gratin."]
}

test "a child who can't have cheese can have milk" {
  var home = hana_alone(["cheese"])
  home.add_dish(recipe("Pudding", from: "Milk"))
  expect is_accepted(open_on_sunday(home), "Hana", "Pudding")
}

// Ticks or unticks a name under one of Hana's exclusions.
fn toggle_mark(tab: BrowserTab, name: Str, excluded: Str) {
  tab.click("Family")
  tab.click("{name} is fine for Hana, under {excluded}")
}

// Neither child can have egg, and two portions of Nasu miso are spare.
fn open_with_eggplant() -> BrowserTab {
  var home = family()
  home.change_child(ren, child => child.excluded = ["egg"])
  dish_id = home.add_dish(made_of(recipe("Nasu miso"), ["Eggplant", "Miso"]))
  home.add_dish(made_of(recipe("Nasu omelette"), ["Eggplant", "Eggs"]))
  home.add_lot(Lot { dish_id, cooked_on: sunday, place: :fridge, portions: 2 })
  open_on_sunday(home)
}

// What Hana can be given of Nasu miso and Nasu omelette, and then what Ren can.
fn nasu_accepted(tab: BrowserTab) -> List<Bool> {
  ["Hana", "Ren"].flat_map(
    child => ["Nasu miso", "Nasu omelette"].map(dish => is_accepted(tab, child, dish))
  )
}

test "a child who can't have egg is given eggplant, while it's marked as fine for them" {
  tab = open_with_eggplant()
  expect nasu_accepted(tab) == [false, false, false, false] and tab.count(css(".use")) == 0

  toggle_mark(tab, "Eggplant", "egg")
  expect tab.is_disabled("Eggs is fine for Hana, under egg")
  expect nasu_accepted(tab) == [true, false, false, false]
  tab.reload()
  expect nasu_accepted(tab) == [true, false, false, false]
  expect tab.count(css(".lacquer-1 .use")) == 2 and tab.count(css(".lacquer-0 .use")) == 0

  tab.click("Use spare Nasu miso for Hana on Monday")
  expect tab.count(css(".excluded, .serious")) == 0
  toggle_mark(tab, "Eggplant", "egg")
  tab.click("Week")
  expect tab.texts(css(".excluded")) == ["has egg"]
  expect tab.texts(css(".serious p")) == ["Hana can't have the Nasu miso on Mon, Mar 1."]
}
