// Changing a recipe while portions that were made by the old one are in stock.
import test_tabs { BrowserTab, css, in_row }
import ./page_helpers/readings { batches_listed, shopping }
import ./page_helpers/steps { add_leftovers, enter, exclude, go_on_in_each_way, is_accepted }
import ./page_helpers/visits { close_for, open_first_visit, open_my_own, open_on_sunday }
import ./rules/dish { Dish }
import ./rules/household { Lot }
import ./rules/kitchen { family, made_of, recipe, ren, sunday }

with test_tabs

const still_has_eggs =
  "Mini hamburg still counts as having Eggs until the portions made with it are gone."

fn remove_eggs(tab: BrowserTab) {
  for step in ["Dishes", "Edit Mini hamburg"] { tab.click(step) }
  expect tab.value("Ingredient 3") == "Eggs"
  for step in ["Remove ingredient 3", "Save"] { tab.click(step) }
}

// It's noon on Saturday, March 13, and 2 of the first Sunday's batch are in the freezer.
fn open_with_old_hamburg() -> BrowserTab {
  on_sunday = open_first_visit()
  on_sunday.click("Made Mini hamburg, Sunday prep")
  tab = close_for(on_sunday, 302h)
  expect batches_listed(tab).has("Mini hamburg | Sun, Feb 28, in the freezer | 2")
  tab
}

test "portions made with egg are kept from Hana once the recipe has none, also in a copy" {
  set_time_limit(120s)
  tab = open_with_old_hamburg()
  remove_eggs(tab)
  is_told = tab.is_visible(still_has_eggs)
  go_on_in_each_way(tab)
  tab.click("Week")
  expect tab.count(css("[aria-label^='Use spare Mini hamburg for Hana']")) == 0
  for day in ["Monday", "Tuesday"] {
    expect tab.is_visible("Use spare Mini hamburg for Ren on {day}")
  }

  expect not is_accepted(tab, "Hana", "Mini hamburg")
  expect tab.is_visible("Mini hamburg has egg, which Hana can't have.")
  tab.click("Family")
  expect tab.texts(css(".ruled-out")) == ["egg rules out Mini hamburg, Tamagoyaki, Potato salad."]
  expect is_told
}

test "the new recipe is shopped for at once, and is all that counts when the old portions are gone" {
  set_time_limit(120s)
  on_saturday = open_with_old_hamburg()
  remove_eggs(on_saturday)
  on_saturday.click("Week")
  for day in ["Monday", "Tuesday", "Wednesday"] {
    enter(on_saturday, "Ren, {day}, Main", "Mini hamburg")
  }

  expect shopping(on_saturday)
    == ["Onion, 0.5", "Beef and pork mince, 200 g", "Panko (wheat), 3 tbsp"]

  // The second old portion has been thawed, and is packed on Tuesday morning.
  on_tuesday = close_for(on_saturday, 67h)
  expect not is_accepted(on_tuesday, "Hana", "Mini hamburg")
  tab = close_for(on_tuesday, 11h)
  expect batches_listed(tab).filter(row => row.starts_with("Mini hamburg"))
    == ["Mini hamburg | Sun, Mar 14, in the freezer | 4"]
  enter(tab, "Hana, Thursday, Main", "Mini hamburg")
  expect tab.value("Hana, Thursday, Main") == "Mini hamburg"
}

test "old portions count when they're frozen and when they've gone off, until they're thrown out" {
  set_time_limit(120s)
  on_sunday = open_my_own()
  exclude(on_sunday, "Child 1", "egg")
  add_leftovers(on_sunday, 2, "Mini hamburg", "2027-02-28", false)
  remove_eggs(on_sunday)
  for step in ["Portions", "Freeze the spare Mini hamburg"] { on_sunday.click(step) }
  expect on_sunday.is_visible("Froze 2 Mini hamburg. Use by Sun, Mar 21.")

  on_monday = close_for(on_sunday, 9h)
  expect not is_accepted(on_monday, "Child 1", "Mini hamburg")
  expect on_monday.is_visible("Mini hamburg has egg, which Child 1 can't have.")

  on_march_23 = close_for(on_monday, 24h * 22)
  expect not is_accepted(on_march_23, "Child 1", "Mini hamburg")
  on_march_23.click("Eaten or thrown out")
  expect is_accepted(on_march_23, "Child 1", "Mini hamburg")
}

test "with no stock, only the new recipe counts, also for a batch that's ticked afterward" {
  tab = open_first_visit()
  remove_eggs(tab)
  expect tab.count(css(".toast")) == 0
  tab.click("Week")
  if each(false, true) { tab.click("Made Mini hamburg, Sunday prep") }
  enter(tab, "Hana, Friday, Main", "Mini hamburg")
  expect tab.value("Hana, Friday, Main") == "Mini hamburg"
}

test "a dish's old name counts until its portions are taken out, and again if Undo puts one back" {
  set_time_limit(120s)
  tab = open_first_visit()
  for step in ["Dishes", "Add a dish"] { tab.click(step) }
  tab.type("Name", "Egg salad")
  tab.click("Add an ingredient")
  tab.type("Ingredient 1", "Potatoes")
  tab.focus("Name")
  for step in ["Save", "Portions"] { tab.click(step) }
  tab.type("Dish in stock", "Egg salad")
  for step in ["Add to stock", "Edit Egg salad"] { tab.click(step) }
  tab.type("Name", "Salad")
  tab.click("Save")

  cell = "Hana, Friday, Treat"
  for _ in 0..2 {
    tab.click("Week")
    enter(tab, cell, "Salad")
    expect tab.value(cell) == ""
    for step in ["Portions", "Take one Salad out of stock"] { tab.click(step) }
  }

  tab.click("Week")
  enter(tab, cell, "Salad")
  expect tab.value(cell) == "Salad"
  for _ in 0..2 { tab.click("Undo") }
  enter(tab, cell, "Salad")
  expect tab.value(cell) == "" and tab.is_visible("Salad has egg, which Hana can't have.")
}

// Two spare portions of it are in the fridge.
fn open_with_stock_of(dish: Dish) -> BrowserTab {
  var home = family()
  home.add_lot(Lot { dish_id: home.add_dish(dish), cooked_on: sunday, place: :fridge, portions: 2 })
  home.remove_child(ren)
  tab = open_on_sunday(home)
  for step in ["Dishes", "Edit {dish.name}"] { tab.click(step) }
  tab
}

fn save_with(tab: BrowserTab, field: Str, text: Str) {
  tab.type(field, text)
  tab.focus("Name")
  tab.click("Save")
}

test "a former ingredient is still listed under Family, and can be marked as fine" {
  tab = open_with_stock_of(made_of(recipe("Fry"), ["Eggplant", "Miso"]))
  save_with(tab, "Ingredient 1", "Tofu")
  tab.click("Edit Fry")
  save_with(tab, "Ingredient 2", "Salt")
  expect not is_accepted(tab, "Hana", "Fry") and tab.count(css(".use")) == 0
  for step in ["Family", "Eggplant is fine for Hana, under egg"] { tab.click(step) }
  expect tab.texts(css(".ruled-out")) == ["egg rules out none of your dishes."]
  expect is_accepted(tab, "Hana", "Fry") and tab.count(css(".use")) == 2
}

test "an exclusion that's added later finds a former ingredient, in the cells and their lists" {
  tab = open_with_stock_of(recipe("Satay", from: "Peanuts"))
  save_with(tab, "Ingredient 1", "Chicken")
  expect tab.count(css(".toast")) == 0
  for step in ["Week", "Use spare Satay for Hana on Monday", "Family"] { tab.click(step) }
  enter(tab, "Hana can't have", "peanut")
  tab.click("Week")
  expect tab.texts(css(".excluded")) == ["has peanut"]
  expect tab.texts(css(".serious p")) == ["Hana can't have the Satay on Mon, Mar 1."]
  tab.type("Hana, Tuesday, Main", "sat")
  expect tab.texts(css("[role=option] small")) == ["has peanut"]
}

test "saving names all that keeps the dish from a child, unless the new recipe does so too" {
  tab = open_with_stock_of(made_of(recipe("Salad"), ["Eggs", "Mayonnaise"]))
  save_with(tab, "Ingredient 1", "Ham")
  expect tab.count(css(".toast")) == 0
  tab.click("Edit Salad")
  save_with(tab, "Ingredient 2", "Oil")
  expect tab.is_visible(
    "Salad still counts as having Eggs and Mayonnaise until the portions made with them are gone."
  )
}

test "portions made with no ingredients listed aren't suggested for Hana, but can be typed" {
  tab = open_with_stock_of(made_of(recipe("Gyoza"), []))
  tab.click("Add an ingredient")
  save_with(tab, "Ingredient 1", "Pork")
  expect is_accepted(tab, "Hana", "Gyoza") and tab.count(css(".use")) == 0
}

test "leftovers that are added after the change go by the new recipe, whatever their date" {
  tab = open_with_stock_of(recipe("Quiche", from: "Eggs"))
  save_with(tab, "Ingredient 1", "Tofu")
  tab.click("Portions")
  tab.type("Dish in stock", "Quiche")
  tab.type("Made on", "2027-02-27")
  tab.click("Add to stock")
  expect not is_accepted(tab, "Hana", "Quiche")
  tab.click("Portions")
  tab.click(in_row("Sun, Feb 28, in the fridge", "Take all the Quiche out of stock"))
  expect is_accepted(tab, "Hana", "Quiche")
}
