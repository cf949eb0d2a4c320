import test_tabs { BrowserTab, css, wait }
import ../page_helpers/readings { rows }
import ../page_helpers/steps { add_leftovers, enter }
import ../page_helpers/visits {
  open_my_own, open_on_sunday, reload_just_before_end, until_midnight,
}
import ../rules/household { Lot }
import ../rules/kitchen { family, monday, recipe, serve, sunday, thursday }

with test_tabs

fn open_portions() -> BrowserTab {
  var home = family()
  serve(edit home, recipe("Hamburg", makes: 5, freezer: 14), [monday, thursday])
  serve(edit home, recipe("Salad"), [monday], :first_side)
  tab = open_on_sunday(home)
  tab.click("Portions")
  tab
}

test "every portion of every batch is packed, stored or wasted" {
  expect rows(open_portions(), columns: 7) == [
    "Salad | Sunday prep | 4 | 1 | 0 | 3 | 3 spare, in the fridge, use by Tue, Mar 2",
    "Hamburg | Sunday prep | 5 | 2 | 3 | 0 | 3 spare, in the freezer, use by Sun, Mar 14",
  ]
}

test "the most waste comes first and then the oldest, with no numbers in the headings" {
  var home = family()
  for (name, days_old, fridge) in [("Beans", 1, 30), ("Pickles", 3, 30), ("Salad", 0, 2)] {
    dish_id = home.add_dish(recipe(name, fridge: fridge))
    home.add_lot(Lot { dish_id, cooked_on: sunday - days_old, place: :fridge, portions: 1 })
  }

  tab = open_on_sunday(home)
  tab.click("Portions")
  expect tab.texts(css("tbody .dish")) == ["Salad", "Pickles", "Beans"]
  expect tab.texts(css("th"))[..6] == ["Dish", "Made", "Portions", "To pack", "Stored", "Wasted"]
}

test "portions that are added to the stock take the place of cooking, until they're taken out" {
  tab = open_portions()
  tab.type("Dish in stock", "Hamburg")
  tab.type("Made on", "2027-02-20")
  tab.click("In the freezer")
  tab.click("Add to stock")
  expect rows(tab, columns: 7)[1..] == ["Hamburg | Sat, Feb 20, in the freezer | 2 | 2 | 0 | 0 | "]

  tab.click("Take one Hamburg out of stock")
  expect rows(tab, columns: 7)[1] == "Hamburg | Sat, Feb 20, in the freezer | 1 | 1 | 0 | 0 | "
  expect rows(tab).size == 3
  tab.click("Take all the Hamburg out of stock")
  expect rows(tab).size == 2
}

test "leftovers in the fridge keep their place and their date as the sessions pass" {
  tab = open_portions()
  tab.type("Dish in stock", "Hamburg")
  tab.click("Add to stock")
  expect rows(tab, columns: 7).has(
    "Hamburg | Sun, Feb 28, in the fridge | 2 | 1 | 0 | 1 | 1 spare, in the fridge, use by Tue, Mar 2"
  )
  wait(15h)
  expect rows(tab, columns: 7).has(
    "Hamburg | Sun, Feb 28, in the fridge | 1 | 0 | 0 | 1 | 1 spare, in the fridge, use by Tue, Mar 2"
  )
}

test "a thawed portion, and a frozen one that shouldn't have been, are shown as waste" {
  var home = family()
  hamburg = home.add_dish(recipe("Hamburg", freezer: 14))
  salad = home.add_dish(recipe("Salad"))
  home.add_lot(Lot { dish_id: hamburg, cooked_on: sunday - 2, place: :thawed(sunday), portions: 1 })
  home.add_lot(Lot { dish_id: salad, cooked_on: sunday, place: :freezer, portions: 2 })
  tab = open_on_sunday(home)
  tab.click("Portions")
  expect rows(tab, columns: 7) == [
    "Salad | Sun, Feb 28, in the freezer | 2 | 0 | 0 | 2 | Frozen, but unsuitable for freezing",
    "Hamburg | Fri, Feb 26, thawed | 1 | 0 | 0 | 1 | 1 spare, thawed, use by Mon, Mar 1",
  ]
}

test "stock can't come from the future, or be frozen if it's unsuitable" {
  tab = open_portions()
  tab.click("Add to stock")
  expect tab.is_visible("Choose a dish.")
  tab.type("Dish in stock", "Salad")
  tab.click("In the freezer")
  tab.click("Add to stock")
  expect tab.is_visible("Salad is marked unsuitable for freezing.")
  tab.type("Made on", "2027-03-01")
  tab.click("Add to stock")
  expect tab.is_visible("That day hasn't come yet.") and tab.is_disabled("Undo")
}

test "stock needs a number and a date, and is stored if its box is in a later week" {
  tab = open_my_own()
  tab.click("Portions")
  tab.type("Dish in stock", "Kinpira")
  for field in ["How many portions", "Made on"] { tab.type(field, "") }
  tab.click("Add to stock")
  expect tab.is_visible("Say how many portions there are.")
  tab.type("How many portions", "1")
  tab.click("Add to stock")
  expect tab.is_visible("Say when they were made.")
  add_leftovers(tab, 1, "Kinpira", "2027-02-28", true)
  expect tab.is_visible("Added 1 portion to the stock.")

  for step in ["Week", "Next week"] { tab.click(step) }
  enter(tab, "Child 1, Monday, Side 1", "Kinpira")
  for step in ["Previous week", "Portions"] { tab.click(step) }
  expect rows(tab, columns: 7)
    == ["Kinpira | Sun, Feb 28, in the freezer | 1 | 0 | 1 | 0 | For a later week's boxes"]
}

test "portions that pass their time stay on show as waste until they're thrown out" {
  tab = open_portions()
  wait(37h)
  expect tab.count(css(".expired")) == 0
  wait(2h)
  expect tab.texts(css(".expired p"))
    == ["These won't keep for another box, so they count as waste: 3 × Salad."]
  tab.click("Eaten or thrown out")
  expect rows(tab, columns: 7) == [
    "Hamburg | Sun, Feb 28, in the freezer | 4 | 1 | 3 | 0 | 3 spare, in the freezer, use by Sun, Mar 14",
  ]
}

fn made_on_at_opening(tab: BrowserTab) -> Text {
  tab.click("Week")
  tab.click("Portions")
  tab.value("Made on")
}

test "leftovers that are added at breakfast start as last night's" {
  tab = open_portions()
  wait(9h)
  expect made_on_at_opening(tab) == "2027-02-28"
  wait(5h)
  expect made_on_at_opening(tab) == "2027-03-01"
}

// It looks ten seconds before each hour, and ten seconds after, when the page has yet to notice.
test "whatever the hour, leftovers start as yesterday's before noon, and as today's from then on" {
  set_time_limit(120s)
  tab = open_portions()
  reload_just_before_end(tab, until_midnight)
  for hour in 0..=24 {
    wait(20s)
    expect made_on_at_opening(tab) == if hour <= 12 { "2027-02-28" } else { "2027-03-01" }
    wait(20s)
    expect made_on_at_opening(tab) == if hour < 12 { "2027-02-28" } else { "2027-03-01" }
    wait(59m + 20s)
  }
}
