import test_tabs { BrowserTab, css }
import ../page_helpers/readings { totals }
import ../page_helpers/visits { open_on_sunday }
import ../rules/calendar { Day }
import ../rules/dish { BatchSize }
import ../rules/household { Lot }
import ../rules/kitchen {
  family, hana, monday, recipe, serve, sunday, thursday, tuesday, wednesday,
}

with test_tabs

// Three portions of quiche are spare, and three of hamburg. The omelet has none.
fn open_week() -> BrowserTab {
  var home = family()
  serve(edit home, recipe("Quiche", fridge: 3, course: :side, from: "egg"), [monday], :first_side)
  serve(edit home, recipe("Hamburg", makes: 5, freezer: 14), [tuesday, thursday])
  serve(edit home, recipe("Omelet", makes: 1, fridge: 0), [monday])
  open_on_sunday(home)
}

test "each cell says where its portion comes from" {
  expect open_week().texts(css(".cell .sr-only")) == [
    "Made that morning",
    "Made on Sun, Feb 28, and kept in the fridge",
    "Made on Sun, Feb 28, and kept in the fridge",
    "Made on Sun, Feb 28, and frozen",
  ]
}

test "an empty cell suggests a spare portion, but not to a child who can't have it" {
  tab = open_week()
  expect totals(tab) == "10 portions, 4 to pack, 3 stored, 3 wasted"
  expect tab.count(css(".lacquer-0 .use")) == 2 and tab.count(css(".lacquer-1 .use")) == 0
  expect tab.attribute("Ren, Wednesday, Side 1", "placeholder") == "Quiche?"

  tab.click("Use spare Quiche for Ren on Wednesday")
  expect tab.value("Ren, Wednesday, Side 1") == "Quiche"
  expect totals(tab) == "10 portions, 5 to pack, 3 stored, 2 wasted"
}

test "all the suggestions can be taken, and undone, at once" {
  tab = open_week()
  tab.click("Use 2 spare portions")
  expect totals(tab) == "10 portions, 6 to pack, 3 stored, 1 wasted"
  expect tab.count(css(".use")) == 0
  tab.click("Undo")
  expect tab.count(css(".use")) == 2
}

test "what's stored this week is counted in the next" {
  tab = open_week()
  tab.click("Next week")
  expect totals(tab) == "3 portions, 0 to pack, 0 stored, 3 wasted"
  expect tab.attribute("Hana, Monday, Main", "placeholder") == "Hamburg?"
}

test "a suggestion says whether its portion is in the fridge or the freezer" {
  tab = open_week()
  expect tab.attribute("Use spare Quiche for Ren on Wednesday", "data-tip")
    == "This portion, from the fridge, would otherwise be wasted"
  tab.click("Next week")
  expect tab.attribute("Use spare Hamburg for Ren on Monday", "data-tip")
    == "This portion, from the freezer, would otherwise be wasted"
}

test "a cell that's made ahead shows the day, and the bar is in proportion" {
  tab = open_week()
  expect tab.texts(css(".cell .cooked")) == ["Sun", "Sun", "Sun"]
  tab.click("Use 2 spare portions")
  for (part, portions) in [("packed", 6), ("stored", 3), ("wasted", 1)] {
    expect (tab.attribute(css(".bar .{part}"), "style") else "").contains("flex-grow: {portions};")
  }

  tab.click("Next week")
  tab.click("Use spare Hamburg for Ren on Monday")
  expect tab.texts(css(".cell .cooked")) == ["Feb 28"]
}

// Ren is the only child, and has Karaage in the freezer, where it keeps for 14 days.
fn open_with_karaage(portions: BatchSize, cooked_on: Day, planned: [Day]) -> BrowserTab {
  var home = family()
  home.remove_child(hana)
  dish_id = serve(edit home, recipe("Karaage", makes: 6, freezer: 14), planned)
  home.add_lot(Lot { dish_id, cooked_on, place: :freezer, portions })
  tab = open_on_sunday(home)
  if tab.is_visible("Back to now") { tab.click("Back to now") }
  expect tab.texts(css(".week-picker h2")) == ["Mar 1 – Mar 5"]
  tab
}

const school_days: List<Text> = ["Monday", "Tuesday", "Wednesday", "Thursday", "Friday"]

fn days_offered(tab: BrowserTab) -> List<Text> {
  school_days.filter(day => tab.attribute("Ren, {day}, Main", "placeholder") == "Karaage?")
}

test "portions that go off next Monday are offered all this week" {
  tab = open_with_karaage(6, monday - 7, [])
  expect totals(tab) == "6 portions, 0 to pack, 6 stored, 0 wasted"
  expect days_offered(tab) == school_days
  tab.click("Use 5 spare portions")
  expect totals(tab) == "6 portions, 5 to pack, 1 stored, 0 wasted"
  tab.click("Shopping")
  expect tab.has_text(css(".empty"), "There's nothing to buy.")
}

test "a portion is offered from seven days before its last, unless a later box needs it" {
  expect days_offered(open_with_karaage(6, wednesday - 7, []))
    == ["Wednesday", "Thursday", "Friday"]
  expect days_offered(open_with_karaage(6, sunday, [])) == []
  expect days_offered(open_with_karaage(3, monday - 7, [monday + 7])) == ["Monday", "Tuesday"]
}
