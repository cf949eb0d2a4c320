// Freezing the spare portions of a row under Portions.
import json
import test_tabs { BrowserTab, css, wait }
import ./page_helpers/readings { jobs_in, notes_in, reading, rows, shopping, totals }
import ./page_helpers/steps { go_on_in_each_way, size_job }
import ./page_helpers/visits {
  close_for, open_again, open_on_a_phone, open_on_sunday, reload_just_before_end, until_midnight,
  wait_until_just_past_end,
}
import ./rules/calendar { Day }
import ./rules/dish { BatchSize, Dish, Ingredient }
import ./rules/household { Household, Lot }
import ./rules/kitchen { family, hana, monday, recipe, serve, sunday, thursday, tuesday, wednesday }

with test_tabs

const freeze_karaage = "Freeze the spare Karaage"
const freeze_beans = "Freeze the spare Beans"
const whats_left = "td .left"

// Each list has the days on which that dish is in Ren's box.
fn menu(karaage: [Day] = [], beans: [Day] = []) -> Household {
  var home = family()
  home.remove_child(hana)
  fried = Dish {
    ..recipe("Karaage", makes: 6, minutes: 20, freezer: 14),
    ingredients: [Ingredient { name: "Chicken", amount: 300, unit: :gram }],
  }

  simmered = Dish {
    ..recipe("Beans", fridge: 10, freezer: 30, course: :side),
    ingredients: [Ingredient { name: "Kidney beans", amount: 100, unit: :gram }],
  }

  serve(edit home, fried, karaage)
  serve(edit home, simmered, beans, :first_side)
  home
}

fn open_portions(take home: Household, fridge: [(BatchSize, Str, Day)]) -> BrowserTab {
  tab = open_on_sunday(stocked(home, fridge))
  tab.click("Portions")
  tab
}

fn stocked(take home: Household, fridge: [(BatchSize, Str, Day)]) -> Household {
  for (portions, name, cooked_on) in fridge {
    dish_id =
      home.dishes.keys().first_where(id => home.dishes[id].name == name) else panic("no such dish")
    home.add_lot(Lot { dish_id, cooked_on, place: :fridge, portions })
  }

  home
}

fn freeze_buttons(tab: BrowserTab) -> Int { tab.count(css("button", text: "Freeze")) }

fn offers(tab: BrowserTab, day: Str) -> Bool {
  tab.is_visible("Use spare Karaage for Ren on {day}")
}

test "the spare portions are frozen, the one with a box stays, and one Undo puts them back" {
  tab = open_portions(menu(karaage: [monday]), [(4, "Karaage", sunday)])
  tab.click("Week")
  expect totals(tab) == "4 portions, 1 to pack, 0 stored, 3 wasted" and offers(tab, "Tuesday")
  tab.click("Portions")
  expect freeze_buttons(tab) == 1

  tab.click(freeze_karaage)
  expect tab.is_visible("Froze 3 Karaage. Use by Sun, Mar 14.") and freeze_buttons(tab) == 0
  expect rows(tab).sorted()
    == ["Karaage | Sun, Feb 28, in the freezer | 3", "Karaage | Sun, Feb 28, in the fridge | 1"]
  expect totals(tab) == "4 portions, 1 to pack, 3 stored, 0 wasted"
  tab.click("Week")
  expect tab.texts(css(".cell .sr-only")) == ["Made on Sun, Feb 28, and kept in the fridge"]
  expect tab.count(css(".use")) == 0 and jobs_in(tab, "Sunday prep") == []

  for step in ["Portions", "Undo"] { tab.click(step) }
  expect rows(tab) == ["Karaage | Sun, Feb 28, in the fridge | 4"] and tab.is_disabled("Undo")
}

test "frozen portions take the place of a batch, also after a reload and in a copy" {
  tab = open_portions(menu(karaage: [thursday]), [(3, "Karaage", sunday - 1)])
  tab.click("Week")
  expect jobs_in(tab, "Sunday prep") == ["Karaage / Make 6: freeze 6 / 20 min"]
  expect totals(tab) == "9 portions, 1 to pack, 5 stored, 3 wasted"
  for step in ["Portions", freeze_karaage] { tab.click(step) }
  expect tab.is_visible("Froze 3 Karaage. Use by Sat, Mar 13.")

  go_on_in_each_way(tab)
  expect shopping(tab) == [] and jobs_in(tab, "Sunday prep") == []
  expect jobs_in(tab, "Wednesday evening")
    == ["Thaw Karaage / Move 1 to the fridge, made on Sat, Feb 27"]
  expect totals(tab) == "3 portions, 1 to pack, 2 stored, 0 wasted"
}

test "a pinned job stays when the frozen portions take its box" {
  tab = open_portions(menu(karaage: [thursday]), [(3, "Karaage", sunday - 1)])
  tab.click("Week")
  size_job(tab, "Karaage, Sunday prep", "2")
  for step in ["Portions", freeze_karaage, "Week"] { tab.click(step) }
  expect jobs_in(tab, "Sunday prep") == ["Karaage / Make 2: freeze 2 / 20 min"]
  expect notes_in(tab, "Sunday prep") == ["Pinned. No box uses it."]
  expect shopping(tab) == ["Chicken, 100 g"]
  expect totals(tab) == "5 portions, 1 to pack, 4 stored, 0 wasted"
}

test "a double click freezes just its own row, on that row's last day in the fridge" {
  tab = open_portions(menu(), [(2, "Karaage", sunday - 2), (3, "Beans", sunday)])
  tab.double_click(freeze_karaage)
  expect tab.is_visible("2 spare, in the freezer, use by Fri, Mar 12")
  expect rows(tab).sorted()
    == ["Beans | Sun, Feb 28, in the fridge | 3", "Karaage | Fri, Feb 26, in the freezer | 2"]
  expect totals(tab) == "5 portions, 0 to pack, 5 stored, 0 wasted"
  tab.click("Week")
  expect offers(tab, "Friday")
}

test "a ticked job stays as it was when its chilled portion is frozen" {
  tab = open_portions(menu(karaage: [tuesday, thursday]), [])
  expect rows(tab).size == 1 and freeze_buttons(tab) == 0
  for step in ["Week", "Made Karaage, Sunday prep", "Portions"] { tab.click(step) }
  expect rows(tab).size == 2 and freeze_buttons(tab) == 0

  tab.click("Week")
  tab.press_in("Ren, Tuesday, Main", "delete")
  for step in ["Portions", freeze_karaage] { tab.click(step) }
  expect rows(tab).sorted()
    == ["Karaage | Sun, Feb 28, in the freezer | 1", "Karaage | Sun, Feb 28, in the freezer | 5"]
  tab.click("Week")
  expect jobs_in(tab, "Sunday prep") == ["Karaage / Make 6: chill 1, freeze 5 / 20 min"]
  expect reading(tab, "Sunday prep") == "20 of 75 min"
  expect totals(tab) == "6 portions, 1 to pack, 5 stored, 0 wasted"
  expect totals(close_for(tab, 9h)) == "6 portions, 1 to pack, 5 stored, 0 wasted"
}

test "a thawed portion whose box is cancelled can't be frozen again" {
  tab = close_for(open_on_sunday(menu(karaage: [wednesday])), 57h)
  for step in ["Ren's box on Wednesday", "No box this day", "Portions"] { tab.click(step) }
  expect rows(tab).sorted()
    == ["Karaage | Sun, Feb 28, in the freezer | 5", "Karaage | Sun, Feb 28, thawed | 1"]
  expect freeze_buttons(tab) == 0
}

test "a portion for next week's box stays in the fridge, whichever week is on show" {
  tab = open_portions(menu(beans: [monday + 7]), [(3, "Beans", sunday)])
  is_this_week = each(false, true)
  if is_this_week { tab.click("Previous week") }
  expect tab.is_visible(if is_this_week { "Mar 1 – Mar 5" } else { "Mar 8 – Mar 12" })
  tab.click(freeze_beans)
  expect tab.is_visible("Froze 2 Beans. Use by Tue, Mar 30.")
  expect rows(tab).sorted()
    == ["Beans | Sun, Feb 28, in the freezer | 2", "Beans | Sun, Feb 28, in the fridge | 1"]
  if is_this_week { tab.click("Next week") }
  expect totals(tab) == "3 portions, 1 to pack, 2 stored, 0 wasted"
}

test "there's no button for a dish that's unsuitable, or for portions past their fridge time" {
  var home = menu()
  home.add_dish(recipe("Salad"))
  tab = open_portions(home, [
    (2, "Salad", sunday),
    (2, "Karaage", sunday - 3),
    (2, "Beans", sunday),
  ])
  expect rows(tab).size == 3 and freeze_buttons(tab) == 1 and tab.is_visible(freeze_beans)
}

// Pickle keeps 8 days in the fridge and 2 in the freezer, and Beans keeps 8 in each.
fn open_with_pickle_and_beans() -> BrowserTab {
  var home = family()
  for (name, freezer) in [("Pickle", 2), ("Beans", 8)] {
    home.add_dish(recipe(name, fridge: 8, freezer: freezer))
  }

  open_portions(home, [(3, "Pickle", sunday - 4), (3, "Beans", sunday - 4)])
}

test "there's no button for a dish with fewer days in the freezer, and there is with as many" {
  tab = open_with_pickle_and_beans()
  expect tab.texts(css(whats_left)) == ["3 spare, in the fridge, use by Thu, Mar 4"; 2]
  expect freeze_buttons(tab) == 1
  tab.click(freeze_beans)
  expect tab.is_visible("Froze 3 Beans. Use by Thu, Mar 4.")
}

test "a press just after the last day has ended freezes nothing, and says so" {
  tab = open_portions(menu(), [(2, "Karaage", sunday - 2)])
  reload_just_before_end(tab, until_midnight)
  tab.click("Portions")
  wait_until_just_past_end()
  tab.click(freeze_karaage)
  expect tab.count(css(".toast")) == 1 and tab.has_text(css(".toast"), "Nothing was frozen.")
  expect rows(tab) == ["Karaage | Fri, Feb 26, in the fridge | 2"] and freeze_buttons(tab) == 0
}

test "two tabs each freeze their own row, and see the other's" {
  first = open_portions(menu(karaage: [monday]), [(3, "Karaage", sunday), (3, "Beans", sunday)])
  second = open_again()
  second.click("Portions")
  first.click(freeze_karaage)
  second.click(freeze_beans)
  for tab in [first, second] {
    expect rows(tab).sorted() == [
      "Beans | Sun, Feb 28, in the freezer | 3",
      "Karaage | Sun, Feb 28, in the freezer | 2",
      "Karaage | Sun, Feb 28, in the fridge | 1",
    ]
  }
}

test "it works by keyboard, a second press does nothing more, and the focus stays in the table" {
  boxes: List<Day> = each([], [monday])
  tab = open_portions(menu(karaage: boxes), [(3, "Karaage", sunday), (3, "Beans", sunday)])
  before = rows(tab).sorted()
  key = each("enter", "space")
  tab.press_in("Edit Karaage", "tab")
  expect tab.is_focused(freeze_karaage)
  for _ in 0..2 { tab.press(key) }
  expect totals(tab) == "6 portions, {boxes.size} to pack, {6 - boxes.size} stored, 0 wasted"
  expect freeze_buttons(tab) == 1 and tab.is_focused(css("[role=region]:has(table)"))
  tab.press("ctrl+z")
  expect rows(tab).sorted() == before
}

test "on a phone it's clear of the other buttons, and a double press freezes just its own row" {
  set_time_limit(120s)
  name = "Simmered pumpkin with minced chicken"
  var home = menu()
  home.add_dish(recipe(name, freezer: 14))
  tab = open_on_a_phone(stocked(home, [(2, name, sunday), (3, "Beans", sunday)]))
  tab.tap("Portions")

  freeze = "Freeze the spare {name}"
  boxes = [freeze, "Take one {name} out of stock", "Take all the {name} out of stock"].map(
    button => tab.bounding_box(button)
  )
  for i in 1..3 { expect boxes[i - 1].x + boxes[i - 1].width <= boxes[i].x }
  expect boxes[2].x + boxes[2].width <= 360 and not tab.overflows_horizontally(css("html"))

  tab.double_click(freeze)
  expect rows(tab).sorted()
    == ["Beans | Sun, Feb 28, in the fridge | 3", "{name} | Sun, Feb 28, in the freezer | 2"]
  wait(1s)
  tab.tap(freeze_beans)
  expect tab.is_visible("Froze 3 Beans. Use by Tue, Mar 30.")
}

// Rows are cards up to about 845 px, so the table is tightest just past that.
test "the buttons are in view from 390 px up, and what's left has three lines at most from 900" {
  set_time_limit(120s)
  long_name = "Simmered pumpkin with minced chicken"
  var home = menu(karaage: [thursday])
  home.add_dish(recipe(long_name, fridge: 8, freezer: 14))
  home.add_dish(recipe("Kartoffelpuffermitapfelmusundpreiselbeeren"))
  home.add_lot(Lot {
    dish_id: home.dishes.keys()[3],
    cooked_on: sunday - 4,
    place: :freezer,
    portions: 99,
  })

  tab = if each(false, true) {
    open_portions(home, [(99, long_name, sunday - 4), (3, "Beans", sunday)])
  } else {
    open_with_pickle_and_beans()
  }

  for width in [390, 600, 768, 769, 840, 845, 900, 1024, 1100, 1280] {
    tab.resize(width, 900)
    frame = tab.bounding_box(css("[role=region]:has(table)"))
    expect not tab.overflows_horizontally(css("[role=region]:has(table)"))
    expect frame.x >= 0 and frame.x + frame.width <= F64(width)
    for button in tab.bounding_boxes(css("tbody button")) {
      expect button.x >= frame.x and button.x + button.width <= frame.x + frame.width
    }

    // A line is about 18 px high.
    if width >= 900 {
      expect tab.bounding_boxes(css(whats_left)).all(text => text.height < 60)
    }
  }
}
