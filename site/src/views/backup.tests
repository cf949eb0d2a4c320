import json
import test_tabs { BrowserTab, css, open_blank_tab, open_tab }
import ../page_helpers/steps { enter, open_copy, pick_file, save_copy, start_afresh }
import ../page_helpers/visits { open_on_sunday }
import ../rules/calendar { Session, evening, morning }
import ../rules/household { Lot, Pin }
import ../rules/kitchen { cell_on, family, friday, monday, recipe, serve, sunday, thursday }
import ../rules/planner { plan }
import ../rules/ticking { tick_job }

with test_tabs

fn open_family() -> BrowserTab {
  var home = family()
  serve(edit home, recipe("Stew"), [monday])
  tab = open_on_sunday(home)
  tab.click("Family")
  tab
}

test "a saved copy brings everything back after starting afresh" {
  tab = open_family()
  saved = save_copy(tab)
  start_afresh(tab)
  expect tab.count(css(".child")) == 1

  open_copy(tab, saved)
  tab.click("Week")
  expect tab.value("Ren, Monday, Main") == "Stew" and tab.count(css(".box")) == 10
  expect not tab.is_visible("Start my own")
}

test "any other file is turned down" {
  tab = open_family()
  pick_file(tab, `{"shopping": []}`)
  expect tab.is_visible("That file isn't a copy that this page saved.") and tab.is_disabled("Undo")
}

test "a new visitor starts their own week with the sample's dishes" {
  tab = open_tab("/")
  tab.click("Start my own")
  tab.type("Child 1's name", "Mei")
  tab.click("Week")
  expect tab.count(css(".cell.vacant")) == 25 and not tab.is_visible("Start my own")
  enter(tab, "Mei, Friday, Main", "からあ")
  expect tab.value("Mei, Friday, Main") == "Karaage"
}

test "saved data that can't be read is reported, and set aside at the next save" {
  tab = open_blank_tab()
  tab.store(:local, "household", "damaged")
  tab.visit("/")
  expect tab.has_text(css(".serious"), "can't be read")
  tab.click("Start my own")
  expect tab.stored(:local, "household.unread") == "damaged"
}

test "once the sample has been changed, starting my own asks first" {
  tab = open_tab("/")
  tab.set_storage_full(each(false, true))
  tab.click("Family")
  tab.type("Ren's name", "Mei")
  tab.click("Week")
  tab.click("Start my own")
  tab.click("Cancel")
  expect tab.value("Mei, Monday, Main") == "Karaage"

  tab.click("Start my own")
  tab.click("Clear them")
  expect tab.count(css(".child")) == 1 and tab.value("Child 1's name") == "Child 1"
}

// December 31, 9999, which is as late as a date can be.
const last_day = 2_932_896

fn copy_dated(tab: BrowserTab, day: Int) -> Text {
  saved = save_copy(tab)
  expect saved.contains(`"now":{"day":` + "{sunday},")
  saved.replace(`"now":{"day":` + "{sunday},", `"now":{"day":` + "{day},")
}

test "a copy dated December 31, 9999 is turned down, and changes nothing" {
  tab = open_family()
  before = tab.stored(:local, "household")
  pick_file(tab, copy_dated(tab, last_day))
  expect tab.is_visible("That file isn't a copy that this page saved.") and tab.is_disabled("Undo")
  expect tab.stored(:local, "household") == before
}

test "saved data dated December 31, 9999 is reported as unreadable, and set aside" {
  tab = open_family()
  dated = copy_dated(tab, last_day)
  tab.store(:local, "household", dated)
  tab.reload()
  expect tab.has_text(css(".serious"), "can't be read")
  tab.click("Start my own")
  expect tab.stored(:local, "household.unread") == dated
}

// December 31, 2999, and January 1 of the year 0.
const last_day_to_open = 376_199
const first_day = -719_528

// Each date that can be saved is a different day here, so that one can be changed alone. A lot's
// own date can't be after the copy's.
fn saved_with(day: Int, in_place_of: Int) -> Text {
  var home = family()
  dish_id = serve(edit home, recipe("Stew", freezer: 14), [thursday])
  home.set_day_off(cell_on(friday).box, true)
  home.add_lot(Lot { dish_id, cooked_on: sunday - 2, place: :thawed(sunday - 1), portions: 1 })
  text = json.encode(home)
  expect text.contains("{in_place_of}")
  text.replace("{in_place_of}", "{day}")
}

test "whichever date is far off, the data is either turned down or drawn without a crash" {
  set_time_limit(120s)
  changed = each(sunday, thursday, friday, sunday - 1, sunday - 2)
  day = each(first_day, last_day_to_open, last_day_to_open + 1, last_day)
  is_bad = match changed - sunday {
    0 => day > last_day_to_open or day < sunday - 2
    -2 => day > sunday
    else => false
  }

  tab = open_family()
  pick_file(tab, saved_with(day, changed))
  expect tab.is_visible("That file isn't a copy that this page saved.") == is_bad
  tab.store(:local, "household", saved_with(day, changed))
  tab.reload()
  for step in ["Next week", "Shopping", "Portions", "Family", "Week"] {
    tab.click(step)
    expect tab.count(css(".serious")) == Int(is_bad)
  }
}

test "data from the calendar's first days is unreadable if its week began before them" {
  day = each(first_day..=first_day + 3)
  var home = family()
  serve(edit home, recipe("Stew", freezer: 14), [thursday])
  tab = open_family()
  tab.store(
    :local,
    "household",
    json.encode(home).replace("{sunday}", "{day}").replace("{thursday}", "{day + 1}"),
  )
  tab.reload()
  expect tab.count(css(".serious")) == Int(day < first_day + 2)
}

// The last day is a Friday, so its evening is no session of any week.
test "a pin or a tick on the calendar's last day is either turned down or drawn without a crash" {
  set_time_limit(120s)
  var home = family()
  dish_id = serve(edit home, recipe("Stew", freezer: 14), [monday])
  tick_job(edit home, plan(home)[0], 0)
  home.add_pin(Pin { dish_id, session: morning(friday), portions: 1 })
  near = `"session":` + json.encode(each(evening(sunday), morning(friday)))
  far = Session { day: last_day, is_evening: each(false, true) }
  expect json.encode(home).contains(near)

  tab = open_family()
  tab.store(:local, "household", json.encode(home).replace(near, `"session":` + json.encode(far)))
  tab.reload()
  for step in ["Next week", "Shopping", "Portions"] {
    tab.click(step)
    expect tab.count(css(".serious")) == Int(far.is_evening)
  }
}
