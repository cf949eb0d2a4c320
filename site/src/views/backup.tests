import test_tabs { BrowserTab, css, open_blank_tab, open_tab }
import ../rules/kitchen { family, monday, recipe, serve, sunday }
import ../visit { open_on_sunday }

with test_tabs

fn open_family() -> BrowserTab {
  var home = family()
  serve(edit home, recipe("Stew"), [monday])
  tab = open_on_sunday(home)
  tab.click("Family")
  tab
}

fn open_file(tab: BrowserTab, contents: [u8]) {
  tab.add_file("copy.json", "application/json", contents)
  tab.type(css("input[type=file]"), "copy.json")
}

test "a saved copy brings everything back after starting afresh" {
  tab = open_family()
  tab.click("Save a copy")
  tab.click("Start afresh")
  tab.click("Clear them")
  expect tab.count(css(".child")) == 1

  open_file(tab, tab.downloads()[0].body)
  tab.click("Replace")
  tab.click("Week")
  expect tab.value("Ren, Monday, Main") == "Stew" and tab.count(css(".box")) == 10
  expect not tab.is_visible("Start my own")
}

test "any other file is turned down" {
  tab = open_family()
  open_file(tab, `{"shopping": []}`)
  expect tab.is_visible("That file isn't a copy that this page saved.") and tab.is_disabled("Undo")
}

test "a new visitor starts their own week with the sample's dishes" {
  tab = open_tab("/")
  tab.click("Start my own")
  tab.type("Child 1's name", "Mei")
  tab.click("Week")
  expect tab.count(css(".cell.vacant")) == 25 and not tab.is_visible("Start my own")
  tab.type("Mei, Friday, Main", "からあ")
  tab.press("enter")
  expect tab.value("Mei, Friday, Main") == "Karaage"
}

test "saved data that can't be read is reported, and set aside at the next save" {
  tab = open_blank_tab()
  tab.store(:local, "household", "damaged")
  tab.visit("/")
  expect tab.has_text(css(".serious"), "can't be read")
  tab.click("Start my own")
  expect tab.stored(:local, "household.unread") == "damaged"
}

test "once the sample has been changed, starting my own asks first" {
  tab = open_tab("/")
  tab.set_storage_full(each(false, true))
  tab.click("Family")
  tab.type("Ren's name", "Mei")
  tab.click("Week")
  tab.click("Start my own")
  tab.click("Cancel")
  expect tab.value("Mei, Monday, Main") == "Karaage"

  tab.click("Start my own")
  tab.click("Clear them")
  expect tab.count(css(".child")) == 1 and tab.value("Child 1's name") == "Child 1"
}

// December 31, 9999, which is as late as a date can be.
const last_day = 2_932_896

fn copy_dated(tab: BrowserTab, day: Int) -> Text {
  tab.click("Save a copy")
  saved = tab.downloads()[0].body.utf8_lossy()
  expect saved.contains(`"now":{"day":` + "{sunday},")
  saved.replace(`"now":{"day":` + "{sunday},", `"now":{"day":` + "{day},")
}

test "a copy dated December 31, 9999 is turned down, and changes nothing" {
  tab = open_family()
  before = tab.stored(:local, "household")
  open_file(tab, copy_dated(tab, last_day))
  expect tab.is_visible("That file isn't a copy that this page saved.") and tab.is_disabled("Undo")
  expect tab.stored(:local, "household") == before
}

test "saved data dated December 31, 9999 is reported as unreadable, and set aside" {
  tab = open_family()
  dated = copy_dated(tab, last_day)
  tab.store(:local, "household", dated)
  tab.reload()
  expect tab.has_text(css(".serious"), "can't be read")
  tab.click("Start my own")
  expect tab.stored(:local, "household.unread") == dated
}
