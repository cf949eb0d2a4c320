// What a parent does on the page.
import test_tabs { BrowserTab, css, role }

// Types into a cell or any other field, and presses Enter.
pub fn enter(tab: BrowserTab, field: Str, text: Str) {
  tab.type(field, text)
  tab.press("enter")
}

pub fn exclude(tab: BrowserTab, child: Str, food: Str) {
  tab.click("Family")
  enter(tab, "{child} can't have", food)
}

// Types a dish into an empty cell, and leaves the cell empty again.
pub fn is_accepted(tab: BrowserTab, child: Str, dish: Str) -> Bool {
  cell = "{child}, Friday, Main"
  tab.click("Week")
  enter(tab, cell, dish)
  if tab.value(cell) != dish { return false }
  tab.press_in(cell, "delete")
  true
}

// Adds to the stock under Portions. `made_on` is written as 2027-02-28.
pub fn add_leftovers(tab: BrowserTab, portions: Int, dish: Str, made_on: Str, is_frozen: Bool) {
  tab.click(role(:tab, "Portions"))
  tab.type("Dish in stock", dish)
  tab.type("How many portions", "{portions}")
  tab.type("Made on", made_on)
  if tab.is_checked("In the freezer") != is_frozen { tab.click("In the freezer") }
  tab.click("Add to stock")
}

pub fn give_minutes(tab: BrowserTab, session: Str, minutes: Str) {
  tab.click("Set the minutes for {session}")
  tab.type("Minutes for this date", minutes)
  tab.click("Save")
}

// Each of these names a job as in "Salad, Sunday prep".
pub fn choose(tab: BrowserTab, job: Str, item: Str) {
  tab.click("Move or size {job}")
  tab.click(role(:menuitem, item))
}

pub fn size_job(tab: BrowserTab, job: Str, portions: Str) {
  choose(tab, job, "Set the portions…")
  tab.type("Portions to make", portions)
  tab.click("Save")
}

// Goes to Family, and returns the file that's saved there.
pub fn save_copy(tab: BrowserTab) -> Text {
  for step in ["Family", "Save a copy"] { tab.click(step) }
  (tab.downloads().last() else panic("nothing was saved")).text()
}

// Goes to Family and picks a file to open, without answering the question that a copy brings.
pub fn pick_file(tab: BrowserTab, contents: Str) {
  tab.click("Family")
  tab.add_file("copy.json", "application/json", contents)
  tab.type(css("input[type=file]"), "copy.json")
}

pub fn open_copy(tab: BrowserTab, contents: Str) {
  pick_file(tab, contents)
  tab.click("Replace")
}

pub fn start_afresh(tab: BrowserTab) {
  for step in ["Family", "Start afresh", "Clear them"] { tab.click(step) }
}

// The rest of the test runs three times: at once, after a reload, and on a copy.
pub fn go_on_in_each_way(tab: BrowserTab) {
  match each("at once", "reloaded", "copied") {
    "reloaded" => tab.reload()
    "copied" => {
      saved = save_copy(tab)
      start_afresh(tab)
      open_copy(tab, saved)
    }
    else => {}
  }
}
