// What a parent does on the page.
import test_tabs { BrowserTab, role }

// Types into a cell, and presses Enter.
pub fn enter(tab: BrowserTab, cell: Str, text: Str) {
  tab.type(cell, text)
  tab.press("enter")
}

// Types a dish into an empty cell, and leaves the cell empty again.
pub fn is_accepted(tab: BrowserTab, child: Str, dish: Str) -> Bool {
  cell = "{child}, Friday, Main"
  tab.click("Week")
  tab.type(cell, dish)
  tab.press("enter")
  if tab.value(cell) != dish { return false }
  tab.press_in(cell, "delete")
  true
}

pub fn give_minutes(tab: BrowserTab, session: Str, minutes: Str) {
  tab.click("Set the minutes for {session}")
  tab.type("Minutes for this date", minutes)
  tab.click("Save")
}

// Each of these names a job as in "Salad, Sunday prep".
pub fn choose(tab: BrowserTab, job: Str, item: Str) {
  tab.click("Move or size {job}")
  tab.click(role(:menuitem, item))
}

pub fn size_job(tab: BrowserTab, job: Str, portions: Str) {
  choose(tab, job, "Set the portions…")
  tab.type("Portions to make", portions)
  tab.click("Save")
}
