// Opening the page, coming back to it, and catching it just as a session ends.
import json
import test_tabs { BrowserTab, open_blank_tab, wait }
import ../rules/household { Household }

// The test's clock starts at 9:00 UTC on Monday, March 1. In this zone that's 22:00 on Sunday, so
// the week's prep has yet to be done.
fn blank_tab(browser: Str = "tab") -> BrowserTab {
  tab = open_blank_tab(browser: browser)
  tab.set_time_zone("Pacific/Pago_Pago")
  tab
}

// Nothing has been saved in that browser, so the page shows the sample.
pub fn open_first_visit(browser: Str = "tab") -> BrowserTab {
  tab = blank_tab(browser: browser)
  tab.visit("/")
  expect tab.stored(:local, "household") is none
  tab
}

// A new visitor who has pressed "Start my own" and gone to Week.
pub fn open_my_own() -> BrowserTab {
  tab = open_first_visit()
  for step in ["Start my own", "Week"] { tab.click(step) }
  tab
}

// Opens the page on a household that a test has made.
pub fn open_on_sunday(home: Household) -> BrowserTab { visit_with(blank_tab(), home) }

// The same, on a touch screen that's 360 px wide.
pub fn open_on_a_phone(home: Household) -> BrowserTab {
  tab = blank_tab()
  tab.add_touch_screen()
  tab.resize(360, 640)
  visit_with(tab, home)
}

fn visit_with(tab: BrowserTab, home: Household) -> BrowserTab {
  tab.store(:local, "household", json.encode(home))
  tab.visit("/")
  tab
}

// Another tab on what has been saved.
pub fn open_again() -> BrowserTab {
  tab = blank_tab()
  tab.visit("/")
  expect tab.stored(:local, "household") is not none
  tab
}

pub fn close_for(tab: BrowserTab, time: Duration) -> BrowserTab {
  tab.close()
  wait(time)
  open_again()
}

// How long the first two sessions have left as a test starts.
pub const until_midnight = 2h
pub const until_noon = 14h

// The page reads the clock once a minute, counting from when it was loaded. This reloads it half a
// minute before a session ends, so it won't look again until half a minute after.
pub fn reload_just_before_end(tab: BrowserTab, time_left: Duration) {
  wait(time_left - 30s)
  tab.reload()
}

// Goes on from there to ten seconds past the session's end, which the page has yet to notice.
pub fn wait_until_just_past_end() { wait(40s) }
