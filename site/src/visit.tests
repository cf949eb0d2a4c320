// Opens the page on a household that a test has made.
import json
import test_tabs { BrowserTab, css, open_blank_tab }
import ./rules/household { Household }

// The test's clock starts at 9:00 UTC on Monday, March 1. In this zone that's 22:00 on Sunday, so
// the week's prep has yet to be done.
pub fn open_on_sunday(home: Household) -> BrowserTab {
  tab = open_blank_tab()
  tab.set_time_zone("Pacific/Pago_Pago")
  tab.store(:local, "household", json.encode(home))
  tab.visit("/")
  tab
}

// Another tab on what has been saved.
pub fn open_again() -> BrowserTab {
  tab = open_blank_tab()
  tab.set_time_zone("Pacific/Pago_Pago")
  tab.visit("/")
  tab
}

// A new visitor at that hour, who has pressed "Start my own" and gone to Week.
pub fn open_my_own() -> BrowserTab {
  tab = open_again()
  for step in ["Start my own", "Week"] { tab.click(step) }
  tab
}

// Types into a cell, and presses Enter.
pub fn enter(tab: BrowserTab, cell: Str, text: Str) {
  tab.type(cell, text)
  tab.press("enter")
}

// Each of a session's jobs, as "title / detail / minutes".
pub fn jobs_in(tab: BrowserTab, session: Str) -> List<Text> {
  list = "[aria-label=\"{session}\"] li"
  List.filled_by(tab.count(css(list)), i => {
    tab.texts(css("{list}:nth-child({i + 1}) :is(b, small, .minutes)")).join(" / ")
  })
}
