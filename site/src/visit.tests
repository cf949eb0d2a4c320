// Opens the page on a household that a test has made.
import json
import test_tabs { BrowserTab, css, open_blank_tab }
import ./rules/household { Household }

// The test's clock starts at 9:00 UTC on Monday, March 1. In this zone that's 22:00 on Sunday, so
// the week's prep has yet to be done.
pub fn open_on_sunday(home: Household) -> BrowserTab {
  tab = open_blank_tab()
  tab.set_time_zone("Pacific/Pago_Pago")
  tab.store(:local, "household", json.encode(home))
  tab.visit("/")
  tab
}

// Another tab on what has been saved.
pub fn open_again() -> BrowserTab {
  tab = open_blank_tab()
  tab.set_time_zone("Pacific/Pago_Pago")
  tab.visit("/")
  tab
}

// Each of a session's jobs, as "title / detail / minutes".
pub fn jobs_in(tab: BrowserTab, session: Str) -> List<Text> {
  list = "[aria-label=\"{session}\"] li"
  List.filled_by(tab.count(css(list)), i => {
    tab.texts(css("{list}:nth-child({i + 1}) :is(b, small, .minutes)")).join(" / ")
  })
}
