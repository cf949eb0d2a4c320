// Opening the page, and coming back to it.
import json
import test_tabs { BrowserTab, open_blank_tab, wait }
import ../rules/household { Household }

// The test's clock starts at 9:00 UTC on Monday, March 1. In this zone that's 22:00 on Sunday, so
// the week's prep has yet to be done.
pub fn open_on_sunday(home: Household) -> BrowserTab {
  tab = open_blank_tab()
  tab.set_time_zone("Pacific/Pago_Pago")
  tab.store(:local, "household", json.encode(home))
  tab.visit("/")
  tab
}

// Another tab on what has been saved.
pub fn open_again() -> BrowserTab {
  tab = open_blank_tab()
  tab.set_time_zone("Pacific/Pago_Pago")
  tab.visit("/")
  tab
}

// A new visitor at that hour, who has pressed "Start my own" and gone to Week.
pub fn open_my_own() -> BrowserTab {
  tab = open_again()
  for step in ["Start my own", "Week"] { tab.click(step) }
  tab
}

pub fn close_for(tab: BrowserTab, time: Duration) -> BrowserTab {
  tab.close()
  wait(time)
  open_again()
}
