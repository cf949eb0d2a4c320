import test_tabs { css, open_blank_tab, open_tab, wait }
import ./page_helpers/readings { totals }

with test_tabs

test "a new visitor sees a sample week that hasn't begun" {
  tab = open_tab("/")
  expect tab.texts(css(".week-picker h2")) == ["Mar 8 – Mar 12"]
  expect tab.texts(css(".day h3"))[0] == "Monday Mar 8" and tab.count(css(".box")) == 10
  tab.click("Back to now")
  expect tab.texts(css(".week-picker h2")) == ["Mar 1 – Mar 5"]
}

test "a box's picture shows the dishes that are in it" {
  tab = open_tab("/")
  tray = `[aria-label="Tuesday"] .lacquer-1 .tray`
  expect tab.count(css("{tray} .helpings")) == 3
  for shape in ["onigiri", "fillet", "strips"] {
    expect tab.count(css("{tray} [data-shape={shape}]")) == 1
  }
}

test "every screen fits a phone" {
  tab = open_tab("/")
  tab.resize(360, 740)
  for screen in ["Week", "Shopping", "Portions", "Dishes", "Family"] {
    tab.click(screen)
    expect not tab.overflows_horizontally(css("html"))
  }
}

test "the sample has every dish that it lists, one rushed morning and portions to rescue" {
  tab = open_tab("/")
  expect totals(tab) == "57 portions, 44 to pack, 5 stored, 8 wasted"
  expect tab.texts(css(".session.over h3")) == ["Wednesday morning"]
  tab.click("Use 6 spare portions")
  expect tab.count(css(".cell.vacant")) == 0 and tab.is_visible("2 wasted")
}

test "sessions follow the clock in Tokyo, and not UTC" {
  tab = open_blank_tab()
  tab.set_time_zone("Asia/Tokyo")
  tab.visit("/")
  tab.click("Back to now")
  expect tab.count(css("[aria-label='Monday evening'] .badge")) == 1
  wait(7h)
  expect tab.count(css("[aria-label='Tuesday morning'] .badge")) == 1
}

test "random clicking and typing never breaks the page" {
  set_time_limit(180s)
  for screen in ["Week", "Shopping", "Portions", "Dishes", "Family"] {
    tab = open_tab("/", browser: screen)
    tab.click(screen)
    tab.run_random_steps(40)
    tab.close()
  }
}
