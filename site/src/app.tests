import test_tabs { css, open_tab }

with test_tabs

test "a new visitor sees a sample week that hasn't begun" {
  tab = open_tab("/")
  expect tab.texts(css(".week-picker h2")) == ["Mar 8 – Mar 12"]
  expect tab.texts(css(".day h3"))[0] == "Monday Mar 8" and tab.count(css(".box")) == 10
  tab.click("Back to now")
  expect tab.texts(css(".week-picker h2")) == ["Mar 1 – Mar 5"]
}

test "a box's picture shows the dishes that are in it" {
  tab = open_tab("/")
  tray = `[aria-label="Tuesday"] .lacquer-1 .tray`
  expect tab.count(css("{tray} .helpings")) == 3
  for shape in ["onigiri", "fillet", "strips"] {
    expect tab.count(css("{tray} [data-shape={shape}]")) == 1
  }
}

test "every screen fits a phone" {
  tab = open_tab("/")
  tab.resize(360, 740)
  for screen in ["Week", "Shopping", "Portions", "Dishes", "Family"] {
    tab.click(screen)
    expect not tab.overflows_horizontally(css("html"))
  }
}
