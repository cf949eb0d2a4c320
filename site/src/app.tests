import test_tabs { css, open_blank_tab, open_tab, wait }
import ./page_helpers/readings { jobs_in, shopping, totals }
import ./page_helpers/steps { enter }
import ./page_helpers/visits { open_first_visit, open_my_own }

with test_tabs

test "a new visitor sees a sample week that hasn't begun" {
  tab = open_tab("/")
  expect tab.texts(css(".week-picker h2")) == ["Mar 8 – Mar 12"]
  expect tab.texts(css(".day h3"))[0] == "Monday Mar 8" and tab.count(css(".box")) == 10
  tab.click("Back to now")
  expect tab.texts(css(".week-picker h2")) == ["Mar 1 – Mar 5"]
}

test "the example in README.md works as shown, in any session of the week" {
  set_time_limit(120s)
  wait(12h * each(0..14))
  tab = open_my_own()
  for day in ["Monday", "Thursday"] { enter(tab, "Child 1, {day}, Main", "Karaage") }
  enter(tab, "Child 1, Monday, Side 1", "Broccoli")
  expect jobs_in(tab, "Sunday prep")
    == ["Karaage / Make 6: chill 1, freeze 5 / 25 min", "Broccoli / Make 4: chill 4 / 5 min"]
  [thaw] = jobs_in(tab, "Wednesday evening") else panic("it should have one job")
  expect thaw.starts_with("Thaw Karaage / Move 1 to the fridge")
  expect totals(tab) == "10 portions, 3 to pack, 4 stored, 3 wasted"
  expect tab.attribute("Child 1, Tuesday, Side 1", "placeholder") == "Broccoli?"
  expect shopping(tab) == [
    "Broccoli, 0.5",
    "Ginger, 10 g",
    "Chicken thigh, 350 g",
    "Potato starch, 4 tbsp",
    "Soy sauce (wheat), 2 tbsp",
  ]
}

test "the welcome stays hidden after a reload" {
  tab = open_first_visit()
  expect tab.is_visible("Start my own")
  tab.click("Hide this")
  tab.reload()
  expect not tab.is_visible("Start my own")
}

test "a box's picture shows the dishes that are in it" {
  tab = open_tab("/")
  tray = `[aria-label="Tuesday"] .lacquer-1 .tray`
  expect tab.count(css("{tray} .helpings")) == 3
  for shape in ["onigiri", "fillet", "strips"] {
    expect tab.count(css("{tray} [data-shape={shape}]")) == 1
  }
}

test "every screen fits a phone" {
  tab = open_tab("/")
  tab.resize(360, 740)
  for screen in ["Week", "Shopping", "Portions", "Dishes", "Family"] {
    tab.click(screen)
    expect not tab.overflows_horizontally(css("html"))
  }
}

test "the sample has every dish that it lists, one rushed morning and portions to rescue" {
  tab = open_tab("/")
  expect totals(tab) == "57 portions, 44 to pack, 5 stored, 8 wasted"
  expect tab.texts(css(".session.over h3")) == ["Wednesday morning"]
  tab.click("Use 6 spare portions")
  expect tab.count(css(".cell.vacant")) == 0 and tab.is_visible("2 wasted")
}

test "sessions follow the clock in Tokyo, and not UTC" {
  tab = open_blank_tab()
  tab.set_time_zone("Asia/Tokyo")
  tab.visit("/")
  tab.click("Back to now")
  expect tab.count(css("[aria-label='Monday evening'] .badge")) == 1
  wait(7h)
  expect tab.count(css("[aria-label='Tuesday morning'] .badge")) == 1
}

test "random clicking and typing never breaks the page" {
  set_time_limit(180s)
  for screen in ["Week", "Shopping", "Portions", "Dishes", "Family"] {
    tab = open_tab("/", browser: screen)
    tab.click(screen)
    tab.run_random_steps(40)
    tab.close()
  }
}
