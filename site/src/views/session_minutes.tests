import test_tabs { css }
import ../page_helpers/households { rens_week }
import ../page_helpers/readings { reading, sessions_cooking }
import ../page_helpers/steps { enter, give_minutes }
import ../page_helpers/visits { open_on_sunday }
import ../rules/kitchen { thursday }

with test_tabs

test "a batch keeps out of the sessions with 0 minutes, until they all have 0" {
  tab = open_on_sunday(rens_week(salad: [thursday]))
  expect sessions_cooking(tab, "Salad") == ["Wednesday evening"]
  give_minutes(tab, "Wednesday evening", "0")
  expect sessions_cooking(tab, "Salad") == ["Tuesday evening"]
  expect tab.texts(css(".card-note")) == ["No cooking on this date"]

  tab.click("Next week")
  tab.click("Set the minutes for Wednesday evening")
  expect tab.is_visible("Wednesday evening, Mar 10") and tab.value("Minutes for this date") == "20"
  tab.click("Cancel")
  tab.click("Previous week")

  give_minutes(tab, "Tuesday evening", "0")
  expect sessions_cooking(tab, "Salad") == ["Thursday morning"]
  expect reading(tab, "Thursday morning") == "19 of 25 min"
  give_minutes(tab, "Thursday morning", "0")
  expect sessions_cooking(tab, "Salad") == ["Wednesday evening"]
  expect tab.texts(css("[aria-label='Wednesday evening'] .advice"))
    == ["15 minutes too many. Try something quicker than Salad."]

  for (session, usual) in [
    ("Tuesday evening", 20), ("Wednesday evening", 20), ("Thursday morning", 25),
  ] {
    tab.click("Set the minutes for {session}")
    tab.click("Back to Family's {usual}")
  }

  expect tab.count(css(".card-note")) == 0
  tab.click("Family")
  enter(tab, "Each weekday evening", "0")
  tab.click("Week")
  expect sessions_cooking(tab, "Salad") == ["Thursday morning"]
}

test "a session's minutes are set by keyboard, can be undone, and outlast a reload" {
  tab = open_on_sunday(rens_week(salad: [thursday]))
  tab.press_in("Set the minutes for Wednesday evening", "enter")
  expect tab.is_focused("Minutes for this date")
  for key in ["7", "2", "0", "enter"] { tab.press(key) }
  expect tab.is_focused("Set the minutes for Wednesday evening")
  tab.press("ctrl+z")
  expect reading(tab, "Wednesday evening") == "15 of 20 min"
  tab.click("Redo")
  tab.reload()
  expect reading(tab, "Wednesday evening") == "15 of 720 min"
  expect tab.texts(css(".card-note")) == ["720 min on this date"]
}

test "minutes outside Family's range are refused, with a reason" {
  tab = open_on_sunday(rens_week())
  before = tab.stored(:local, "household")
  range = "Enter a whole number of minutes, from 0 to 720."
  for (text, reason) in [
    ("721", range),
    ("-1", range),
    ("1.5", "Enter a whole number."),
    ("", "This is required."),
  ] {
    give_minutes(tab, "Monday morning", text)
    expect tab.texts(css(".field-error")) == [reason]
    tab.click("Cancel")
  }

  expect tab.stored(:local, "household") == before
}
