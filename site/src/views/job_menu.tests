import test_tabs { css, wait }
import ../page_helpers/households { rens_week }
import ../page_helpers/readings {
  batches_listed, jobs_in, menu_of, notes_in, reading, sessions_cooking, shopping, totals,
}
import ../page_helpers/steps { choose, give_minutes, size_job }
import ../page_helpers/visits { close_for, open_again, open_on_a_phone, open_on_sunday }
import ../rules/kitchen { friday, monday, thursday, tuesday }

with test_tabs

test "a batch moves to where it reaches its earliest box, and the page covers the other" {
  tab = open_on_sunday(rens_week(salad: [thursday, friday]))
  expect sessions_cooking(tab, "Salad") == ["Wednesday evening"]
  expect menu_of(tab, "Salad, Wednesday evening") == [
    "Set the portions…",
    "Move to Tuesday morning",
    "Move to Tuesday evening",
    "Move to Wednesday morning",
    "Move to Thursday morning",
  ]

  choose(tab, "Salad, Wednesday evening", "Move to Tuesday evening")
  expect sessions_cooking(tab, "Salad") == ["Tuesday evening", "Thursday evening"]
  expect notes_in(tab, "Tuesday evening") == ["Pinned"] and notes_in(tab, "Thursday evening") == []
  expect tab.texts(css(".cell .cooked")) == ["Tue", "Thu"]
  expect totals(tab) == "4 portions, 2 to pack, 0 stored, 2 wasted"
  expect shopping(tab) == ["Potatoes, 400 g"]

  choose(tab, "Salad, Tuesday evening", "Unpin")
  expect sessions_cooking(tab, "Salad") == ["Wednesday evening"]
    and tab.count(css(".card-note")) == 0
}

test "sizing a batch scales its ingredients and its time, and leaves the dish alone" {
  tab = open_on_sunday(rens_week(karaage: [tuesday, thursday]))
  expect jobs_in(tab, "Sunday prep") == ["Karaage / Make 6: chill 1, freeze 5 / 20 min"]
  size_job(tab, "Karaage, Sunday prep", "2")
  expect jobs_in(tab, "Sunday prep") == ["Karaage / Make 2: chill 1, freeze 1 / 20 min"]
  expect shopping(tab) == ["Chicken, 100 g", "Lemon, 0.34"]
  size_job(tab, "Karaage, Sunday prep", "7")
  expect jobs_in(tab, "Sunday prep") == ["Karaage / Make 7: chill 1, freeze 6 / 40 min"]
  expect shopping(tab) == ["Chicken, 350 g", "Lemon, 1.17"]

  range = "Enter a whole number of portions, from 1 to 99."
  for (size, reason) in [("0", range), ("100", range), ("1.5", "Enter a whole number.")] {
    size_job(tab, "Karaage, Sunday prep", size)
    expect tab.texts(css(".field-error")) == [reason]
    tab.click("Cancel")
    expect reading(tab, "Sunday prep") == "40 of 75 min"
  }

  size_job(tab, "Karaage, Sunday prep", "1")
  expect jobs_in(tab, "Sunday prep")
    == ["Karaage / Make 1: chill 1 / 20 min", "Karaage / Make 6: freeze 6 / 20 min"]
  expect reading(tab, "Sunday prep") == "40 of 75 min"
    and notes_in(tab, "Sunday prep") == ["Pinned"]
  size_job(tab, "Karaage 2, Sunday prep", "2")
  expect jobs_in(tab, "Sunday prep")
    == ["Karaage / Make 1: chill 1 / 20 min", "Karaage / Make 2: freeze 2 / 20 min"]
}

test "a pinned batch with no box is still bought, offered and cooked" {
  tab = open_on_sunday(rens_week(salad: [thursday]))
  choose(tab, "Salad, Wednesday evening", "Move to Tuesday evening")
  tab.press_in("Ren, Thursday, Side 1", "delete")
  expect notes_in(tab, "Tuesday evening") == ["Pinned. No box uses it."]
  expect totals(tab) == "2 portions, 0 to pack, 0 stored, 2 wasted"
  expect shopping(tab) == ["Potatoes, 200 g"] and tab.count(css(".use")) == 2
  for day in ["Wednesday", "Thursday"] { expect tab.is_visible("Use spare Salad for Ren on {day}") }

  on_friday = close_for(tab, 108h)
  expect batches_listed(on_friday) == ["Salad | Tue, Mar 2, in the fridge | 2"]
  expect totals(on_friday) == "2 portions, 0 to pack, 0 stored, 2 wasted"
}

test "a pin stays when its dish can no longer reach the box" {
  tab = open_on_sunday(rens_week(karaage: [thursday]))
  size_job(tab, "Karaage, Sunday prep", "3")
  expect jobs_in(tab, "Sunday prep") == ["Karaage / Make 3: freeze 3 / 20 min"]
  for step in ["Dishes", "Edit Karaage", "Suitable for freezing", "Save", "Week"] {
    tab.click(step)
  }

  expect jobs_in(tab, "Sunday prep") == ["Karaage / Make 3: chill 3 / 20 min"]
  expect notes_in(tab, "Sunday prep") == ["Pinned. No box uses it."]
  expect jobs_in(tab, "Wednesday evening") == ["Karaage / Make 6: chill 6 / 20 min"]
  expect totals(tab) == "9 portions, 1 to pack, 0 stored, 8 wasted"
}

test "a move to a session with no minutes is warned of, and not refused" {
  tab = open_on_sunday(rens_week(salad: [thursday]))
  give_minutes(tab, "Tuesday evening", "0")
  choose(tab, "Salad, Wednesday evening", "Move to Tuesday evening")
  expect reading(tab, "Tuesday evening") == "15 of 0 min"
  expect tab.texts(css(".advice")) == ["15 minutes too many. Try something quicker than Salad."]
}

test "a job is moved, sized and unpinned by keyboard, with the focus following it" {
  tab = open_on_sunday(rens_week(salad: [thursday]))
  tab.press_in("Move or size Salad, Wednesday evening", "enter")
  for key in ["end", "enter"] { tab.press(key) }
  expect tab.is_focused("Move or size Salad, Thursday morning")
  for key in ["enter", "enter"] { tab.press(key) }
  expect tab.is_focused("Portions to make")
  for key in ["1", "enter"] { tab.press(key) }
  expect tab.is_focused("Move or size Salad, Thursday morning")
  for key in ["enter", "down", "enter"] { tab.press(key) }
  expect tab.is_focused(css("[aria-label='Thursday morning']"))
  expect sessions_cooking(tab, "Salad") == ["Wednesday evening"]

  tab.press("ctrl+z")
  expect jobs_in(tab, "Thursday morning")[0] == "Salad / Make 1: pack 1 / 15 min"
}

test "a size isn't saved once the job's session has ended, or another tab has changed it" {
  tab = open_on_sunday(rens_week(karaage: [tuesday]))
  choose(tab, "Karaage, Sunday prep", "Set the portions…")
  tab.type("Portions to make", "2")
  is_late = each(true, false)
  if is_late { wait(2h + 10s) } else { size_job(open_again(), "Karaage, Sunday prep", "3") }
  tab.click("Save")
  expect tab.is_visible("That job has just changed, or its session has ended.")
  expect totals(tab).starts_with(if is_late { "6 portions" } else { "3 portions" })
}

test "the page opens on this week if it has a pin, though only the next has boxes" {
  tab = open_on_sunday(rens_week(salad: [thursday, monday + 7]))
  choose(tab, "Salad, Wednesday evening", "Move to Tuesday evening")
  tab.press_in("Ren, Thursday, Side 1", "delete")
  tab.reload()
  expect tab.texts(css(".week-picker h2")) == ["Mar 1 – Mar 5"]
}

test "a card's controls all work by touch, and fit a phone" {
  set_time_limit(120s)
  tab = open_on_a_phone(rens_week(karaage: [friday]))
  for step in [
    "Set the minutes for Monday evening",
    "Save",
    "Move or size Karaage, Sunday prep",
    "Move to Friday morning",
    "Move or size Karaage, Friday morning",
    "Move to Sunday prep",
    "Move or size Karaage, Sunday prep",
    "Set the portions…",
    "Save",
    "Made Karaage, Sunday prep",
  ] {
    box = tab.bounding_box(step)
    expect box.x >= 0 and box.x + box.width <= 360
    tab.tap(step)
    wait(1s)
  }

  expect tab.is_checked("Made Karaage, Sunday prep") and not tab.overflows_horizontally(css("html"))
  expect notes_in(tab, "Monday evening") == ["20 min on this date"]
}
