import clock { FakeClock }
import test_tabs { css }
import ../page_helpers/households { rens_week }
import ../page_helpers/readings {
  batches_listed, jobs_in, menu_of, notes_in, reading, sessions_cooking, shopping, totals,
}
import ../page_helpers/steps { choose, enter, give_minutes, open_copy, save_copy, start_afresh }
import ../page_helpers/visits {
  close_for, open_again, open_on_sunday, reload_just_before_end, until_midnight,
  wait_until_just_past_end,
}
import ../rules/calendar { evening }
import ../rules/kitchen { family, monday, recipe, serve, sunday, thursday, tuesday }

with test_tabs

const made_karaage = "Made Karaage, Sunday prep"

const karaage_in_stock: List<Text> = [
  "Karaage | Sun, Feb 28, in the fridge | 1",
  "Karaage | Sun, Feb 28, in the freezer | 5",
]

test "a ticked job is stock at once, and only Undo takes it back" {
  tab = open_on_sunday(rens_week(karaage: [tuesday, thursday]))
  tab.press_in(made_karaage, "space")
  expect tab.is_focused(made_karaage) and tab.count(css(".job-menu")) == 0
  tab.press("space")
  expect tab.is_checked(made_karaage)
    and tab.has_text(css(".toast"), "Only Undo takes a tick back.")
  expect batches_listed(tab) == karaage_in_stock and shopping(tab) == []
  expect reading(tab, "Sunday prep") == "20 of 75 min"

  tab.press_in(made_karaage, "ctrl+z")
  expect not tab.is_checked(made_karaage) and batches_listed(tab) == ["Karaage | Sunday prep | 6"]
  expect shopping(tab) == ["Chicken, 300 g", "Lemon, 1"]
}

test "editing the menu or the dish doesn't rewrite a ticked job" {
  tab = open_on_sunday(rens_week(karaage: [tuesday, thursday]))
  tab.click(made_karaage)
  for day in ["Tuesday", "Thursday"] { tab.press_in("Ren, {day}, Main", "delete") }
  for step in ["Dishes", "Edit Karaage"] { tab.click(step) }
  tab.type("Portions in a batch", "4")
  tab.type("Minutes to prepare", "30")
  for step in ["Save", "Week"] { tab.click(step) }
  for _ in 0..2 {
    expect jobs_in(tab, "Sunday prep") == ["Karaage / Make 6: chill 1, freeze 5 / 20 min"]
    expect totals(tab) == "6 portions, 0 to pack, 5 stored, 1 wasted"
      and tab.is_checked(made_karaage)
    tab.reload()
  }

  expect totals(close_for(tab, 9h)) == "6 portions, 0 to pack, 5 stored, 1 wasted"
}

test "a morning's job is ticked only that morning, and still takes its minutes" {
  on_sunday = open_on_sunday(rens_week(omelette: [monday]))
  expect on_sunday.count(css(".tick")) == 0
  expect menu_of(on_sunday, "Omelette, Monday morning")
    == ["Set the portions…", "Nowhere to move it to"]

  tab = close_for(on_sunday, 9h)
  tab.click("Made Omelette, Monday morning")
  expect tab.texts(css(".cell .sr-only")) == ["Made that morning"]
  expect reading(tab, "Monday morning") == "9 of 25 min"
  tab.press_in("Ren, Monday, Side 2", "delete")
  enter(tab, "Ren, Tuesday, Side 2", "ome")
  expect sessions_cooking(tab, "Omelette") == ["Monday morning", "Tuesday morning"]
  expect totals(tab) == "2 portions, 1 to pack, 0 stored, 1 wasted"
  expect reading(tab, "Monday morning") == "5 of 25 min"
}

// The clock starts at 22:00 on Saturday, February 27.
test "a copy has the ticks, the pins and the minutes"
    with Clock = (FakeClock { ms: 1_803_805_200_000 }) {
  set_time_limit(120s)
  on_saturday =
    open_on_sunday(rens_week(karaage: [tuesday], salad: [thursday], now: evening(sunday - 1)))
  expect sessions_cooking(on_saturday, "Karaage") == ["Sunday prep"]
  expect on_saturday.count(css(".tick")) == 0
  choose(on_saturday, "Salad, Wednesday evening", "Move to Thursday morning")
  give_minutes(on_saturday, "Monday evening", "5")
  at_ten = close_for(on_saturday, 12h)
  at_ten.click(made_karaage)

  tab = close_for(at_ten, 3h)
  saved = save_copy(tab)
  start_afresh(tab)
  tab.click("Week")
  expect tab.count(css(".session li, .card-note")) == 0
  open_copy(tab, saved)
  tab.click("Week")
  expect tab.is_checked(made_karaage)
  expect batches_listed(tab) == ["Salad | Thursday morning | 2"] + karaage_in_stock
  expect notes_in(tab, "Thursday morning") == ["Pinned"]
  expect notes_in(tab, "Monday evening") == ["5 min on this date"]
}

test "a tick just after midnight doesn't count the batch twice, or date it Monday" {
  tab = open_on_sunday(rens_week(karaage: [tuesday, thursday]))
  reload_just_before_end(tab, until_midnight)
  wait_until_just_past_end()
  tab.click(made_karaage)
  expect batches_listed(tab).sorted() == karaage_in_stock.sorted() and tab.count(css(".tick")) == 0
}

test "a job that's ticked in two tabs is counted once" {
  first = open_on_sunday(rens_week(karaage: [tuesday, thursday]))
  second = open_again()
  first.click(made_karaage)
  expect second.is_checked(made_karaage)
  second.click(made_karaage)
  for tab in [first, second] { expect batches_listed(tab) == karaage_in_stock }
}

test "jobs keep their places as they're ticked, in any order" {
  var home = family()
  names = ["Stew", "Beans", "Pickles"]
  for i, name in names { serve(edit home, recipe(name, freezer: 14), [monday + i]) }
  tab = open_on_sunday(home)
  for i in each([0, 1, 2], [2, 0, 1], [1, 2, 0]) {
    tab.click("Made {names[i]}, Sunday prep")
    expect tab.texts(css(".spread b")) == ["Stew", "Beans", "Pickles"]
  }
}

test "what was bought for a ticked job doesn't count toward another batch" {
  tab = open_on_sunday(rens_week(salad: [monday]))
  for step in ["Shopping", "Potatoes, 200 g", "Week", "Made Salad, Sunday prep"] { tab.click(step) }
  enter(tab, "Ren, Friday, Side 1", "sal")
  tab.click("Shopping")
  expect not tab.is_checked("Potatoes, 200 g")
}
