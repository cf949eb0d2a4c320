// Ticking a job as made: first what becomes of that job, and then of the rest of its card.
import clock { FakeClock }
import test_tabs { BrowserTab, css }
import ./page_helpers/households { rens_week }
import ./page_helpers/readings {
  batches_listed, jobs_in, menu_of, notes_in, reading, sessions_cooking, shopping, totals,
}
import ./page_helpers/steps {
  add_leftovers, choose, enter, give_minutes, open_copy, save_copy, start_afresh,
}
import ./page_helpers/visits {
  close_for, open_again, open_first_visit, open_my_own, open_on_sunday, reload_just_before_end,
  until_midnight, wait_until_just_past_end,
}
import ./rules/calendar { evening }
import ./rules/kitchen { family, monday, recipe, serve, sunday, thursday, tuesday }

with test_tabs

const made_karaage = "Made Karaage, Sunday prep"

const karaage_in_stock: List<Text> = [
  "Karaage | Sun, Feb 28, in the fridge | 1",
  "Karaage | Sun, Feb 28, in the freezer | 5",
]

test "a ticked job is stock at once, and only Undo takes it back" {
  tab = open_on_sunday(rens_week(karaage: [tuesday, thursday]))
  tab.press_in(made_karaage, "space")
  expect tab.is_focused(made_karaage) and tab.count(css(".job-menu")) == 0
  tab.press("space")
  expect tab.is_checked(made_karaage)
    and tab.has_text(css(".toast"), "Only Undo takes a tick back.")
  expect batches_listed(tab) == karaage_in_stock and shopping(tab) == []
  expect reading(tab, "Sunday prep") == "20 of 75 min"

  tab.press_in(made_karaage, "ctrl+z")
  expect not tab.is_checked(made_karaage) and batches_listed(tab) == ["Karaage | Sunday prep | 6"]
  expect shopping(tab) == ["Chicken, 300 g", "Lemon, 1"]
}

test "editing the menu or the dish doesn't rewrite a ticked job" {
  tab = open_on_sunday(rens_week(karaage: [tuesday, thursday]))
  tab.click(made_karaage)
  for day in ["Tuesday", "Thursday"] { tab.press_in("Ren, {day}, Main", "delete") }
  for step in ["Dishes", "Edit Karaage"] { tab.click(step) }
  tab.type("Portions in a batch", "4")
  tab.type("Minutes to prepare", "30")
  for step in ["Save", "Week"] { tab.click(step) }
  for _ in 0..2 {
    expect jobs_in(tab, "Sunday prep") == ["Karaage / Make 6: chill 1, freeze 5 / 20 min"]
    expect totals(tab) == "6 portions, 0 to pack, 5 stored, 1 wasted"
      and tab.is_checked(made_karaage)
    tab.reload()
  }

  expect totals(close_for(tab, 9h)) == "6 portions, 0 to pack, 5 stored, 1 wasted"
}

test "a morning's job is ticked only that morning, and still takes its minutes" {
  on_sunday = open_on_sunday(rens_week(omelette: [monday]))
  expect on_sunday.count(css(".tick")) == 0
  expect menu_of(on_sunday, "Omelette, Monday morning")
    == ["Set the portions…", "Nowhere to move it to"]

  tab = close_for(on_sunday, 9h)
  tab.click("Made Omelette, Monday morning")
  expect tab.texts(css(".cell .sr-only")) == ["Made that morning"]
  expect reading(tab, "Monday morning") == "9 of 25 min"
  tab.press_in("Ren, Monday, Side 2", "delete")
  enter(tab, "Ren, Tuesday, Side 2", "ome")
  expect sessions_cooking(tab, "Omelette") == ["Monday morning", "Tuesday morning"]
  expect totals(tab) == "2 portions, 1 to pack, 0 stored, 1 wasted"
  expect reading(tab, "Monday morning") == "5 of 25 min"
}

// The clock starts at 22:00 on Saturday, February 27.
test "a copy has the ticks, the pins and the minutes"
    with Clock = (FakeClock { ms: 1_803_805_200_000 }) {
  set_time_limit(120s)
  on_saturday =
    open_on_sunday(rens_week(karaage: [tuesday], salad: [thursday], now: evening(sunday - 1)))
  expect sessions_cooking(on_saturday, "Karaage") == ["Sunday prep"]
  expect on_saturday.count(css(".tick")) == 0
  choose(on_saturday, "Salad, Wednesday evening", "Move to Thursday morning")
  give_minutes(on_saturday, "Monday evening", "5")
  at_ten = close_for(on_saturday, 12h)
  at_ten.click(made_karaage)

  tab = close_for(at_ten, 3h)
  saved = save_copy(tab)
  start_afresh(tab)
  tab.click("Week")
  expect tab.count(css(".session li, .card-note")) == 0
  open_copy(tab, saved)
  tab.click("Week")
  expect tab.is_checked(made_karaage)
  expect batches_listed(tab) == ["Salad | Thursday morning | 2"] + karaage_in_stock
  expect notes_in(tab, "Thursday morning") == ["Pinned"]
  expect notes_in(tab, "Monday evening") == ["5 min on this date"]
}

test "a tick just after midnight doesn't count the batch twice, or date it Monday" {
  tab = open_on_sunday(rens_week(karaage: [tuesday, thursday]))
  reload_just_before_end(tab, until_midnight)
  wait_until_just_past_end()
  tab.click(made_karaage)
  expect batches_listed(tab).sorted() == karaage_in_stock.sorted() and tab.count(css(".tick")) == 0
}

test "a job that's ticked in two tabs is counted once" {
  first = open_on_sunday(rens_week(karaage: [tuesday, thursday]))
  second = open_again()
  first.click(made_karaage)
  expect second.is_checked(made_karaage)
  second.click(made_karaage)
  for tab in [first, second] { expect batches_listed(tab) == karaage_in_stock }
}

test "jobs keep their places as they're ticked, in any order" {
  var home = family()
  names = ["Stew", "Beans", "Pickles"]
  for i, name in names { serve(edit home, recipe(name, freezer: 14), [monday + i]) }
  tab = open_on_sunday(home)
  for i in each([0, 1, 2], [2, 0, 1], [1, 2, 0]) {
    tab.click("Made {names[i]}, Sunday prep")
    expect tab.texts(css(".spread b")) == ["Stew", "Beans", "Pickles"]
  }
}

test "what was bought for a ticked job doesn't count toward another batch" {
  tab = open_on_sunday(rens_week(salad: [monday]))
  for step in ["Shopping", "Potatoes, 200 g", "Week", "Made Salad, Sunday prep"] { tab.click(step) }
  enter(tab, "Ren, Friday, Side 1", "sal")
  tab.click("Shopping")
  expect not tab.is_checked("Potatoes, 200 g")
}

// Sunday prep thaws an old portion of Kinpira for Monday, and cooks a batch for Wednesday.
fn open_with_kinpira_to_thaw() -> BrowserTab {
  tab = open_my_own()
  add_leftovers(tab, 1, "Kinpira", "2027-02-21", true)
  tab.click("Week")
  for day in ["Monday", "Wednesday"] { enter(tab, "Child 1, {day}, Side 1", "Kinpira") }
  tab
}

test "a thaw stays on the card when a job is ticked, and is recorded at midnight" {
  set_time_limit(120s)
  tab = open_with_kinpira_to_thaw()
  card: List<Text> = [
    "Kinpira / Make 6: chill 1, freeze 5 / 15 min",
    "Thaw Kinpira / Move 1 to the fridge, made on Sun, Feb 21",
  ]
  expect jobs_in(tab, "Sunday prep") == card

  tab.click("Made Kinpira, Sunday prep")
  for step in ["tick", "reload", "type"] {
    if step == "reload" { tab.reload() }
    if step == "type" { enter(tab, "Child 1, Friday, Main", "Karaage") }
    expect jobs_in(tab, "Sunday prep").filter(job => job.contains("Kinpira")) == card
    expect tab.texts(css(".cell .sr-only"))[..2]
      == ["Made on Sun, Feb 21, and frozen", "Made on Sun, Feb 28, and kept in the fridge"]
    expect jobs_in(tab, "Tuesday evening") == []
  }

  expect sessions_cooking(tab, "Karaage") == ["Sunday prep"]
  expect batches_listed(close_for(tab, 9h)).filter(row => row.starts_with("Kinpira")).sorted() == [
    "Kinpira | Sun, Feb 21, thawed | 1",
    "Kinpira | Sun, Feb 28, in the freezer | 5",
    "Kinpira | Sun, Feb 28, in the fridge | 1",
  ]
}

test "a thaw stays on a ticked card in a copy, and goes when its box is emptied" {
  set_time_limit(120s)
  first = open_with_kinpira_to_thaw()
  first.click("Made Kinpira, Sunday prep")
  tab = open_first_visit(browser: "another")
  open_copy(tab, save_copy(first))
  tab.click("Week")
  wednesdays = "Made on Sun, Feb 28, and kept in the fridge"
  expect tab.texts(css(".spread b")) == ["Kinpira", "Thaw Kinpira"]
  expect tab.texts(css(".cell .sr-only")) == ["Made on Sun, Feb 21, and frozen", wednesdays]

  tab.press_in("Child 1, Monday, Side 1", "delete")
  expect tab.texts(css(".spread b")) == ["Kinpira"]
  expect tab.texts(css(".cell .sr-only")) == [wednesdays]
}

test "a job that a tick pinned outlasts its box, until it's unpinned" {
  tab = open_my_own()
  enter(tab, "Child 1, Monday, Main", "Karaage")
  enter(tab, "Child 1, Monday, Side 1", "Broccoli")
  tab.click(made_karaage)
  tab.press_in("Child 1, Monday, Side 1", "delete")
  expect tab.texts(css(".spread b")) == ["Karaage", "Broccoli"]
  expect notes_in(tab, "Sunday prep") == ["Pinned. No box uses it."]
  expect shopping(tab) == ["Broccoli, 0.5"]

  choose(tab, "Broccoli, Sunday prep", "Unpin")
  expect tab.texts(css(".spread b")) == ["Karaage"] and shopping(tab) == []
  expect totals(tab) == "6 portions, 1 to pack, 5 stored, 0 wasted"
}

fn add_second_child(tab: BrowserTab) {
  for step in ["Family", "Add a child", "Week"] { tab.click(step) }
}

// The clock starts at 20:00 on Monday, March 1.
test "a job stays on the card when another is ticked, and keeps its day whether or not it is"
    with Clock = (FakeClock { ms: 1_803_970_800_000 }) {
  set_time_limit(120s)
  tab = open_my_own()
  add_second_child(tab)
  tab.click("Back to now")
  for (cell, dish) in [
    ("Child 1, Wednesday, Rice", "Yakisoba"),
    ("Child 1, Wednesday, Side 1", "Sesame spinach"),
    ("Child 1, Wednesday, Side 2", "Broccoli"),
    ("Child 1, Thursday, Rice", "Yakisoba"),
    ("Child 1, Thursday, Main", "Karaage"),
    ("Child 2, Thursday, Rice", "Yakisoba"),
  ] {
    enter(tab, cell, dish)
  }

  card: List<Text> = ["Yakisoba / Make 2: freeze 2 / 12 min", "Broccoli / Make 4: chill 4 / 5 min"]
  expect jobs_in(tab, "Monday evening") == card
  for dish in ["Yakisoba", "Broccoli"][..each(1, 2)] {
    tab.click("Made {dish}, Monday evening")
    expect jobs_in(tab, "Monday evening") == card
  }

  on_wednesday = close_for(tab, 48h)
  expect on_wednesday.count(css("[aria-label^='Use spare Broccoli']")) == 0
  expect batches_listed(on_wednesday).has("Broccoli | Mon, Mar 1, in the fridge | 3")
  on_wednesday.click("Portions")
  expect on_wednesday.is_visible("3 spare, in the fridge, use by Wed, Mar 3")
}

test "two jobs for one dish keep their numbers, whichever is ticked first" {
  set_time_limit(120s)
  tab = open_my_own()
  add_second_child(tab)
  for day in ["Monday", "Tuesday", "Wednesday", "Thursday"] {
    for child in ["Child 1", "Child 2"] { enter(tab, "{child}, {day}, Main", "Mini hamburg") }
  }

  card: List<Text> = [
    "Mini hamburg / Make 4: chill 4 / 20 min",
    "Mini hamburg / Make 4: freeze 4 / 20 min",
  ]
  expect jobs_in(tab, "Sunday prep") == card
  for job in each(["Mini hamburg", "Mini hamburg 2"], ["Mini hamburg 2", "Mini hamburg"]) {
    tab.click("Made {job}, Sunday prep")
    expect jobs_in(tab, "Sunday prep") == card and tab.is_checked("Made {job}, Sunday prep")
  }
}

test "a card that's over its time keeps its jobs, which say they're pinned until one Undo" {
  tab = open_first_visit()
  give_minutes(tab, "Sunday prep", "50")
  card = jobs_in(tab, "Sunday prep")
  tab.click("Made Grilled salmon, Sunday prep")
  expect jobs_in(tab, "Sunday prep") == card and reading(tab, "Sunday prep") == "57 of 50 min"
  expect tab.texts(css(".spread b"))
    == ["Karaage", "Kinpira", "Grilled salmon", "Broccoli", "Strawberries"]
  expect tab.count(css(".spread li .card-note", text: "Pinned")) == 4
  expect tab.count(css(".sessions .card-note")) == 0

  tab.click("Undo")
  expect jobs_in(tab, "Sunday prep") == card and tab.count(css(".tick :checked")) == 0
  expect notes_in(tab, "Sunday prep") == ["50 min on this date"]
}
