// What ticking one job does to the rest of its card.
import clock { FakeClock }
import test_tabs { BrowserTab, css }
import ./page_helpers/readings { batches_listed, jobs_in, notes_in, reading, sessions_cooking }
import ./page_helpers/steps { enter, give_minutes }
import ./page_helpers/visits { close_for, open_first_visit, open_my_own }

with test_tabs

fn add_second_child(tab: BrowserTab) {
  for step in ["Family", "Add a child", "Week"] { tab.click(step) }
}

test "a thaw stays on the card when a job is ticked, and is recorded at midnight" {
  set_time_limit(120s)
  tab = open_my_own()
  tab.click("Portions")
  tab.type("Dish in stock", "Kinpira")
  tab.type("How many portions", "1")
  tab.type("Made on", "2027-02-21")
  for step in ["In the freezer", "Add to stock", "Week"] { tab.click(step) }
  for day in ["Monday", "Wednesday"] { enter(tab, "Child 1, {day}, Side 1", "Kinpira") }
  card: List<Text> = [
    "Kinpira / Make 6: chill 1, freeze 5 / 15 min",
    "Thaw Kinpira / Move 1 to the fridge, made on Sun, Feb 21",
  ]
  expect jobs_in(tab, "Sunday prep") == card

  tab.click("Made Kinpira, Sunday prep")
  for step in ["tick", "reload", "type"] {
    if step == "reload" { tab.reload() }
    if step == "type" { enter(tab, "Child 1, Friday, Main", "Karaage") }
    expect jobs_in(tab, "Sunday prep").filter(job => job.contains("Kinpira")) == card
    expect tab.texts(css(".cell .sr-only"))[..2]
      == ["Made on Sun, Feb 21, and frozen", "Made on Sun, Feb 28, and kept in the fridge"]
    expect jobs_in(tab, "Tuesday evening") == []
  }

  expect sessions_cooking(tab, "Karaage") == ["Sunday prep"]
  expect batches_listed(close_for(tab, 9h)).filter(row => row.starts_with("Kinpira")).sorted() == [
    "Kinpira | Sun, Feb 21, thawed | 1",
    "Kinpira | Sun, Feb 28, in the freezer | 5",
    "Kinpira | Sun, Feb 28, in the fridge | 1",
  ]
}

// The clock starts at 20:00 on Monday, March 1.
test "a job stays on the card when another is ticked, and keeps its day whether or not it is"
    with Clock = (FakeClock { ms: 1_803_970_800_000 }) {
  set_time_limit(120s)
  tab = open_my_own()
  add_second_child(tab)
  tab.click("Back to now")
  for (cell, dish) in [
    ("Child 1, Wednesday, Rice", "Yakisoba"),
    ("Child 1, Wednesday, Side 1", "Sesame spinach"),
    ("Child 1, Wednesday, Side 2", "Broccoli"),
    ("Child 1, Thursday, Rice", "Yakisoba"),
    ("Child 1, Thursday, Main", "Karaage"),
    ("Child 2, Thursday, Rice", "Yakisoba"),
  ] {
    enter(tab, cell, dish)
  }

  card: List<Text> = ["Yakisoba / Make 2: freeze 2 / 12 min", "Broccoli / Make 4: chill 4 / 5 min"]
  expect jobs_in(tab, "Monday evening") == card
  for dish in ["Yakisoba", "Broccoli"][..each(1, 2)] {
    tab.click("Made {dish}, Monday evening")
    expect jobs_in(tab, "Monday evening") == card
  }

  on_wednesday = close_for(tab, 48h)
  expect on_wednesday.count(css("[aria-label^='Use spare Broccoli']")) == 0
  expect batches_listed(on_wednesday).has("Broccoli | Mon, Mar 1, in the fridge | 3")
  on_wednesday.click("Portions")
  expect on_wednesday.is_visible("3 spare, in the fridge, use by Wed, Mar 3")
}

test "two jobs for one dish keep their numbers, whichever is ticked first" {
  set_time_limit(120s)
  tab = open_my_own()
  add_second_child(tab)
  for day in ["Monday", "Tuesday", "Wednesday", "Thursday"] {
    for child in ["Child 1", "Child 2"] { enter(tab, "{child}, {day}, Main", "Mini hamburg") }
  }

  card: List<Text> = [
    "Mini hamburg / Make 4: chill 4 / 20 min",
    "Mini hamburg / Make 4: freeze 4 / 20 min",
  ]
  expect jobs_in(tab, "Sunday prep") == card
  for job in each(["Mini hamburg", "Mini hamburg 2"], ["Mini hamburg 2", "Mini hamburg"]) {
    tab.click("Made {job}, Sunday prep")
    expect jobs_in(tab, "Sunday prep") == card and tab.is_checked("Made {job}, Sunday prep")
  }
}

test "a card that's over its time keeps its jobs, which say they're pinned until one Undo" {
  tab = open_first_visit()
  give_minutes(tab, "Sunday prep", "50")
  card = jobs_in(tab, "Sunday prep")
  tab.click("Made Grilled salmon, Sunday prep")
  expect jobs_in(tab, "Sunday prep") == card and reading(tab, "Sunday prep") == "57 of 50 min"
  expect tab.texts(css(".spread b"))
    == ["Karaage", "Kinpira", "Grilled salmon", "Broccoli", "Strawberries"]
  expect tab.count(css(".spread li .card-note", text: "Pinned")) == 4
  expect tab.count(css(".sessions .card-note")) == 0

  tab.click("Undo")
  expect jobs_in(tab, "Sunday prep") == card and tab.count(css(".tick :checked")) == 0
  expect notes_in(tab, "Sunday prep") == ["50 min on this date"]
}
