// Undo and Redo, across the screens.
import test_tabs { BrowserTab, css }
import ./page_helpers/households { rens_week }
import ./page_helpers/steps { enter, exclude }
import ./page_helpers/visits { open_first_visit, open_on_sunday }
import ./rules/kitchen { monday, tuesday }

with test_tabs

const chicken = "Chicken thigh, 350 g"
const wieners = "Wieners (pork), 4"
const made_karaage = "Made Karaage, Sunday prep"

test "Undo under Shopping takes back the last tick there, and not an exclusion or a job's tick" {
  tab = open_first_visit()
  exclude(tab, "Ren", "peanut")
  for step in ["Shopping", chicken] { tab.click(step) }
  expect tab.is_visible("24 of 25 left to buy")
  tab.click("Undo")
  expect tab.is_visible("25 of 25 left to buy") and not tab.is_checked(chicken)
  tab.click("Family")
  expect tab.is_visible("Remove: peanut")
  for step in ["Shopping", "Redo"] { tab.click(step) }
  expect tab.is_checked(chicken)

  for step in ["Week", made_karaage, "Shopping", wieners] { tab.click(step) }
  expect tab.is_checked(wieners)
  tab.press("ctrl+z")
  expect not tab.is_checked(wieners)
  tab.click("Week")
  expect tab.is_checked(made_karaage)
}

type Change = tick_potatoes | tick_lemon | exclude | fill_cell

// The `number` makes each change a real one, however often it comes.
fn make(tab: BrowserTab, change: Change, number: Int) {
  match change {
    :tick_potatoes => for step in ["Shopping", "Potatoes, 200 g"] { tab.click(step) }
    :tick_lemon => for step in ["Shopping", "Lemon, 1"] { tab.click(step) }
    :exclude => exclude(tab, "Ren", "nut {number}")
    :fill_cell => {
      tab.click("Week")
      enter(tab, "Ren, {["Wednesday", "Thursday", "Friday"][number]}, Main", "Karaage")
    }
  }
}

// What a parent would find on the screens that those changes touch.
fn findings(tab: BrowserTab) -> List<Text> {
  ["Week", "Family", "Shopping"].flat_map(screen => {
    tab.click(screen)
    tab.texts(css(".tally, .ruled-out, .line:has(:checked)"))
  })
}

test "any changes are undone and redone one at a time and in order, by button or by key" {
  set_time_limit(120s)
  tab = open_on_sunday(rens_week(karaage: [tuesday], salad: [monday]))
  changes: List<Change> = [Change.all[each(0..4)], Change.all[each(0..4)], Change.tick_potatoes]
  var seen = List.filled(1, findings(tab))
  for number, change in changes {
    make(tab, change, number)
    seen.push(findings(tab))
    expect seen[number + 1] != seen[number]
  }

  is_by_key = each(false, true)
  for (button, key, stops) in [("Undo", "ctrl+z", [2, 1, 0]), ("Redo", "ctrl+shift+z", [1, 2, 3])] {
    for stop in stops {
      if is_by_key { tab.press_in("Lemon, 1", key) } else { tab.click(button) }
      expect findings(tab) == seen[stop]
    }

    expect tab.is_disabled(button)
  }

  tab.reload()
  expect findings(tab) == seen[3]
}

test "Undo keeps the last 100 steps" {
  set_time_limit(120s)
  tab = open_first_visit()
  tab.click("Shopping")
  for _ in 0..101 { tab.click(chicken) }
  for _ in 0..100 {
    expect tab.is_enabled("Undo")
    tab.click("Undo")
  }

  expect tab.is_disabled("Undo") and tab.is_checked(chicken)
  expect tab.is_visible("24 of 25 left to buy")
}

test "Undo never erases what another tab has ticked" {
  (first, second) = (open_first_visit(), open_first_visit())
  for tab in [first, second] { tab.click("Shopping") }
  first.click(chicken)
  second.click(wieners)
  first.press_in(chicken, "ctrl+z")
  second.click("Undo")
  for tab in [first, second] {
    expect tab.is_checked(chicken) and not tab.is_checked(wieners)
  }
}

test "a tick that's undone leaves the sample untouched, so starting my own doesn't ask" {
  tab = open_first_visit()
  for step in ["Shopping", chicken, "Undo", "Week", "Start my own"] { tab.click(step) }
  expect tab.value("Child 1's name") == "Child 1"
}
