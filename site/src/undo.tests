// Undo and Redo, across the screens.
import test_tabs { BrowserTab, css }
import ./visit { open_again }

with test_tabs

const chicken = "Chicken thigh, 350 g"
const wieners = "Wieners (pork), 4"
const made_karaage = "Made Karaage, Sunday prep"

fn exclude(tab: BrowserTab, food: Str) {
  tab.click("Family")
  tab.type("Ren can't have", food)
  tab.press("enter")
}

test "Undo under Shopping takes back the last tick there, and not an exclusion or a job's tick" {
  tab = open_again()
  exclude(tab, "peanut")
  for step in ["Shopping", chicken] { tab.click(step) }
  expect tab.is_visible("24 of 25 left to buy")
  tab.click("Undo")
  expect tab.is_visible("25 of 25 left to buy") and not tab.is_checked(chicken)
  tab.click("Family")
  expect tab.is_visible("Remove: peanut")
  for step in ["Shopping", "Redo"] { tab.click(step) }
  expect tab.is_checked(chicken)

  for step in ["Week", made_karaage, "Shopping", wieners] { tab.click(step) }
  expect tab.is_checked(wieners)
  tab.press("ctrl+z")
  expect not tab.is_checked(wieners)
  tab.click("Week")
  expect tab.is_checked(made_karaage)
}
