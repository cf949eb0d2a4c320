import test_tabs { BrowserTab }
import ../page_helpers/visits { open_on_sunday }
import ../rules/kitchen { family, monday, recipe, serve }

with test_tabs

fn open_week() -> BrowserTab {
  var home = family()
  serve(edit home, recipe("Stew"), [monday])
  serve(edit home, recipe("Omelet", from: "egg"), [monday], :first_side)
  open_on_sunday(home)
}

fn box(tab: BrowserTab, child_and_day: Str) -> List<Text> {
  ["Main", "Side 1"].map(compartment => tab.value("{child_and_day}, {compartment}"))
}

test "a box is filled from a sibling's without what's excluded, or from the day before" {
  tab = open_week()
  tab.click("Hana's box on Monday")
  tab.click("Fill from Ren's box")
  expect box(tab, "Hana, Monday") == ["Stew", ""]
  tab.click("Ren's box on Tuesday")
  tab.click("Fill from Monday's box")
  expect box(tab, "Ren, Tuesday") == ["Stew", "Omelet"]
  tab.click("Ren's box on Monday")
  tab.click("Empty this box")
  expect box(tab, "Ren, Monday") == ["", ""] and box(tab, "Hana, Monday") == ["Stew", ""]
}

test "a day with no box takes no dishes and gets no suggestions, until that's taken back" {
  tab = open_week()
  suggestion = "Use spare Stew for Hana on Monday"
  tab.click("Hana's box on Monday")
  tab.click("No box this day")
  expect not tab.is_visible(suggestion)
  expect tab.attribute("Hana, Monday, Main", "readonly") is not none
  tab.click("Hana's box on Monday")
  tab.click("Pack a box after all")
  expect tab.is_visible(suggestion)
}

test "a week is filled from the one before, and emptied without touching that one" {
  tab = open_week()
  tab.click("Next week")
  tab.click("This week's actions")
  tab.click("Fill from the week before")
  expect box(tab, "Ren, Monday") == ["Stew", "Omelet"]
  tab.click("This week's actions")
  tab.click("Empty this week")
  expect box(tab, "Ren, Monday") == ["", ""]
  tab.click("Previous week")
  expect box(tab, "Ren, Monday") == ["Stew", "Omelet"]
}
