import test_tabs { BrowserTab, css, open_tab, role, wait }
import ../page_helpers/readings { jobs_in, shopping }
import ../page_helpers/steps { enter }
import ../page_helpers/visits { open_my_own, open_on_sunday }
import ../rules/kitchen { family, monday, recipe, serve }

with test_tabs

const monday_main = "Ren, Monday, Main"
const tuesday_main = "Ren, Tuesday, Main"

fn open_kitchen() -> BrowserTab {
  var home = family()
  serve(edit home, recipe("Stew"), [monday])
  home.add_dish(recipe("Karaage", minutes: 25))
  home.add_dish(recipe("Quiche", from: "eggs"))
  open_on_sunday(home)
}

test "a few letters and Enter fill a cell, move on, and outlast a reload" {
  tab = open_kitchen()
  tab.type(tuesday_main, "kar")
  expect tab.texts(css("[role=option] .name")) == ["Karaage", "New dish “kar”"]
  tab.press("enter")
  expect tab.value(tuesday_main) == "Karaage" and tab.is_focused("Ren, Tuesday, Side 1")
  tab.reload()
  expect tab.value(tuesday_main) == "Karaage"
}

test "a click lists the dishes, with their spare portions or their minutes" {
  tab = open_kitchen()
  tab.click(tuesday_main)
  expect tab.texts(css("[role=option] small")) == ["3 spare", "25 min", "10 min"]
  tab.click(css("[role=option] .name", text: "Quiche"))
  expect tab.value(tuesday_main) == "Quiche"
}

test "Tab completes what's typed, but doesn't fill a cell that it only passes through" {
  tab = open_kitchen()
  tab.click(tuesday_main)
  tab.press("tab")
  expect tab.value(tuesday_main) == ""
  tab.type(tuesday_main, "qu")
  tab.press("tab")
  expect tab.value(tuesday_main) == "Quiche" and tab.is_focused("Ren, Tuesday, Side 1")
}

test "leaving a cell keeps a whole name, and explains anything else" {
  tab = open_kitchen()
  tab.type(tuesday_main, "karaage")
  tab.type(monday_main, "pizza")
  tab.focus(tuesday_main)
  expect tab.value(tuesday_main) == "Karaage" and tab.value(monday_main) == "Stew"
  expect tab.is_visible("“pizza” isn't one of your dishes.")
}

test "Escape takes back what was typed, and emptying a cell or pressing Delete clears it" {
  tab = open_kitchen()
  tab.type(monday_main, "kar")
  tab.press("escape")
  expect tab.value(monday_main) == "Stew"
  enter(tab, monday_main, "")
  expect tab.value(monday_main) == ""
  tab.click("Undo")
  tab.press_in(monday_main, "delete")
  expect tab.value(monday_main) == ""
}

test "a click, Backspace or Delete, and Enter leave a cell empty, unless a dish is typed" {
  cell = "Child 1, Monday, Main"
  tab = open_my_own()
  enter(tab, cell, "Karaage")
  tab.click(cell)
  tab.press(each("backspace", "delete"))
  is_retyped = each(false, true)
  if is_retyped {
    for key in ["k", "a", "r"] { tab.press(key) }
  }

  tab.press("enter")
  expect tab.value(cell) == if is_retyped { "Karaage" } else { "" }
  expect tab.is_focused("Child 1, Monday, Side 1")
  expect jobs_in(tab, "Sunday prep").size == Int(is_retyped)
  expect shopping(tab).is_empty() != is_retyped
}

// Reaches Monday's Stew in each way, and then empties it in each way.
fn open_with_cell_emptied(ways_in: [Str]) -> BrowserTab {
  tab = open_kitchen()
  way_in = ways_in[each(0..ways_in.size)]
  if way_in.starts_with("click") { tab.click(monday_main) } else { tab.focus(monday_main) }
  for key in way_in.words().list()[1..] { tab.press(key) }
  for key in each("backspace", "delete", "delete backspace", "k backspace").words() {
    tab.press(key)
  }

  tab
}

test "however a cell is reached and emptied, Enter or Tab leaves it empty and moves on" {
  set_time_limit(120s)
  tab = open_with_cell_emptied(["focus", "focus alt+down", "click", "click down", "click escape"])
  key = each("enter", "tab")
  tab.press(key)
  expect tab.value(monday_main) == "" and tab.is_focused("Ren, Monday, Side 1")
}

test "however a cell is emptied, a dish that's then moved to in its open list can be chosen" {
  tab = open_with_cell_emptied(["focus alt+down", "click", "click down"])
  listed = tab.texts(css("[role=option] .name"))
  for key in ["down", "down", "enter"] { tab.press(key) }
  expect tab.value(monday_main) == listed[1] and tab.is_focused("Ren, Monday, Side 1")
}

test "the arrows and Ctrl+Z still work in a cell that has just been emptied" {
  tab = open_kitchen()
  if each(false, true) {
    tab.click(monday_main)
    for key in ["backspace", "escape"] { tab.press(key) }
  } else {
    tab.press_in(monday_main, "backspace")
  }

  tab.press("down")
  expect tab.is_focused("Ren, Monday, Side 1")
  tab.click("Undo")
  tab.click(monday_main)
  for key in ["backspace", "ctrl+z", "right"] { tab.press(key) }
  expect tab.value(monday_main) == "Stew" and tab.is_focused(tuesday_main)
}

test "an excluded dish is refused, with the reason" {
  tab = open_kitchen()
  tab.type("Hana, Monday, Main", "quiche")
  expect tab.texts(css("[role=option] small")) == ["has egg"]
  tab.press("enter")
  expect tab.value("Hana, Monday, Main") == ""
  expect tab.is_visible("Quiche has egg, which Hana can't have.")
}

// Hana can't have the hamburg, but she can have the other dish that its name finds.
fn open_with_hamburg_typed() -> BrowserTab {
  var home = family()
  home.add_dish(recipe("Hamburg", from: "egg"))
  home.add_dish(recipe("Tofu hamburg"))
  tab = open_on_sunday(home)
  tab.type("Hana, Monday, Main", "hamburg")
  tab
}

test "Tab doesn't put another dish in the place of an excluded one" {
  tab = open_with_hamburg_typed()
  tab.press("tab")
  expect tab.value("Hana, Monday, Main") == ""
}

test "an excluded dish is refused with the reason, however the cell is left" {
  tab = open_with_hamburg_typed()
  match each("enter", "tab", "shift+tab", "click") {
    "click" => tab.click(tuesday_main)
    key => tab.press(key)
  }

  expect tab.value("Hana, Monday, Main") == ""
  expect tab.is_visible("Hamburg has egg, which Hana can't have.")
}

test "the dish below an excluded one can be picked with the keys" {
  tab = open_with_hamburg_typed()
  tab.press("down")
  tab.press("enter")
  expect tab.value("Hana, Monday, Main") == "Tofu hamburg"
}

test "the arrows move round the grid, and Enter goes on to the next day" {
  tab = open_kitchen()
  tab.press_in("Ren, Monday, Treat", "down")
  tab.press("right")
  expect tab.is_focused("Hana, Tuesday, Rice")
  tab.press_in("Hana, Monday, Treat", "enter")
  expect tab.is_focused("Ren, Tuesday, Rice")
}

test "a change can be undone and redone from the keyboard" {
  tab = open_kitchen()
  enter(tab, monday_main, "kar")
  tab.press("ctrl+z")
  expect tab.value(monday_main) == "Stew" and tab.is_disabled("Undo")
  tab.press("ctrl+shift+z")
  expect tab.value(monday_main) == "Karaage"
}

test "once a morning has gone, its boxes can't be changed, even by an undo" {
  tab = open_kitchen()
  enter(tab, monday_main, "kar")
  wait(15h)
  expect tab.is_disabled("Undo") and tab.attribute(monday_main, "readonly") is not none
  tab.press_in(monday_main, "delete")
  expect tab.value(monday_main) == "Karaage"
}

test "two tabs keep each other's changes" {
  first = open_kitchen()
  second = open_tab("/")
  first.type(tuesday_main, "kar")
  second.type("Ren, Friday, Main", "qui")
  first.press("enter")
  second.press("enter")
  for tab in [first, second] {
    expect tab.value(tuesday_main) == "Karaage" and tab.value("Ren, Friday, Main") == "Quiche"
  }

  expect first.is_disabled("Undo")
}

test "a name that isn't on the list becomes a new dish, which goes into the cell" {
  tab = open_kitchen()
  enter(tab, tuesday_main, "Gyoza")
  expect tab.value("Name") == "Gyoza" and tab.value("Kind") == "main"
  tab.click("Save")
  expect tab.value(tuesday_main) == "Gyoza" and tab.is_focused(tuesday_main)
}

test "giving up on a new dish leaves the cell as it was" {
  tab = open_kitchen()
  tab.type(monday_main, "Gyoza")
  tab.focus(tuesday_main)
  tab.click("Add it")
  tab.click("Cancel")
  expect tab.value(monday_main) == "Stew" and tab.is_disabled("Undo")
}

test "a new dish that the child can't have is saved, but isn't put in their box" {
  tab = open_kitchen()
  enter(tab, "Hana, Monday, Main", "Scotch egg")
  tab.click("Save")
  expect tab.value("Hana, Monday, Main") == ""
  expect tab.is_visible("Scotch egg is saved, but it has egg, which Hana can't have.")
}
