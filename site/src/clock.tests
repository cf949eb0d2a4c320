// What the page does as one session turns into the next.
import test_tabs { BrowserTab, css, wait }
import ./page_helpers/readings { totals }
import ./page_helpers/steps { enter }
import ./page_helpers/visits {
  open_again, open_on_sunday, reload_just_before_end, until_noon, wait_until_just_past_end,
}
import ./rules/kitchen { family, monday, recipe, serve }

with test_tabs

const monday_main = "Ren, Monday, Main"

// It's 22:00 on Sunday, with a batch of stew to cook for Monday.
fn open_week() -> BrowserTab {
  var home = family()
  serve(edit home, recipe("Stew"), [monday])
  home.add_dish(recipe("Omelet", makes: 1, fridge: 0))
  open_on_sunday(home)
}

fn session_on_show(tab: BrowserTab) -> Text {
  tab.attribute(css(".session:has(.badge)"), "aria-label") else ""
}

// An omelet has just been typed, and the page has yet to notice that it's noon on Monday.
fn open_just_past_noon() -> BrowserTab {
  tab = open_week()
  reload_just_before_end(tab, until_noon)
  enter(tab, monday_main, "ome")
  wait_until_just_past_end()
  expect session_on_show(tab) == "Monday morning"
  tab
}

test "an evening ends at midnight, and a morning at noon" {
  tab = open_week()
  for (time, session) in [
    (1h + 59m, "Sunday prep"),
    (2m, "Monday morning"),
    (11h + 58m, "Monday morning"),
    (2m, "Monday evening"),
  ] {
    wait(time)
    expect session_on_show(tab) == session
  }
}

test "a box is locked at noon, even if the page has yet to notice the time" {
  tab = open_just_past_noon()
  match each("delete", "undo") {
    "delete" => tab.press_in(monday_main, "delete")
    else => tab.click("Undo")
  }

  expect tab.value(monday_main) == "Omelet" and session_on_show(tab) == "Monday evening"
}

test "coming back to the page catches it up at once" {
  tab = open_just_past_noon()
  tab.hide()
  tab.show()
  expect session_on_show(tab) == "Monday evening"
}

test "a batch goes into the stock once, though two tabs both save after its session" {
  set_time_limit(120s)
  first = open_week()
  second = open_again()
  wait(15h)
  first.type("Ren, Tuesday, Main", "stew")
  second.type("Hana, Tuesday, Main", "stew")
  first.press("enter")
  second.press("enter")
  for tab in [first, second] {
    expect totals(tab) == "3 portions, 2 to pack, 0 stored, 1 wasted"
  }
}
