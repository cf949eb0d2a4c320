import test_tabs { BrowserTab, css, wait }
import ../page_helpers/households { rens_week }
import ../page_helpers/readings { jobs_in, reading }
import ../page_helpers/steps { enter, give_minutes }
import ../page_helpers/visits { close_for, open_first_visit, open_on_sunday }
import ../rules/household { Lot }
import ../rules/kitchen { cell_on, family, hana, monday, recipe, serve, sunday, thursday, tuesday }

with test_tabs

fn open_week() -> BrowserTab {
  var home = family()
  hamburg =
    serve(edit home, recipe("Hamburg", makes: 6, minutes: 20, freezer: 14), [monday, thursday])
  home.put(cell_on(thursday, hana), hamburg)
  serve(edit home, recipe("Omelet", makes: 3, minutes: 9, fridge: 0), [thursday], :first_side)
  serve(edit home, recipe("Rice", makes: 2, minutes: 15, fridge: 0, freezer: 30), [tuesday], :rice)
  home.add_dish(recipe("Wieners", minutes: 12, fridge: 0))
  open_on_sunday(home)
}

test "the week is worked back to cooking, freezing and thawing" {
  tab = open_week()
  expect jobs_in(tab, "Sunday prep")
    == ["Hamburg / Make 6: chill 1, freeze 5 / 20 min", "Rice / Make 2: freeze 2 / 15 min"]
  expect jobs_in(tab, "Tuesday morning")
    == ["Defrost Rice / Take 1 from the freezer, made on Sun, Feb 28 / 2 min", "Pack 1 box / 4 min"]
  expect jobs_in(tab, "Wednesday evening")
    == ["Thaw Hamburg / Move 2 to the fridge, made on Sun, Feb 28"]
  expect jobs_in(tab, "Thursday morning")
    == ["Omelet / Make 3: pack 1, 2 left over / 9 min", "Pack 2 boxes / 8 min"]
  expect tab.texts(css(".spread .reading")) == ["35 of 75 min"]
  expect tab.texts(css(".day .reading"))
    == ["4 of 25 min", "6 of 25 min", "0 of 25 min", "17 of 25 min", "0 of 25 min"]
}

test "a morning with too much to do is marked, with what to swap" {
  tab = open_week()
  expect tab.count(css(".over")) == 0
  enter(tab, "Hana, Thursday, Side 1", "wie")
  expect tab.texts(css(".day .over .reading")) == ["29 of 25 min"]
  expect tab.texts(css(".advice"))
    == ["4 minutes too many. Try swapping Wieners for something that can be made ahead."]
}

test "a morning that only packs gets no advice but how many minutes it's over" {
  tab = open_first_visit()
  give_minutes(tab, "Thursday morning", "5")
  expect reading(tab, "Thursday morning") == "8 of 5 min"
  expect tab.texts(css("[aria-label='Thursday morning'] .advice")) == ["3 minutes too many."]
}

test "the kitchen says when a session or a whole week has gone" {
  tab = open_first_visit()
  wait(15h)
  expect tab.texts(css(".kitchen .gone")) == ["Monday morning has gone."]
  tab.click("Previous week")
  expect tab.is_visible("This week is over.")
}

test "as the days pass, what was cooked is remembered and isn't cooked again" {
  tab = open_week()
  wait(40h)
  tab.reload()
  expect tab.texts(css(".session:has(.badge) h3"))[0].starts_with("Tuesday evening")
  enter(tab, "Ren, Friday, Main", "ham")
  expect jobs_in(tab, "Sunday prep") == [] and jobs_in(tab, "Tuesday evening") == []
  expect jobs_in(tab, "Thursday evening")
    == ["Thaw Hamburg / Move 1 to the fridge, made on Sun, Feb 28"]
}

test "a morning's bar shows its share of the limit" {
  tab = open_week()
  expect (tab.attribute(css("[aria-label=Thursday] .used"), "style") else "").contains("width: 68%")
}

test "a page that's left open turns to the next week on Friday" {
  set_time_limit(120s)
  tab = open_week()
  enter(tab, "Ren, Friday, Main", "ham")
  wait(109h)
  expect tab.texts(css(".week-picker h2")) == ["Mar 1 – Mar 5"]
  wait(2h)
  expect tab.texts(css(".week-picker h2")) == ["Mar 8 – Mar 12"]
}

test "a thaw job says which batch to take, when an older one in the freezer has gone off" {
  var home = family()
  dish_id = serve(edit home, recipe("Hamburg", freezer: 14), [thursday])
  for days_old in [12, 2] {
    home.add_lot(Lot { dish_id, cooked_on: sunday - days_old, place: :freezer, portions: 2 })
  }

  expect jobs_in(open_on_sunday(home), "Wednesday evening")
    == ["Thaw Hamburg / Move 1 to the fridge, made on Fri, Feb 26"]
}

test "on a phone, one tap goes from the top of the week to the next session's card" {
  set_time_limit(120s)
  (closed_for, step, session): (Duration, Text, Text) = each(
    (1m, "Week", "Sunday prep"),
    (40h, "Week", "Tuesday evening"),
    (40h, "Previous week", "Tuesday evening"),
    (40h, "Next week", "Sunday prep"),
    (120h, "Week", "Sunday prep"),
  )

  tab = close_for(open_on_sunday(rens_week(salad: [thursday])), closed_for)
  tab.resize(360, 640)
  tab.click(step)
  card = css("[aria-label='{session}']")
  expect 0 <= tab.bounding_box("Go to {session}").y < 200
  tab.click("Go to {session}")
  expect 0 <= tab.bounding_box(card).y < 100 and tab.is_focused(card)
}
