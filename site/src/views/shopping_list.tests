import test_tabs { BrowserTab, css, wait }
import ../page_helpers/steps { enter }
import ../page_helpers/visits { open_on_sunday }
import ../rules/kitchen { family, monday, recipe, serve, tuesday }

with test_tabs

// There are two batches of glazed carrots, and one each of the others.
fn open_shopping() -> BrowserTab {
  var home = family()
  serve(edit home, recipe("Glazed carrots", fridge: 0, from: "Carrot"), [monday, tuesday])
  serve(edit home, recipe("Kinpira", from: "Carrot"), [monday, tuesday], :first_side)
  serve(edit home, recipe("Rabbits", from: "Apple"), [monday], :treat)
  tab = open_on_sunday(home)
  tab.click("Shopping")
  tab
}

test "the week's batches make one list" {
  tab = open_shopping()
  expect tab.texts(css(".line :is(.name, b, small)"))
    == ["Apple", "1", "Rabbits", "Carrot", "3", "Glazed carrots, Kinpira"]
  tab.click("Next week")
  expect tab.count(css(".line")) == 0 and tab.has_text(css(".empty"), "nothing to buy")
}

test "a tick outlasts a reload, and its line isn't copied" {
  tab = open_shopping()
  tab.click("Apple, 1")
  tab.reload()
  tab.click("Shopping")
  expect tab.is_checked("Apple, 1") and tab.is_visible("1 of 2 left to buy")
  tab.click("Copy list")
  expect tab.copied() == "Carrot: 3"
  tab.click("Apple, 1")
  expect tab.is_visible("2 of 2 left to buy")
}

test "a tick that an earlier build saved still counts" {
  tab = open_shopping()
  saved = `[{"week":{"number":2983},"item":{"name_key":"apple","unit":"piece"},"amount":1.00}]`
  tab.store(:local, "ticks", saved)
  tab.reload()
  tab.click("Shopping")
  expect tab.is_checked("Apple, 1") and tab.is_visible("1 of 2 left to buy")
}

test "a tick no longer counts once the plan needs more" {
  tab = open_shopping()
  tab.click("Carrot, 3")
  tab.click("Week")
  enter(tab, "Ren, Friday, Main", "glazed")
  tab.click("Shopping")
  expect not tab.is_checked("Carrot, 4") and tab.is_visible("Up by 1 since you ticked it")
}

test "a tick belongs to its own week" {
  tab = open_shopping()
  tab.click("Apple, 1")
  tab.click("Next week")
  tab.click("Week")
  enter(tab, "Ren, Monday, Treat", "rab")
  tab.click("Shopping")
  expect not tab.is_checked("Apple, 1")
}

test "what was ticked and has been cooked since doesn't count toward a new batch" {
  tab = open_shopping()
  tab.click("Carrot, 3")
  wait(15h)
  expect tab.is_checked("Carrot, 1")
  tab.click("Week")
  enter(tab, "Ren, Friday, Main", "glazed")
  tab.click("Shopping")
  expect not tab.is_checked("Carrot, 2") and tab.is_visible("Up by 1 since you ticked it")
  tab.click("Carrot, 2")
  expect tab.is_checked("Carrot, 2")
}

fn add_glazed_carrots(tab: BrowserTab, days: [Str]) {
  tab.click("Week")
  for day in days { enter(tab, "Ren, {day}, Main", "glazed") }

  tab.click("Shopping")
}

test "the copied list leaves out the part of a line that has been bought" {
  tab = open_shopping()
  tab.click("Carrot, 3")
  add_glazed_carrots(tab, ["Friday"])
  tab.click("Copy list")
  expect tab.copied() == "Apple: 1\nCarrot: 1"
}

test "what was bought and what's copied come to just what the week needs" {
  (is_bought, has_cooked) = (each(false, true), each(false, true))
  more_days = ["Thursday", "Friday"][..each(1, 2)]
  tab = open_shopping()
  tab.click("Apple, 1")
  if is_bought { tab.click("Carrot, 3") }
  if has_cooked { wait(15h) }
  add_glazed_carrots(tab, more_days)
  tab.click("Copy list")

  // By Monday's noon, two of the first three carrots have been cooked.
  in_hand = if is_bought { 3 } else if has_cooked { 2 } else { 0 }
  expect tab.copied() == "Carrot: {3 + more_days.size - in_hand}"
}

test "cooking more than was ticked doesn't add to what's left to buy" {
  tab = open_shopping()
  tab.click("Carrot, 3")
  add_glazed_carrots(tab, ["Wednesday", "Friday"])
  wait(63h)
  tab.click("Copy list")
  expect tab.copied() == "Carrot: 1"
}

test "deleting a dish that has been cooked doesn't bring back its ingredients" {
  tab = open_shopping()
  tab.click("Carrot, 3")
  wait(15h)
  for step in ["Dishes", "Edit Kinpira", "Delete", "Delete dish"] { tab.click(step) }
  add_glazed_carrots(tab, ["Friday"])
  expect not tab.is_checked("Carrot, 2") and tab.is_visible("Up by 1 since you ticked it")
}
