import ./household { Lot }
import ./kitchen { family, friday, monday, recipe, serve, sunday, tuesday, week }
import ./planner { plan }

test "spare portions are stored if they freeze, and wasted if they don't" {
  var home = family()
  serve(edit home, recipe("Hamburg", makes: 6, freezer: 14), [monday, monday + 7])
  serve(edit home, recipe("Salad", makes: 4), [monday, tuesday], :first_side)
  batches = plan(home)
  expect tally_for(batches, home.now, week) == Tally { packed: 3, stored: 5, wasted: 2 }
  expect tally_for(batches, home.now, week.plus(1)) == Tally { packed: 1, wasted: 4 }
  expect tally_for(batches, home.now, week.plus(2)) == Tally {}
}

test "a portion is stored only if it reaches the next Monday" {
  var home = family()
  dish_id = home.add_dish(recipe("Pickles", fridge: 8))
  home.add_lot(Lot { dish_id, cooked_on: sunday, place: :fridge, portions: 1 })
  home.add_lot(Lot { dish_id, cooked_on: sunday - 1, place: :fridge, portions: 2 })
  home.add_lot(Lot { dish_id, cooked_on: sunday - 60, place: :fridge, portions: 4 })
  expect tally_for(plan(home), home.now, week) == Tally { stored: 1, wasted: 6 }
}

test "next week's cooking isn't counted in this one" {
  var home = family()
  serve(edit home, recipe("Salad"), [friday + 3])
  expect tally_for(plan(home), home.now, week) == Tally {}
  expect tally_for(plan(home), home.now, week.plus(1)) == Tally { packed: 1, wasted: 3 }
}
