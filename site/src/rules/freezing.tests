import ./calendar { evening, morning }
import ./keeping { Place }
import ./kitchen { cell_on, family, monday, recipe, serve, sunday, thursday, tuesday }
import ./rollover { caught_up }

const stew = recipe("Stew", freezer: 14)

// Its first dish is the one that's in the fridge.
fn with_leftovers(take home: Household, cooked_on: Day, portions: Int) -> Household {
  home.add_lot(Lot { dish_id: home.dishes.keys()[0], cooked_on, place: :fridge, portions })
  home
}

fn press(edit home: Household, position: Size) { freeze_spare(edit home, plan(home)[position]) }

test "the spare portions are frozen with their date, and those with a box in any week stay" {
  var home = family()
  serve(edit home, recipe("Beans", fridge: 10, freezer: 30), [monday, monday + 7])
  home = with_leftovers(home, sunday - 1, 5)
  lot = copy home.stock[0]
  for _ in 0..2 { press(edit home, 0) }
  expect home.stock == [Lot { ..lot, portions: 2 }, Lot { ..lot, place: :freezer, portions: 3 }]
}

test "of two lots that are alike, just the chosen one is frozen" {
  var home = family()
  serve(edit home, stew, [])
  for _ in 0..2 { home = with_leftovers(home, sunday, 99) }
  chosen = each(0, 1)
  press(edit home, chosen)
  expect home.stock[chosen].place == :freezer and home.stock[1 - chosen].place == :fridge
  press(edit home, 1 - chosen)
  expect home.stock.map(lot => (lot.place, lot.portions)) == [(:freezer, 99), (:freezer, 99)]
}

test "a portion can be frozen until the end of its last day in the fridge, and no later" {
  fridge = each(0, 2)
  var home = family(morning(sunday))
  serve(edit home, recipe("Stew", fridge: fridge, freezer: 14), [])
  home = with_leftovers(home, sunday, 1)
  drawn = copy plan(home)[0]

  is_late = each(false, true)
  home = caught_up(home, if is_late { morning(monday + fridge) } else { evening(sunday + fridge) })
  freeze_spare(edit home, drawn)
  expect home.stock[0].place == if is_late { :fridge } else { :freezer }
}

test "nothing is frozen that's unsuitable, frozen, thawed or still to be cooked" {
  var home = family()
  serve(edit home, recipe("Salad"), [])
  home = with_leftovers(home, sunday, 2)
  dish_id = serve(edit home, stew, [])
  home.add_lot(Lot { dish_id, cooked_on: sunday, place: :freezer, portions: 2 })
  home.add_lot(Lot { dish_id, cooked_on: sunday, place: :thawed(sunday), portions: 2 })
  serve(edit home, recipe("Curry", fridge: 5, freezer: 3), [thursday])

  before = copy home
  for position in 0..4 {
    expect plan(home)[position].spare() > 0
    press(edit home, position)
  }

  expect home == before
}

test "a row that has changed since it was drawn is left alone" {
  var home = family()
  dish_id = serve(edit home, stew, [])
  home = with_leftovers(home, sunday, 2)
  drawn = copy plan(home)[0]
  if each(false, true) { home.put(cell_on(tuesday), dish_id) } else { home.remove_dish(dish_id) }
  before = copy home
  freeze_spare(edit home, drawn)
  expect home == before
}

test "a portion is frozen only if it keeps as long there, counting from the day of cooking" {
  (freezer, place, days_left): (Int, Place, Int) =
    each((3, :fridge, 5), (9, :fridge, 5), (10, :freezer, 5), (11, :freezer, 6))
  var home = family()
  serve(edit home, recipe("Pickles", fridge: 10, freezer: freezer), [])
  home = with_leftovers(home, sunday - 5, 2)
  press(edit home, 0)
  expect home.stock[0].place == place and plan(home)[0].use_by() == sunday + days_left
}
