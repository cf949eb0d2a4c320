import ./calendar { evening }
import ./household { Pin }
import ./keeping { Place }
import ./kitchen {
  cell_on, family, friday, monday, recipe, serve, sunday, thursday, tuesday, wednesday,
}

fn stock_at(home: Household, now: Session) -> List<(Place, Int)> {
  caught_up(home, now).stock.map(lot => (lot.place, Int(lot.portions)))
}

test "a batch goes into the fridge and the freezer, and comes out day by day" {
  var home = family()
  serve(edit home, recipe("Hamburg", makes: 5, fridge: 2, freezer: 14), [tuesday, thursday])
  expect stock_at(home, evening(sunday)) == []
  expect stock_at(home, morning(monday)) == [(:freezer, 4), (:fridge, 1)]
  expect stock_at(home, evening(tuesday)) == [(:freezer, 4)]
  expect stock_at(home, morning(thursday)) == [(:freezer, 3), (:thawed(wednesday), 1)]
  expect stock_at(home, evening(friday + 700)) == [(:freezer, 3)]
}

test "clearing a cell doesn't undo the cooking for it" {
  var home = family()
  serve(edit home, recipe("Salad", makes: 3, fridge: 3), [wednesday])
  home = caught_up(home, morning(wednesday))
  home.clear(cell_on(wednesday))
  expect plan(home).map(batch => (batch.cooked.day, batch.spare())) == [(tuesday, 3)]
}

test "a thawed portion that isn't packed isn't kept for later in the week" {
  var home = family()
  hamburg = serve(edit home, recipe("Hamburg", makes: 1, fridge: 1, freezer: 14), [wednesday])
  home = caught_up(home, morning(wednesday))
  home.clear(cell_on(wednesday))
  home.put(cell_on(friday), hamburg)
  expect plan(home).map(batch => (batch.is_to_cook(), batch.spare())) == [(false, 1), (true, 0)]
}

test "a thawed portion isn't packed the next day once its dish has no days in the fridge" {
  var home = family()
  hamburg = serve(edit home, recipe("Hamburg", makes: 1, fridge: 1, freezer: 14), [wednesday])
  home = caught_up(home, morning(wednesday))
  expect home.stock.map(lot => lot.place) == [:thawed(tuesday)]

  home.replace_dish(hamburg, recipe("Hamburg", makes: 1, fridge: 0, freezer: 14))
  expect plan(home).map(batch => (batch.is_to_cook(), batch.spare())) == [(false, 1), (true, 0)]
  expect home.is_expired(home.stock[0])
}

test "leftovers in the fridge stay there, though their dish would last longer frozen" {
  var home = family()
  dish_id = home.add_dish(recipe("Hamburg", fridge: 2, freezer: 14))
  leftovers = Lot { dish_id, cooked_on: sunday, place: :fridge, portions: 3 }
  home.add_lot(leftovers)
  serve(edit home, recipe("Omelet", makes: 1, fridge: 0), [friday])
  expect caught_up(home, evening(thursday)).stock == [leftovers]
}

test "a thawed portion that isn't packed is never frozen again" {
  var home = family()
  serve(edit home, recipe("Hamburg", makes: 1, fridge: 1, freezer: 14), [wednesday])
  serve(edit home, recipe("Omelet", makes: 1, fridge: 0), [friday])
  home = caught_up(home, morning(wednesday))
  home.clear(cell_on(wednesday))
  expect stock_at(home, evening(thursday)) == [(:thawed(tuesday), 1)]
}

test "a clock that goes back changes nothing" {
  var home = family(evening(tuesday))
  serve(edit home, recipe("Salad"), [thursday])
  expect caught_up(home, morning(monday)) == home
}

test "each pinned batch is cooked once, though no box is planned and the page stays closed" {
  var home = family()
  dish_id = home.add_dish(recipe("Salad"))
  pin = Pin { dish_id, session: morning(tuesday + 70), portions: 3 }
  for _ in 0..2 { home.add_pin(pin) }
  expect caught_up(home, pin.session).stock == [] and caught_up(home, pin.session).pins.size == 2

  later = caught_up(home, evening(tuesday + each(70, 71, 7000)))
  lot = Lot { dish_id, cooked_on: tuesday + 70, place: :fridge, portions: 3 }
  expect later.stock == [lot, lot] and later.pins == []
}
