import ./calendar { evening }
import ./kitchen { cell_on, family, friday, hana, monday, recipe, ren, serve, sunday, tuesday }

test "a child isn't given a dish with an ingredient that's excluded for them" {
  var home = family()
  omelet = home.add_dish(recipe("Tamagoyaki", from: "eggs"))
  expect home.put(cell_on(monday, ren), omelet)
  expect not home.put(cell_on(monday, hana), omelet)
}

test "a box that has been packed can't be changed, and there are none at the weekend" {
  var home = family(evening(monday))
  stew = home.add_dish(recipe("Stew"))
  expect not home.put(cell_on(monday), stew) and not home.put(cell_on(friday + 1), stew)
  expect home.put(cell_on(tuesday), stew)
}

test "a day off empties the box, and keeps it empty" {
  var home = family()
  stew = serve(edit home, recipe("Stew"), [monday, tuesday])
  home.set_day_off(cell_on(monday).box, true)
  expect home.menu.keys() == [cell_on(tuesday)] and not home.put(cell_on(monday), stew)
  home.set_day_off(cell_on(monday).box, false)
  expect home.put(cell_on(monday), stew)
}

test "filling a box from another keeps what's in it, and leaves out what's excluded" {
  var home = family()
  serve(edit home, recipe("Stew"), [monday])
  serve(edit home, recipe("Tamagoyaki", from: "eggs"), [monday], :first_side)
  serve(edit home, recipe("Rice"), [monday], :rice)
  home.put(cell_on(monday, hana), home.add_dish(recipe("Salmon")))

  box = cell_on(monday, hana).box
  home.fill_from(box, cell_on(monday, ren).box)
  expect box.cells().map(cell => home.dish_in(cell)?.name else "") == ["Rice", "Salmon", "", "", ""]
}

test "removing a dish or a child takes their cells too" {
  var home = family()
  stew = serve(edit home, recipe("Stew"), [monday])
  rice = serve(edit home, recipe("Rice"), [monday], :rice)
  home.put(cell_on(monday, hana), rice)
  home.add_lot(Lot { dish_id: stew, cooked_on: sunday, place: :fridge, portions: 2 })
  home.remove_dish(stew)
  expect home.menu.values() == [rice, rice] and home.stock.is_empty()
  home.remove_child(ren)
  expect home.menu.keys() == [cell_on(monday, hana)]
}

test "eating from a lot leaves the others of its dish alone" {
  var home = family()
  chilled = Lot {
    dish_id: home.add_dish(recipe("Stew", freezer: 14)),
    cooked_on: sunday,
    place: :fridge,
    portions: 3,
  }

  frozen = Lot { ..chilled, place: :freezer }
  for lot in [chilled, frozen] { home.add_lot(lot) }
  home.take_from(frozen, 2)
  expect home.stock == [chilled, Lot { ..frozen, portions: 1 }]

  // Another tab may still show the lot as it was.
  home.take_from(frozen, 3)
  expect home.stock.size == 2
}

test "at the weekend, only what won't last until Monday is thrown out" {
  var home = family(evening(friday))
  dish_id = home.add_dish(recipe("Stew", fridge: 3))
  for day in [friday - 1, friday] {
    home.add_lot(Lot { dish_id, cooked_on: day, place: :fridge, portions: 1 })
  }

  home.discard_expired()
  expect home.stock.map(lot => lot.cooked_on) == [friday]
}

test "a child's name is taken whatever its case or width" {
  var home = family()
  home.change_child(ren, child => child.name = "child １")
  expect home.name_for_new_child() == "Child 2"
}

test "a session that has ended can't be given minutes, and starting afresh forgets the others" {
  var home = family(evening(monday))
  for session in [morning(monday), evening(monday)] { home.set_minutes(session, 5) }
  expect home.own_minutes.keys() == [evening(monday)]
  expect home.afresh(home.now).own_minutes.is_empty()
}

test "removing a dish takes just its own pins, and starting afresh takes them all" {
  var home = family()
  dish_ids = ["Stew", "Rice"].map(name => home.add_dish(recipe(name)))
  for dish_id in dish_ids {
    home.add_pin(Pin { dish_id, session: home.now, portions: 2 })
  }

  home.remove_dish(dish_ids[0])
  expect home.pins.map(pin => pin.dish_id) == [dish_ids[1]] and home.afresh(home.now).pins == []
}
