import ./calendar { evening, morning }
import ./kitchen {
  cell_on, family, friday, monday, recipe, serve, sunday, thursday, tuesday, wednesday, week,
}
import ./rollover { caught_up }

fn moves(home: Household) -> List<Session> {
  moves_for(plan(home).last() else panic("no batch"), home.now)
}

test "a batch can move to wherever it reaches its earliest box from, until that session ends" {
  var home = family()
  serve(edit home, recipe("Salad", minutes: 15), [friday, thursday])
  expect moves(home) == [morning(tuesday), evening(tuesday), morning(wednesday), morning(thursday)]
  expect moves(caught_up(home, morning(wednesday))) == [morning(wednesday), morning(thursday)]
}

test "a batch that freezes reaches further, and one with no box can go anywhere in its week" {
  var home = family()
  serve(edit home, recipe("Rice", fridge: 0, freezer: 3), [friday])
  expect moves(home) == week.sessions()[3..].filter(it => it != evening(thursday))
  pin_batch(edit home, plan(home)[0], morning(friday), 1)
  home.clear(cell_on(friday))
  expect moves(home) == week.sessions()[..9]
}

test "a pinned batch whose box is next week's moves only within its own week" {
  var home = family()
  dish_id = serve(edit home, recipe("Stew", fridge: 4), [monday + 7])
  home.add_pin(Pin { dish_id, session: morning(friday), portions: 1 })
  expect moves(home) == [morning(thursday), evening(thursday)]
}

test "a move that isn't on offer changes nothing" {
  var home = family()
  serve(edit home, recipe("Salad"), [thursday])
  before = copy home
  pin_batch(edit home, plan(home)[0], each(evening(monday), evening(thursday)), 4)
  expect home == before
}

test "two pins for one dish in one session are changed and removed apart" {
  var home = family()
  serve(edit home, recipe("Stew", makes: 1), [monday, tuesday])
  for i in 0..2 { pin_batch(edit home, plan(home)[i], evening(sunday), 1) }
  pin_batch(edit home, plan(home)[1], evening(sunday), 5)
  expect home.pins.map(pin => Int(pin.portions)) == [1, 5]
  unpin_batch(edit home, plan(home)[0])
  expect home.pins.map(pin => Int(pin.portions)) == [5]
}

test "a batch that has been pinned or cooked since it was drawn is left alone" {
  var home = family()
  serve(edit home, recipe("Stew"), [monday])
  drawn = copy plan(home)[0]
  pin_batch(edit home, drawn, drawn.cooked, 2)
  pin_batch(edit home, drawn, drawn.cooked, 3)
  expect home.pins.map(pin => Int(pin.portions)) == [2]

  pinned = copy plan(home)[0]
  home = caught_up(home, morning(monday))
  before = copy home
  pin_batch(edit home, pinned, morning(monday), 2)
  unpin_batch(edit home, pinned)
  expect home == before
}
