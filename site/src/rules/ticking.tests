import ./agenda { agenda_for }
import ./calendar { evening, morning }
import ./journey { journeys_in }
import ./kitchen { cell_on, family, monday, recipe, serve, sunday, thursday, tuesday, week }
import ./pinning { pin_batch }
import ./rollover { caught_up }
import ./shopping { Item, amount_used, shopping_list }

test "a job can be ticked in its own session, and Sunday prep's all that Sunday" {
  sessions = [sunday - 1, sunday, monday].flat_map(day => [morning(day), evening(day)])
  expect sessions.filter(now => can_tick(evening(sunday), now))
    == [morning(sunday), evening(sunday)]
  for session in [morning(monday), evening(monday)] {
    expect sessions.filter(now => can_tick(session, now)) == [session]
  }
}

test "a ticked batch is stock at once, and isn't counted again when its session ends" {
  var home = family(each(morning(sunday), evening(sunday)))
  dish_id = serve(edit home, recipe("Stew", freezer: 14), [tuesday, thursday])
  if each(false, true) { pin_batch(edit home, plan(home)[0], evening(sunday), 4) }
  drawn = copy plan(home)[0]
  for _ in 0..2 { tick(edit home, drawn, 0) }

  chilled = Lot { dish_id, cooked_on: sunday, place: :fridge, portions: 1 }
  for now in [home.now, evening(sunday), morning(monday)] {
    later = caught_up(home, now)
    expect later.stock == [chilled, Lot { ..chilled, place: :freezer, portions: 3 }]
    expect later.made.size == Int(now.day == sunday) and later.pins == []
    expect shopping_list(plan(later), week) == []
    expect amount_used(later, week, Item { name_key: "carrot", unit: :piece }) == 1
  }
}

test "a job isn't ticked before its time, or once its session has counted it" {
  var home = family(evening(sunday - 1))
  serve(edit home, recipe("Stew"), [monday])
  drawn = copy plan(home)[0]
  home = caught_up(home, each(home.now, morning(monday)))
  before = copy home
  tick(edit home, drawn, 0)
  expect home == before
}

test "ticking one of two like jobs leaves the other to do" {
  var home = family()
  serve(edit home, recipe("Stew", makes: 1, freezer: 14), [monday, tuesday])
  if each(false, true) {
    for i in 0..2 { pin_batch(edit home, plan(home)[i], home.now, 1) }
  }

  drawn = copy plan(home)[0]
  for _ in 0..2 { tick(edit home, drawn, 0) }
  agenda = agenda_for(home, plan(home), home.now)
  expect agenda.jobs.size == 1 and agenda.made.size == 1 and agenda.minutes == 20
}

test "the page fits its own batches round the minutes of a ticked job" {
  var home = family()
  serve(edit home, recipe("Stew", minutes: 70), [monday])
  tick(edit home, plan(home)[0], 0)
  serve(edit home, recipe("Beans", freezer: 14), [tuesday], :first_side)
  expect plan(home)[1].cooked == evening(monday)
}

test "leftovers dated today aren't called fresh, as a ticked job's portions are" {
  var home = family(morning(monday))
  serve(edit home, recipe("Omelet", fridge: 0), [monday], :first_side)
  tick(edit home, plan(home)[0], 0)
  dish_id = serve(edit home, recipe("Stew"), [monday])
  home.add_lot(Lot { dish_id, cooked_on: monday, place: :fridge, portions: 1 })
  journeys = journeys_in(plan(home), home.made)
  expect journeys[cell_on(monday, compartment: :first_side)].route == :fresh
  expect journeys[cell_on(monday)].route == :chilled
}

test "removing a dish takes just its own ticked jobs, and starting afresh takes them all" {
  var home = family()
  stew = serve(edit home, recipe("Stew"), [monday])
  rice = serve(edit home, recipe("Rice"), [monday], :rice)
  for i in 0..2 { tick(edit home, plan(home)[i], i) }
  home.remove_dish(stew)
  expect home.made.map(job => job.dish_id) == [rice] and home.afresh(home.now).made == []
}
