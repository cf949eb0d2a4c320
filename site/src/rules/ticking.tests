import ./agenda { agenda_for }
import ./calendar { evening, morning }
import ./household { Limits }
import ./journey { journeys_in }
import ./kitchen {
  cell_on, family, friday, hana, monday, recipe, serve, sunday, thursday, tuesday, wednesday, week,
}
import ./made { Shares }
import ./pinning { pin_batch }
import ./rollover { caught_up }
import ./shopping { Item, amount_used, shopping_list }

test "a job can be ticked in its own session, and Sunday prep's all that Sunday" {
  sessions = [sunday - 1, sunday, monday].flat_map(day => [morning(day), evening(day)])
  expect sessions.filter(now => can_tick(evening(sunday), now))
    == [morning(sunday), evening(sunday)]
  for session in [morning(monday), evening(monday)] {
    expect sessions.filter(now => can_tick(session, now)) == [session]
  }
}

test "a ticked batch is stock at once, and isn't counted again when its session ends" {
  var home = family(each(morning(sunday), evening(sunday)))
  dish_id = serve(edit home, recipe("Stew", freezer: 14), [tuesday, thursday])
  if each(false, true) { pin_batch(edit home, plan(home)[0], evening(sunday), 4) }
  drawn = copy plan(home)[0]
  for _ in 0..2 { tick_job(edit home, drawn, 0) }

  chilled = Lot { dish_id, cooked_on: sunday, place: :fridge, portions: 1 }
  for now in [home.now, evening(sunday), morning(monday)] {
    later = caught_up(home, now)
    expect later.stock == [chilled, Lot { ..chilled, place: :freezer, portions: 3 }]
    expect later.made.size == Int(now.day == sunday) and later.pins == []
    expect shopping_list(plan(later), week) == []
    expect amount_used(later, week, Item { name_key: "carrot", unit: :piece }) == 1
  }
}

test "a job isn't ticked before its time, or once its session has counted it" {
  var home = family(evening(sunday - 1))
  serve(edit home, recipe("Stew"), [monday])
  drawn = copy plan(home)[0]
  home = caught_up(home, each(home.now, morning(monday)))
  before = copy home
  tick_job(edit home, drawn, 0)
  expect home == before
}

test "ticking one of two like jobs leaves the other to do" {
  var home = family()
  serve(edit home, recipe("Stew", makes: 1, freezer: 14), [monday, tuesday])
  if each(false, true) {
    for i in 0..2 { pin_batch(edit home, plan(home)[i], home.now, 1) }
  }

  drawn = copy plan(home)[0]
  for _ in 0..2 { tick_job(edit home, drawn, 0) }
  agenda = agenda_for(home, plan(home), home.now)
  expect agenda.jobs.size == 1 and agenda.made.size == 1 and agenda.minutes == 20
}

test "the page fits its own batches round the minutes of a ticked job" {
  var home = family()
  serve(edit home, recipe("Stew", minutes: 70), [monday])
  tick_job(edit home, plan(home)[0], 0)
  serve(edit home, recipe("Beans", freezer: 14), [tuesday], :first_side)
  expect plan(home)[1].cooked == evening(monday)
}

test "leftovers dated today aren't called fresh, as a ticked job's portions are" {
  var home = family(morning(monday))
  serve(edit home, recipe("Omelet", fridge: 0), [monday], :first_side)
  tick_job(edit home, plan(home)[0], 0)
  dish_id = serve(edit home, recipe("Stew"), [monday])
  home.add_lot(Lot { dish_id, cooked_on: monday, place: :fridge, portions: 1 })
  journeys = journeys_in(plan(home), home.made)
  expect journeys[cell_on(monday, compartment: :first_side)].route == :fresh
  expect journeys[cell_on(monday)].route == :chilled
}

test "removing a dish takes just its own ticked jobs, and starting afresh takes them all" {
  var home = family()
  stew = serve(edit home, recipe("Stew"), [monday])
  rice = serve(edit home, recipe("Rice"), [monday], :rice)
  for i in 0..2 { tick_job(edit home, plan(home)[i], i) }
  home.remove_dish(stew)
  expect home.made.map(job => job.dish_id) == [rice] and home.afresh(home.now).made == []
}

// What's still to do in the current session.
fn work_left(home: Household) -> List<Work> {
  agenda_for(home, plan(home), home.now).jobs.map(job => job.work)
}

fn tick_first_job(edit home: Household) {
  tick_job(edit home, agenda_for(home, plan(home), home.now).jobs[0].batch, 0)
}

// Sunday thaws the one old portion for Monday, and makes two to chill for Wednesday. There's no
// time left then for Friday's batch.
fn with_thaw_and_stew(now: Session = evening(sunday)) -> Household {
  var home = family(now)
  home.limits.sunday = 10
  stew = recipe("Stew", makes: 2, fridge: 3, freezer: 14)
  dish_id = serve(edit home, stew, [monday, wednesday, friday])
  home.put(cell_on(wednesday, hana), dish_id)
  home.add_lot(Lot { dish_id, cooked_on: sunday - 7, place: :freezer, portions: 1 })
  home
}

test "a thaw outlasts a tick on Sunday morning, and goes if its box or its portion does" {
  var home = with_thaw_and_stew(morning(sunday))
  tick_job(edit home, plan(home)[1], 0)
  home = caught_up(home, evening(sunday))
  expect work_left(home) == [:thaw(1)] and home.made.size == 1

  if each(false, true) {
    home.clear(cell_on(monday))
  } else {
    home.take_from(copy home.stock[0], 1)
  }

  expect not work_left(home).has(:thaw(1))
}

test "a box that a later batch was to fill takes no spare portion that would change the card" {
  var home = family()
  home.limits = Limits { sunday: 5, evening: 0 }
  home.set_minutes(morning(thursday), 0)
  dish_id = serve(edit home, recipe("Stew", makes: 2, freezer: 14), [monday, thursday])
  home.put(cell_on(monday, hana), dish_id)
  freeze_both = Work.cook(Shares { packed: 0, chilled: 0, frozen: 2, left_over: 0 })
  expect work_left(home) == [freeze_both] and plan(home)[0].cooked == morning(monday)

  is_stew_ticked = each(false, true)
  if not is_stew_ticked {
    beans = home.add_dish(recipe("Beans", minutes: 15))
    home.set_minutes(evening(sunday), 20)
    home.add_pin(Pin { dish_id: beans, session: home.now, portions: 1 })
  }

  tick_first_job(edit home)
  expect work_left(home) == if is_stew_ticked { [] } else { [freeze_both] }
}

test "a box that's put off gets no job on the card, unless no later session has any minutes" {
  var home = with_thaw_and_stew()
  tick_first_job(edit home)
  home.limits.sunday = 75
  expect work_left(home) == [:thaw(1)]
  home.limits = Limits { morning: 0, evening: 0 }
  expect work_left(home).count(work => work is :cook(_)) == 1
}

test "a box that one tick put off keeps its portion from a job that's added and ticked after it" {
  var home = with_thaw_and_stew()
  tick_first_job(edit home)
  home.limits.sunday = 20
  home.put(cell_on(tuesday), copy home.dishes.keys()[0])
  expect work_left(home).size == 2
  tick_first_job(edit home)
  expect work_left(home) == [:thaw(1)] and not plan(home).any(batch => batch.is_to_cook())
}

test "a tick that upsets nothing leaves its portions free to follow the menu" {
  var home = family()
  dish_id = serve(edit home, recipe("Stew", freezer: 14), [tuesday])
  tick_first_job(edit home)
  home.put(cell_on(monday), dish_id)
  expect journeys_in(plan(home), home.made)[cell_on(monday)].route == :chilled
  expect work_left(home) == []
}
