import ./calendar { Session, evening }
import ./household { Pin }
import ./keeping { Place }
import ./kitchen { family, friday, monday, recipe, serve, sunday, thursday, tuesday, wednesday }
import ./workload { minutes_needed }

fn cooking(home: Household) -> List<(Text, Session)> {
  plan(home).filter(batch => batch.is_to_cook()).map(batch => (batch.dish.name, batch.cooked))
}

fn places(batch: Batch) -> List<Place> { batch.servings.map(serving => serving.place) }

test "a dish that doesn't keep is cooked on each morning that it's packed" {
  var home = family()
  serve(edit home, recipe("Omelet", fridge: 0), [monday, tuesday])
  expect cooking(home) == [("Omelet", morning(monday)), ("Omelet", morning(tuesday))]
}

test "a dish that freezes is cooked on Sunday, and frozen only for the days that need it" {
  var home = family()
  serve(edit home, recipe("Hamburg", fridge: 2, freezer: 14), [tuesday, wednesday, friday])
  expect cooking(home) == [("Hamburg", evening(sunday))]
  expect places(plan(home)[0]) == [:fridge, :freezer, :freezer]
}

test "a dish that doesn't freeze is cooked late enough for one batch to do" {
  var home = family()
  serve(edit home, recipe("Salad", fridge: 3), [wednesday, friday])
  expect cooking(home) == [("Salad", evening(tuesday))]
}

test "a second batch is cooked when the first runs out" {
  var home = family()
  serve(edit home, recipe("Salad", makes: 2, fridge: 2), [monday, tuesday, wednesday])
  expect cooking(home) == [("Salad", evening(sunday)), ("Salad", evening(tuesday))]
}

test "what doesn't fit into Sunday moves to an evening with room" {
  var home = family()
  home.limits.sunday = 30
  serve(edit home, recipe("Hamburg", minutes: 30, freezer: 14), [thursday])
  serve(edit home, recipe("Kinpira", minutes: 15, freezer: 14), [thursday], :first_side)
  expect cooking(home) == [("Hamburg", evening(sunday)), ("Kinpira", evening(wednesday))]
}

test "Sunday's time goes first to the dishes that Monday needs" {
  var home = family()
  home.limits.sunday = 20
  serve(edit home, recipe("Yakisoba", minutes: 15, freezer: 7), [thursday], :rice)
  serve(edit home, recipe("Karaage", minutes: 20, freezer: 14), [monday])
  expect cooking(home) == [("Karaage", evening(sunday)), ("Yakisoba", evening(wednesday))]
}

test "a dish that doesn't freeze is made as late as it can be, though Sunday would do" {
  var home = family()
  serve(edit home, recipe("Mikan", fridge: 4), [thursday])
  expect cooking(home) == [("Mikan", evening(wednesday))]
}

test "a quick dish is made in the morning if that saves a batch, but a long one isn't" {
  var quick = family(), long = family()
  serve(edit quick, recipe("Salad", minutes: 12), [monday, wednesday])
  serve(edit long, recipe("Salad", minutes: 13), [monday, wednesday])
  expect cooking(quick) == [("Salad", morning(monday))]
  expect cooking(long) == [("Salad", evening(sunday)), ("Salad", evening(tuesday))]
}

test "nothing is cooked in a session that has gone" {
  var home = family(morning(wednesday))
  serve(edit home, recipe("Hamburg", freezer: 14), [wednesday])
  serve(edit home, recipe("Kinpira", freezer: 14), [friday], :first_side)
  expect cooking(home) == [("Hamburg", morning(wednesday)), ("Kinpira", evening(thursday))]
}

test "stock is used before anything is cooked, oldest first, and only while it keeps" {
  var home = family()
  dish_id = serve(edit home, recipe("Hamburg", fridge: 1, freezer: 14), [monday, tuesday, friday])
  home.add_lot(Lot { dish_id, cooked_on: sunday - 11, place: :freezer, portions: 3 })
  home.add_lot(Lot { dish_id, cooked_on: sunday - 13, place: :freezer, portions: 1 })
  days = plan(home).map(batch => batch.servings.map(serving => serving.cell.box.day))
  expect days == [[tuesday], [monday], [friday]]
}

test "frozen stock isn't packed once its dish is marked unsuitable for freezing" {
  var home = family()
  dish_id = serve(edit home, recipe("Potato salad"), [monday])
  home.add_lot(Lot { dish_id, cooked_on: sunday, place: :freezer, portions: 2 })
  expect cooking(home) == [("Potato salad", evening(sunday))]
}

test "a morning takes its cooking, its defrosting and its packing" {
  var home = family()
  serve(edit home, recipe("Omelet", minutes: 7, fridge: 0), [tuesday])
  serve(edit home, recipe("Rice", minutes: 30, fridge: 0, freezer: 30), [tuesday], :rice)
  serve(edit home, recipe("Kinpira", minutes: 15, fridge: 1, freezer: 9), [tuesday], :first_side)
  batches = plan(home)
  expect minutes_needed(home, batches, morning(tuesday)) == 7 + 2 + 4
  expect minutes_needed(home, batches, evening(sunday)) == 30 + 15
  expect minutes_needed(home, batches, morning(monday)) == 0
}

test "a session with 0 minutes is passed over, even if that takes a second batch" {
  var home = family()
  serve(edit home, recipe("Salad", minutes: 15), [thursday, friday])
  expect cooking(home) == [("Salad", evening(wednesday))]
  home.set_minutes(evening(wednesday), 0)
  expect cooking(home) == [("Salad", evening(tuesday)), ("Salad", evening(thursday))]
}

test "a session with 0 minutes is used only if each that could fill the box has 0" {
  sessions = [evening(sunday), evening(monday), morning(tuesday)]
  closed = sessions.filter(_ => each(false, true))
  var home = family()
  serve(edit home, recipe("Stew", minutes: each(0, 5, 60), freezer: each(none, 14)), [tuesday])
  for session in closed { home.set_minutes(session, 0) }
  expect closed.has(cooking(home)[0].1) == (closed.size == 3)
}

test "whether a job is long for a morning goes by that morning's own minutes" {
  var home = family()
  serve(edit home, recipe("Salad", minutes: 15), [monday, wednesday])
  home.set_minutes(morning(monday), 30)
  expect cooking(home) == [("Salad", morning(monday))]
  home.set_minutes(morning(monday), 29)
  expect cooking(home) == [("Salad", evening(sunday)), ("Salad", evening(tuesday))]
}

test "a pinned batch fills what it can, and the page adds a whole one only for the rest" {
  var home = family()
  dish_id = serve(edit home, recipe("Salad"), [monday, thursday, friday])
  home.add_pin(Pin { dish_id, session: evening(tuesday), portions: 9 })
  expect plan(home).map(it => (it.cooked, Int(it.size), it.servings.size))
    == [(evening(tuesday), 9, 1), (evening(sunday), 4, 1), (evening(thursday), 4, 1)]
}

test "what goes off first is used first, whether it's in stock or pinned" {
  var home = family()
  dish_id = serve(edit home, recipe("Stew", fridge: 3, freezer: 2), [tuesday])
  home.add_pin(Pin { dish_id, session: evening(monday), portions: 1 })
  home.add_pin(Pin { dish_id, session: evening(sunday), portions: 1 })
  expect plan(home).map(batch => batch.servings.size) == [0, 1]
  home.add_lot(Lot { dish_id, cooked_on: sunday - 1, place: :fridge, portions: 1 })
  expect plan(home).map(batch => batch.servings.size) == [1, 0, 0]
}

test "a pinned batch takes its time once for each usual batch or part of one" {
  (portions, minutes) = each((1, 10), (4, 10), (5, 20), (8, 20), (9, 30), (99, 250))
  var home = family()
  dish_id = home.add_dish(recipe("Stew"))
  home.add_pin(Pin { dish_id, session: evening(monday), portions })
  expect minutes_needed(home, plan(home), evening(monday)) == minutes
}

test "the page fits its own batches round a pinned one" {
  var home = family()
  serve(edit home, recipe("Salad", minutes: 15), [thursday])
  dish_id = home.add_dish(recipe("Stew"))
  home.add_pin(Pin { dish_id, session: evening(wednesday), portions: 4 })
  expect cooking(home) == [("Stew", evening(wednesday)), ("Salad", evening(tuesday))]
}
