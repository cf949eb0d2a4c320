fn day_of(date: Str) -> Day {
  (time.Date.parse(date) else panic("not a date")).day_number()
}

test "a week runs from Monday to Sunday" {
  week = week_of(day_of("2027-03-03"))
  expect week.monday() == day_of("2027-03-01")
  expect week_of(day_of("2027-03-07")) == week
  expect week_of(day_of("2027-03-08")) == week.plus(1)
  expect week.school_days().last() == day_of("2027-03-05")
}

test "work turns to the next week at noon on Friday" {
  friday = day_of("2027-03-05")
  expect morning(friday).week() == week_of(friday)
  for session in [evening(friday), morning(friday + 1), morning(friday + 2), evening(friday + 2)] {
    expect session.week() == week_of(friday).plus(1)
  }
}

test "a week's sessions follow each other from Sunday's prep" (number: u16) {
  week = Week { number }
  sessions = week.sessions()
  expect sessions.size == 10 and sessions[0] == week.prep_session()
  expect sessions.all(session => session.week() == week)
  for i in 1..10 { expect sessions[i] == sessions[i - 1].next() }
}

test "the sessions that are for school are just those of a week" {
  session = Session { day: each(20_870..20_890), is_evening: each(false, true) }
  expect session.is_for_school() == session.week().sessions().has(session)
}
