import ./calendar { evening }
import ./kitchen { family, monday, recipe, serve, sunday, thursday, tuesday, wednesday }
import ./planner { plan }
import ./rollover { caught_up }

fn work_at(home: Household, session: Session) -> List<Work> {
  agenda_for(home, plan(home), session).jobs.map(job => job.work)
}

test "a batch is shared out when it's cooked, and thawed the evening before it's packed" {
  var home = family()
  serve(edit home, recipe("Hamburg", makes: 6, freezer: 14), [monday, tuesday, thursday])
  shares = Shares { packed: 0, chilled: 2, frozen: 4, left_over: 0 }
  expect work_at(home, evening(sunday)) == [:cook(shares)]
  expect work_at(home, evening(monday)) == [] and work_at(home, morning(thursday)) == []
  expect work_at(home, evening(wednesday)) == [:thaw(1)]
}

test "a dish that can't wait in the fridge is defrosted in the morning" {
  var home = family()
  serve(edit home, recipe("Rice", fridge: 0, freezer: 30), [tuesday])
  expect work_at(home, evening(monday)) == [] and work_at(home, morning(tuesday)) == [:defrost(1)]
}

test "what was thawed last night is packed, though the rest of its batch goes off that day too" {
  var home = family()
  serve(edit home, recipe("Hamburg", makes: 2, fridge: 1, freezer: 2), [tuesday])
  expect work_at(home, evening(monday)) == [:thaw(1)] and work_at(home, morning(tuesday)) == []
  expect work_at(caught_up(home, morning(tuesday)), morning(tuesday)) == []
}

test "spare portions that keep for just one day are chilled, and not left over" {
  var home = family()
  serve(edit home, recipe("Salad", makes: 3, fridge: 1), [monday])
  expect work_at(home, evening(sunday))
    == [:cook(Shares { packed: 0, chilled: 3, frozen: 0, left_over: 0 })]
}

test "a morning is too full only when it's past its limit" {
  var home = family()
  serve(edit home, recipe("Omelet", makes: 3, minutes: 21, fridge: 0), [monday])
  agenda = agenda_for(home, plan(home), morning(monday))
  expect agenda.jobs[0].work == :cook(Shares { packed: 1, chilled: 0, frozen: 0, left_over: 2 })
  expect agenda.minutes == 25 and agenda.overtime() == 0

  home.limits.morning = 24
  expect agenda_for(home, plan(home), morning(monday)).overtime() == 1
}

test "thawing and packing stay in a session with 0 minutes" {
  var home = family()
  serve(edit home, recipe("Hamburg", freezer: 14), [thursday])
  for session in [evening(wednesday), morning(thursday)] { home.set_minutes(session, 0) }
  expect work_at(home, evening(wednesday)) == [:thaw(1)]
  expect agenda_for(home, plan(home), morning(thursday)).overtime() == 4
}
