// The household as it's saved in this browser, the week that's on show, and what follows from them.
import storage
import ./dates { current_session }
import ./rules/calendar { Week, week_of }
import ./rules/household { Household }
import ./rules/planner { plan }
import ./rules/rollover { caught_up }
import ./sample { sample_household }

var now = current_session()
var first_visit = sample_household(@now)

live saved = storage.slot("household", @first_visit)

pub live home = caught_up(@saved.value, @now)
pub live batches = plan(@home)

var chosen_week: Week? = none

pub live week = @chosen_week else first_week_to_show(@home)

// That's the current week, unless planning has only begun for the next.
fn first_week_to_show(home: Household) -> Week {
  current = home.now.week()
  weeks = home.menu.keys().map(cell => week_of(cell.box.day))
  if not weeks.has(current) and weeks.has(current.plus(1)) { current.plus(1) } else { current }
}

pub fn show_week(week: Week) { @chosen_week = week }

task follow_the_clock {
  loop {
    await sleep(1m)
    @now = current_session()
  }
}
