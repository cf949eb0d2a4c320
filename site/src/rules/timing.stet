// Choosing when to cook a batch, by working backward from the first box that needs it.
import ./batch { Batch, is_safe, place_until }
import ./calendar { Day, Session, is_from_sunday_on, is_school_day, is_sunday, morning, week_of }
import ./dish { Dish }
import ./household { Household }
import ./workload { minutes_available, minutes_needed }

// A minute too many in the morning is as bad as this many in the evening.
const morning_weight = 3

// `days` has the day of each box that still needs the dish, in order, and begins with `first`. That
// day's own morning always works, so there's always an answer. If a tick has put that box off
// (holds.stet), `put_off_from` is its session, which gets no such job if any other has minutes.
pub fn best_session(
  home: Household,
  batches: [Batch],
  dish: Dish,
  first: Day,
  days: [Day],
  put_off_from: Session?,
) -> Session {
  proved require morning(first) >= home.now
  claim result >= home.now and place_until(dish.keeping, result, first) is not none
  claim is_from_sunday_on(result, first)
  claim if minutes_available(home, result) == 0 { has_no_time_for(home, dish, first) }

  possible = week_of(first).sessions().filter(session => {
    session >= home.now
      and place_until(dish.keeping, session, first) is not none
      and (session.is_evening or session.day == first)
  })

  possible.min_by(session => drawbacks(home, batches, dish, days, put_off_from, session))
    else morning(first)
}

// That day's morning has 0 minutes, and so has each evening left in its week that could fill its
// box.
pub spec fn has_no_time_for(home: Household, dish: Dish, day: Day) -> Bool {
  if is_school_day(day) {
    every session: Session {
      if session >= home.now
          and is_from_sunday_on(session, day)
          and (session.is_evening or session.day == day)
          and (is_safe(dish.keeping, session, :fridge, day)
            or is_safe(dish.keeping, session, :freezer, day)) {
        minutes_available(home, session) == 0
      }
    }
  }
}

// Each of these matters more than all that follow it, and less is better.
//
// The first four don't depend on the other jobs, which may be shuffled as the week goes on. So the
// number of batches, and with it the shopping list, stays as it was.
//
// Sunday is preferred only for a dish that freezes. Any other is cooked late, so that its spare
// portions reach more boxes.
data Drawbacks {
  has_no_minutes: Bool,
  changes_a_ticked_card: Bool,
  takes_most_of_a_morning: Bool,
  boxes_left: Int,
  overtime: Int,
  is_morning: Bool,
  misses_sunday: Bool,
  days_ahead: Int,
}

Drawbacks is Ordered

fn drawbacks(
  home: Household,
  batches: [Batch],
  dish: Dish,
  days: [Day],
  put_off_from: Session?,
  session: Session,
) -> Drawbacks {
  available = minutes_available(home, session)
  free = max(available - minutes_needed(home, batches, session), 0)
  overtime = max(dish.prep_minutes - free, 0)
  reached = days.count(day => place_until(dish.keeping, session, day) is not none)
  Drawbacks {
    has_no_minutes: available == 0,
    changes_a_ticked_card: session == put_off_from,
    takes_most_of_a_morning: not session.is_evening and dish.prep_minutes * 2 > available,
    boxes_left: days.size - min(reached, dish.batch_size),
    overtime: if session.is_evening { overtime } else { overtime * morning_weight },
    is_morning: not session.is_evening,
    misses_sunday: dish.keeping.can_freeze() and not is_sunday(session.day),
    days_ahead: days[0] - session.day,
  }
}
