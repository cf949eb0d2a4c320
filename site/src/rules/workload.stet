// How long each session in the kitchen takes, and how long the parent has for it.
import ./batch { Batch }
import ./calendar { Day, Session, is_sunday, morning }
import ./dish { Minutes }
import ./household { Household }
import ./lunchbox { Lunchbox }

// A morning's defrosting takes this long for each batch that portions come out of.
pub const defrost_minutes = 2

pub fn minutes_available(home: Household, session: Session) -> Minutes {
  claim result
    == (home.own_minutes.get(session)
      else if not session.is_evening {
        home.limits.morning
      } else if (session.day + 3).floor_mod(7) == 6 {
        home.limits.sunday
      } else {
        home.limits.evening
      })

  home.own_minutes.get(session) else usual_minutes(home, session)
}

// Those that are set in Family.
pub fn usual_minutes(home: Household, session: Session) -> Minutes {
  if not session.is_evening { return home.limits.morning }
  if is_sunday(session.day) { home.limits.sunday } else { home.limits.evening }
}

pub fn minutes_needed(home: Household, batches: [Batch], session: Session) -> Int {
  cooking = batches.sum(batch => if batch.is_cooked_at(session) { batch.minutes() } else { 0 })
    + home.made.sum(job => if job.session == session { job.minutes() } else { 0 })
  if session.is_evening { return cooking }

  defrosting = batches.count(batch => batch.portions_thawed_at(session, home.now) > 0)
  cooking + defrosting * defrost_minutes + boxes_to_pack(home, session.day) * home.limits.packing
}

// A box with nothing in it takes no time.
pub fn boxes_to_pack(home: Household, day: Day) -> Int {
  home.children.count((child, _) => home.has_food(Lunchbox { day, child }))
}
