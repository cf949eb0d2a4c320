// The plan as a list of jobs for each session in the kitchen.
import ./batch { Batch }
import ./calendar { Session, Week, morning }
import ./dish { Dish, DishId }
import ./household { Household }
import ./workload { boxes_to_pack, defrost_minutes, minutes_available, minutes_needed }

// Where the portions of a batch go as soon as it's cooked. Those that are `left_over` have no box,
// and won't keep until another morning.
pub data Shares { packed: Int, chilled: Int, frozen: Int, left_over: Int }

// To `thaw` is to move portions to the fridge overnight, and to `defrost` is to do it on the spot.
pub type Work = cook(Shares) | thaw(portions: Int) | defrost(portions: Int)

pub data Job { dish_id: DishId, dish: Dish, work: Work, minutes: Int }
pub data Agenda { session: Session, jobs: List<Job>, boxes: Int, minutes: Int, limit: Int }

pub fn Agenda.overtime(self) -> Int { max(@minutes - @limit, 0) }

pub fn Agenda.is_idle(self) -> Bool { @jobs.is_empty() and @boxes == 0 }

pub fn Agenda.longest_job(self) -> read Job? { @jobs.max_by(job => job.minutes) }

// The week's sessions that have yet to end, in order.
pub fn agendas_for(home: Household, batches: [Batch], week: Week) -> Map<Session, Agenda> {
  sessions = week.sessions().filter(session => session >= home.now)
  Map.of(sessions, session => (session, agenda_for(home, batches, session)))
}

pub fn agenda_for(home: Household, batches: [Batch], session: Session) -> Agenda {
  var jobs = batches.filter_map(batch => job_for(batch, session, home.now))
  jobs.sort_by(job => -job.minutes)
  Agenda {
    session,
    jobs,
    boxes: if session.is_evening { 0 } else { boxes_to_pack(home, session.day) },
    minutes: minutes_needed(home, batches, session),
    limit: minutes_available(home, session),
  }
}

fn job_for(batch: Batch, session: Session, now: Session) -> Job? {
  thawed = batch.portions_thawed_at(session, now)
  (work, minutes): (Work, Int) = if batch.is_cooked_at(session) {
    (:cook(shares_of(batch)), batch.dish.prep_minutes)
  } else if thawed == 0 {
    return none
  } else if session.is_evening {
    (:thaw(thawed), 0)
  } else {
    (:defrost(thawed), defrost_minutes)
  }

  Job { dish_id: batch.dish_id, dish: batch.dish, work, minutes }
}

fn shares_of(batch: Batch) -> Shares {
  proved require batch.is_to_cook()
  claim result.packed + result.chilled + result.frozen + result.left_over == batch.size
  claim if batch.dish.keeping.freezer_days is none { result.frozen == 0 }

  frozen = batch.servings.count(it => it.place is not :fridge)
  packed =
    batch.servings.count(it => it.place is :fridge and morning(it.cell.box.day) == batch.cooked)
  shares = Shares { packed, chilled: batch.servings.size - frozen - packed, frozen, left_over: 0 }
  if batch.spare_place() is :freezer { return Shares { ..shares, frozen: frozen + batch.spare() } }
  if batch.dish.keeping.fridge_days == 0 { return Shares { ..shares, left_over: batch.spare() } }
  Shares { ..shares, chilled: shares.chilled + batch.spare() }
}
