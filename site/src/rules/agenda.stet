// The plan as a list of jobs for each session in the kitchen.
import ./batch { Batch }
import ./calendar { Session, Week, morning }
import ./household { Household }
import ./keeping { Place }
import ./made { MadeJob, Shares }
import ./remains { left_in }
import ./workload { boxes_to_pack, defrost_minutes, minutes_available, minutes_needed }

// To `thaw` is to move portions to the fridge overnight, and to `defrost` is to do it on the spot.
pub type Work = cook(Shares) | thaw(portions: Int) | defrost(portions: Int)

pub data Job { batch: Batch, work: Work, minutes: Int }

// `jobs` are still to do, and `made` have been ticked.
pub data Agenda {
  session: Session,
  jobs: List<Job>,
  made: List<MadeJob>,
  boxes: Int,
  minutes: Int,
  limit: Int,
}

pub fn Agenda.overtime(self) -> Int { max(@minutes - @limit, 0) }

pub fn Agenda.is_idle(self) -> Bool { @jobs.is_empty() and @made.is_empty() and @boxes == 0 }

pub fn Agenda.longest_job(self) -> read Job? { @jobs.max_by(job => job.minutes) }

// The week's sessions that have yet to end, in order.
pub fn agendas_for(home: Household, batches: [Batch], week: Week) -> Map<Session, Agenda> {
  sessions = week.sessions().filter(session => session >= home.now)
  Map.of(sessions, session => (session, agenda_for(home, batches, session)))
}

pub fn agenda_for(home: Household, batches: [Batch], session: Session) -> Agenda {
  // Each batch's job is listed once, and there are no others.
  claim is_permutation(result.jobs, batches.filter_map(batch => job_for(batch, session, home.now)))

  // No job says to freeze a dish that's unsuitable.
  claim every job in result.jobs {
    if job.work is :cook(shares) and job.batch.dish.keeping.freezer_days is none {
      shares.frozen == 0
    }
  }

  // The minutes that decide on a warning are those of the jobs on show, and of the packing.
  claim result.minutes
    == result.jobs.sum(job => job.minutes)
      + result.made.sum(job => job.minutes())
      + result.boxes * home.limits.packing

  claim result.made == home.made.filter(job => job.session == session)
  claim result.limit == minutes_available(home, session)

  var jobs = batches.filter_map(batch => job_for(batch, session, home.now))
  prove jobs.sum(job => job.minutes) == batches.sum(batch => minutes_on(batch, session, home.now))
  proof minutes_add_up(batches, session, home.now)
  jobs.sort_by(job => -job.minutes)
  Agenda {
    session,
    jobs,
    made: home.made.filter(job => job.session == session),
    boxes: if session.is_evening { 0 } else { boxes_to_pack(home, session.day) },
    minutes: minutes_needed(home, batches, session),
    limit: minutes_available(home, session),
  }
}

spec fn minutes_on(batch: Batch, session: Session, now: Session) -> Int {
  if batch.is_cooked_at(session) { return batch.minutes() }
  if not session.is_evening and batch.portions_thawed_at(session, now) > 0 {
    defrost_minutes
  } else {
    0
  }
}

proof fn minutes_add_up(batches: [Batch], session: Session, now: Session) {
  require every batch in batches { batch.portions_thawed_at(session, now) returns _ }
  claim batches.sum(batch => minutes_on(batch, session, now))
    == batches.sum(batch => if batch.is_cooked_at(session) { batch.minutes() } else { 0 })
      + if session.is_evening {
        0
      } else {
        batches.count(batch => batch.portions_thawed_at(session, now) > 0) * defrost_minutes
      }
}

// Doing the job leaves the batch's portions just where the page will take them to be once the
// session has ended.
pub proof fn the_stock_follows_the_job(batch: Batch, now: Session) {
  require batch.stocked_in is not none or batch.cooked == now
  require every serving in batch.servings { morning(serving.cell.box.day) >= now }
  claim if job_for(batch, now, now) returns job { leaves_in_place(batch, now, job?.work) }
}

spec fn leaves_in_place(batch: Batch, now: Session, work: Work?) -> Bool {
  packed = batch.servings.count(it => morning(it.cell.box.day) == now)
  frozen = left_in(batch, now, :freezer)
  was_frozen = batch.stocked_in == Place.freezer
  match work {
    some(:cook(shares)) => batch.stocked_in is none
      and shares.packed == packed
      and frozen == shares.frozen
      and left_in(batch, now, :fridge) == shares.chilled + shares.left_over
    some(:thaw(portions)) => was_frozen
      and now.is_evening
      and frozen == batch.size - portions
      and left_in(batch, now, :thawed(now.day)) == portions
    some(:defrost(portions)) =>
      was_frozen and portions == packed and frozen == batch.size - portions
    none => batch.stocked_in is some(place)
      and left_in(batch, now, place) == batch.size - packed
      and (packed == 0 or not was_frozen)
  }
}

fn job_for(batch: Batch, session: Session, now: Session) -> Job? {
  claim (result?.minutes else 0) == minutes_on(batch, session, now)
  claim if result is some(job) { job.batch == batch }
  claim (result is some(job) and job.work is :cook(_))
    == (batch.stocked_in is none and batch.cooked == session)
  claim if batch.stocked_in is none and batch.cooked > session { result is none }

  thawed = batch.portions_thawed_at(session, now)
  (work, minutes): (Work, Int) = if batch.is_cooked_at(session) {
    (:cook(shares_of(batch)), batch.minutes())
  } else if thawed == 0 {
    return none
  } else if session.is_evening {
    (:thaw(thawed), 0)
  } else {
    (:defrost(thawed), defrost_minutes)
  }

  Job { batch, work, minutes }
}

pub fn shares_of(batch: Batch) -> Shares {
  proved require batch.is_to_cook()
  claim result.packed + result.chilled + result.frozen + result.left_over == batch.size
  claim if batch.dish.keeping.freezer_days is none { result.frozen == 0 }
  claim result.frozen == portions_to_freeze(batch)

  frozen = batch.servings.count(it => it.place is not :fridge)
  packed =
    batch.servings.count(it => it.place is :fridge and morning(it.cell.box.day) == batch.cooked)
  shares = Shares { packed, chilled: batch.servings.size - frozen - packed, frozen, left_over: 0 }
  if batch.spare_place() is :freezer { return Shares { ..shares, frozen: frozen + batch.spare() } }
  if batch.dish.keeping.fridge_days == 0 { return Shares { ..shares, left_over: batch.spare() } }
  Shares { ..shares, chilled: shares.chilled + batch.spare() }
}

pub spec fn portions_to_freeze(batch: Batch) -> Int {
  batch.servings.count(it => it.place is not :fridge)
    + if batch.spare_place() is :freezer { batch.size - batch.servings.size } else { 0 }
}
