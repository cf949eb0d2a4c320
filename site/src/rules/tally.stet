// What becomes of each portion in a week: it's packed, it's stored for later, or it goes to waste.
import ./batch { Batch, Serving }
import ./calendar { Session, Week, morning, week_of }
import ./keeping { is_good_on }

pub data Tally { packed: Int = 0, stored: Int = 0, wasted: Int = 0 }

pub fn Tally.total(self) -> Int { @packed + @stored + @wasted }

// The week in which a batch is cooked. Stock is counted from the current one.
pub fn first_week(batch: Batch, now: Session) -> Week {
  if batch.is_to_cook() { batch.cooked.week() } else { now.week() }
}

// The week that its spare portions don't outlast. Those that went off in an earlier week are still
// in the kitchen, so they count in the first one.
pub fn waste_week(batch: Batch, now: Session) -> Week {
  max(week_of(batch.use_by()), first_week(batch, now))
}

fn week_packed(serving: Serving) -> Week { morning(serving.cell.box.day).week() }

pub fn tally_of(batch: Batch, now: Session, week: Week) -> Tally {
  // A spare portion is called stored only if it will still be good on the next Monday.
  claim if result.stored > batch.servings.count(serving => week_packed(serving) > week) {
    batch.use_by() >= (week.number + 1) * 7 - 3
  }

  // By the times that were entered, no spare portion is stored if it won't be good on the next
  // Monday, or wasted if it will.
  claim if week >= first_week(batch, now) and (batch.is_to_cook() or batch.cooked.day <= now.day) {
    for_later_boxes = batch.servings.count(serving => week_packed(serving) > week)
    next_monday = (week.number + 1) * 7 - 3
    if is_good_on(batch.dish.keeping, batch.cooked.day, batch.spare_place(), next_monday) {
      result.stored == for_later_boxes + batch.size - batch.servings.size and result.wasted == 0
    } else {
      result.stored == for_later_boxes
    }
  }

  // The portions that are called packed are just those with a box in this week.
  claim if every serving in batch.servings { morning(serving.cell.box.day) >= now } {
    result.packed == batch.servings.count(serving => morning(serving.cell.box.day).week() == week)
  }

  if week < first_week(batch, now) { return Tally {} }
  spare_until = waste_week(batch, now)
  Tally {
    packed: batch.servings.count(serving => week_packed(serving) == week),
    stored: batch.servings.count(serving => week_packed(serving) > week)
      + if spare_until > week { batch.spare() } else { 0 },
    wasted: if spare_until == week { batch.spare() } else { 0 },
  }
}

// A batch's first week accounts for all of its portions, and each later week accounts for all that
// the week before it stored.
pub proof fn no_portion_goes_missing(batch: Batch, now: Session, week: Week, week_before: Week) {
  require week_before.number == week.number - 1
  require every serving in batch.servings { morning(serving.cell.box.day) >= now }
  claim if tally_of(batch, now, week) returns this
      and tally_of(batch, now, week_before) returns last {
    arrived = if week == first_week(batch, now) { batch.size } else { 0 }
    this.packed + this.stored + this.wasted == last.stored + arrived
  }
}

pub fn tally_for(batches: [Batch], now: Session, week: Week) -> Tally {
  Tally {
    packed: batches.sum(batch => tally_of(batch, now, week).packed),
    stored: batches.sum(batch => tally_of(batch, now, week).stored),
    wasted: batches.sum(batch => tally_of(batch, now, week).wasted),
  }
}

// The same goes for the totals over all the batches.
pub proof fn the_totals_add_up(batches: [Batch], now: Session, week: Week, week_before: Week) {
  require week_before.number == week.number - 1
  require every batch in batches {
    every serving in batch.servings { morning(serving.cell.box.day) >= now }
  }

  claim if tally_for(batches, now, week) returns this
      and tally_for(batches, now, week_before) returns last {
    arrived = batches.sum(batch => if week == first_week(batch, now) { batch.size } else { 0 })
    this.packed + this.stored + this.wasted == last.stored + arrived
  }

  if every batch in batches {
    tally_of(batch, now, week) returns _ and tally_of(batch, now, week_before) returns _
  } {
    sums_add_up(batches, now, week, week_before)
  }
}

// The induction behind `the_totals_add_up`.
proof fn sums_add_up(batches: [Batch], now: Session, week: Week, week_before: Week) {
  require week_before.number == week.number - 1
  require every batch in batches {
    every serving in batch.servings { morning(serving.cell.box.day) >= now }
  }

  require every batch in batches {
    tally_of(batch, now, week) returns _ and tally_of(batch, now, week_before) returns _
  }

  claim batches.sum(batch => tally_of(batch, now, week).packed)
      + batches.sum(batch => tally_of(batch, now, week).stored)
      + batches.sum(batch => tally_of(batch, now, week).wasted)
    == batches.sum(batch => tally_of(batch, now, week_before).stored)
      + batches.sum(batch => if week == first_week(batch, now) { batch.size } else { 0 })

  if batches.last() is some(last) {
    sums_add_up(batches[..batches.size - 1], now, week, week_before)
    no_portion_goes_missing(last, now, week, week_before)
  }
}
