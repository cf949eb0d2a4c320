// Ticking a cooking job as made, before its session has ended. holds.stet tells how that keeps
// the rest of its card.
import ./agenda { Work, agenda_for, portions_to_freeze, shares_of }
import ./batch { Batch }
import ./calendar { Day, Session, is_sunday, morning, weekday }
import ./dish { DishId }
import ./holds { Hold, hold_lots_and_pins, is_same_job }
import ./household { Household, Lot, Pin, portions_like }
import ./keeping { Place }
import ./lunchbox { Cell }
import ./made { MadeJob }
import ./pinning { pins_without }
import ./planner { plan }

// Sunday prep counts as an evening, but can be done at any time that day.
pub fn can_tick(session: Session, now: Session) -> Bool {
  claim result
    == (session == now or (session.day == now.day and weekday(now.day) == 6 and session.is_evening))

  session == now or (session == now.next() and session.is_evening and is_sunday(session.day))
}

// The batch is passed as it was drawn. If it's no longer in the plan, it may have been counted
// already, so nothing changes.
pub fn tick_job(edit home: Household, batch: Batch, row: Size) {
  claim if plan(old home) returns planned {
    if batch.is_to_cook() and can_tick(batch.cooked, home.now) and planned.has(batch) {
      is_counted_once(old home, home, batch) and pins_the_rest(old home, home, planned, batch)
    } else {
      identical(home, old home)
    }
  }

  if not batch.is_to_cook() or not can_tick(batch.cooked, home.now) { return }
  planned = plan(home)
  if not planned.has(batch) { return }
  record(edit home, planned, batch, row, hold_needed(home, planned, batch))
}

// This tries the tick on a copy, holding no dish at first. It adds each dish that would change on
// the card or need a further batch, and tries again until there are none.
fn hold_needed(home: Household, planned: [Batch], batch: Batch) -> Hold {
  proved require batch.is_to_cook() and home.dishes.has(batch.dish_id)

  session = batch.cooked
  rest = planned.filter(other => other != batch)
  var hold = Hold { session }
  loop {
    var trial = copy home
    record(edit trial, planned, batch, 0, hold)
    replanned = plan(trial)
    upset = home.dishes.keys().filter(dish_id => {
      is_kept = jobs_for(dish_id, trial, replanned, session)
          == jobs_for(dish_id, home, rest, session)
        and packing_of(dish_id, replanned, session) == packing_of(dish_id, planned, session)
        and count_to_cook(dish_id, replanned) <= count_to_cook(dish_id, rest)
      not is_kept and not hold.dishes.has(dish_id)
    })

    if upset.is_empty() { return hold }
    hold.dishes.extend(upset)
  }
}

// What the session's card says to do with that dish, and to the portions of which day.
fn jobs_for(
  dish_id: DishId,
  home: Household,
  batches: [Batch],
  session: Session,
) -> List<(Work, Day)> {
  jobs = agenda_for(home, batches.filter(batch => batch.dish_id == dish_id), session).jobs
  jobs.map(job => (job.work, job.batch.cooked.day))
}

// The date and the place of each portion of that dish that the session packs.
fn packing_of(dish_id: DishId, batches: [Batch], session: Session) -> Map<Cell, (Day, Place)> {
  var packed = Map<Cell, (Day, Place)>()
  for batch in batches {
    for serving in batch.servings {
      if batch.dish_id == dish_id and morning(serving.cell.box.day) == session {
        packed[serving.cell] = (batch.cooked.day, serving.place)
      }
    }
  }

  packed
}

fn count_to_cook(dish_id: DishId, batches: [Batch]) -> Int {
  batches.count(batch => batch.dish_id == dish_id and batch.is_to_cook())
}

fn record(edit home: Household, planned: [Batch], batch: Batch, row: Size, hold: Hold) {
  proved require batch.is_to_cook() and home.dishes.has(batch.dish_id)
  claim if batch.source is not :pin(position) or position < old home.pins.size {
    pins_the_rest(old home, home, planned, batch)
  }

  claim if batch.cooked.day == old home.now.day { is_counted_once(old home, home, batch) }

  hold_lots_and_pins(edit home, planned, hold)
  pin_all(edit home, planned.filter(other => is_unpinned_beside(other, batch)), hold)
  move_to_stock(edit home, batch, hold)
  home.note_made(made_job_for(batch, row, hold.cells_to_put_off(planned)))
}

fn pin_all(edit home: Household, batches: [Batch], hold: Hold) {
  claim home.pins.size == old home.pins.size + batches.size
  claim every i, pin in old home.pins { home.pins[i] == pin }
  claim every i, batch in batches { is_pin_for(home.pins[old home.pins.size + i], batch) }

  for batch in batches {
    home.add_pin(Pin {
      dish_id: batch.dish_id,
      session: batch.cooked,
      portions: batch.size,
      held_for: hold.cells_of(batch),
    })
  }
}

// Its portions go where its job said to put them, and take the place of any pin that it had.
fn move_to_stock(edit home: Household, batch: Batch, hold: Hold) {
  proved require batch.is_to_cook() and home.dishes.has(batch.dish_id)

  frozen = shares_of(batch).frozen
  add_portions(edit home, batch, :fridge, batch.size - frozen, hold)
  add_portions(edit home, batch, :freezer, frozen, hold)
  if batch.source is :pin(position) { home.remove_pin(position) }
}

fn add_portions(edit home: Household, batch: Batch, place: Place, portions: Int, hold: Hold) {
  proved require home.dishes.has(batch.dish_id)
  claim every lot: Lot {
    is_added = lot.dish_id == batch.dish_id
      and lot.cooked_on == home.now.day
      and lot.place == place
      and lot.former_recipes.is_empty()
    portions_like(home.stock, lot)
      == portions_like(old home.stock, lot) + if is_added { portions } else { 0 }
  }

  if portions == 0 { return }
  held_for = hold.cells_in(batch, place)
  home.add_lot(Lot { dish_id: batch.dish_id, cooked_on: home.now.day, place, portions, held_for })
}

fn made_job_for(batch: Batch, row: Size, take put_off: Map<Cell, DishId>) -> MadeJob {
  proved require batch.is_to_cook()

  MadeJob {
    dish_id: batch.dish_id,
    dish: batch.dish,
    session: batch.cooked,
    portions: batch.size,
    shares: shares_of(batch),
    row,
    put_off,
  }
}

spec fn is_pin_for(pin: Pin, batch: Batch) -> Bool {
  pin.dish_id == batch.dish_id and pin.session == batch.cooked and pin.portions == batch.size
}

// It's another cooking job on that batch's card, and one of the page's own.
fn is_unpinned_beside(other: Batch, batch: Batch) -> Bool {
  other.is_cooked_at(batch.cooked) and other.source is :page and other != batch
}

// The batch's own pin goes, the other pins stay, and each of its card's other jobs gets one.
spec fn pins_the_rest(before: Household, after: Household, planned: [Batch], batch: Batch) -> Bool {
  kept = pins_without(before, batch)
  others = planned.filter(other => is_unpinned_beside(other, batch))
  after.pins.size == kept.size + others.size
    and (every i, pin in kept { is_same_job(after.pins[i], pin) })
    and every i, other in others { is_pin_for(after.pins[kept.size + i], other) }
}

// The stock gains just the batch's portions, with the date of its session, which is today's.
// They're where its job said to put them.
spec fn is_counted_once(before: Household, after: Household, batch: Batch) -> Bool {
  frozen = portions_to_freeze(batch)
  after.now == before.now and batch.cooked.day == after.now.day and every lot: Lot {
    added = if lot.dish_id != batch.dish_id
        or lot.cooked_on != batch.cooked.day
        or not lot.former_recipes.is_empty() {
      0
    } else {
      match lot.place {
        :fridge => batch.size - frozen
        :freezer => frozen
        :thawed(_) => 0
      }
    }

    portions_like(after.stock, lot) == portions_like(before.stock, lot) + added
  }
}
