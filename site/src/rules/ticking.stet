// Ticking a cooking job as made, before its session has ended.
import ./agenda { Work, agenda_for, portions_to_freeze, shares_of }
import ./batch { Batch, Serving }
import ./calendar { Day, Session, is_sunday, morning, weekday }
import ./dish { DishId }
import ./household { Household, Lot, Pin, portions_like }
import ./keeping { Place }
import ./lunchbox { Cell }
import ./made { MadeJob }
import ./pinning { pins_without }
import ./planner { plan }

// Sunday prep counts as an evening, but can be done at any time that day.
pub fn can_tick(session: Session, now: Session) -> Bool {
  claim result
    == (session == now or (session.day == now.day and weekday(now.day) == 6 and session.is_evening))

  session == now or (session == now.next() and session.is_evening and is_sunday(session.day))
}

// The batch is passed as it was drawn. If it's no longer in the plan, it may have been counted
// already, so nothing changes.
pub fn tick(edit home: Household, batch: Batch, row: Size) {
  claim if plan(old home) returns planned {
    if batch.is_to_cook() and can_tick(batch.cooked, home.now) and planned.has(batch) {
      is_counted_once(old home, home, batch) and pins_the_rest(old home, home, planned, batch)
    } else {
      identical(home, old home)
    }
  }

  if not batch.is_to_cook() or not can_tick(batch.cooked, home.now) { return }
  planned = plan(home)
  if not planned.has(batch) { return }
  record(edit home, planned, batch, row, dishes_to_hold(home, planned, batch))
}

// The parent may have done all that the card says, so the plan mustn't change it. Pinning its other
// jobs is usually enough, and leaves the plan free to follow later changes. This tries that, and
// finds the dishes whose portions also have to be held to their cells, to keep the card or to need
// no further batch.
fn dishes_to_hold(home: Household, planned: [Batch], batch: Batch) -> List<DishId> {
  proved require batch.is_to_cook() and home.dishes.has(batch.dish_id)

  session = batch.cooked
  rest = planned.filter(other => other != batch)
  var held = List<DishId>()
  loop {
    var trial = copy home
    record(edit trial, planned, batch, 0, held)
    replanned = plan(trial)
    upset = home.dishes.keys().filter(dish_id => {
      is_kept = jobs_for(dish_id, trial, replanned, session)
          == jobs_for(dish_id, home, rest, session)
        and packing_of(dish_id, replanned, session) == packing_of(dish_id, planned, session)
        and count_to_cook(dish_id, replanned) <= count_to_cook(dish_id, rest)
      not is_kept and not held.has(dish_id)
    })

    if upset.is_empty() { return held }
    held.extend(upset)
  }
}

// What the session's card says to do with that dish, and to the portions of which day.
fn jobs_for(
  dish_id: DishId,
  home: Household,
  batches: [Batch],
  session: Session,
) -> List<(Work, Day)> {
  jobs = agenda_for(home, batches.filter(batch => batch.dish_id == dish_id), session).jobs
  jobs.map(job => (job.work, job.batch.cooked.day))
}

// The date and the place of each portion of that dish that the session packs.
fn packing_of(dish_id: DishId, batches: [Batch], session: Session) -> Map<Cell, (Day, Place)> {
  var packed = Map<Cell, (Day, Place)>()
  for batch in batches {
    for serving in batch.servings {
      if batch.dish_id == dish_id and morning(serving.cell.box.day) == session {
        packed[serving.cell] = (batch.cooked.day, serving.place)
      }
    }
  }

  packed
}

fn count_to_cook(dish_id: DishId, batches: [Batch]) -> Int {
  batches.count(batch => batch.dish_id == dish_id and batch.is_to_cook())
}

// Each cell of a `held` dish keeps its portion if that's cooked by the end of the session, and is
// otherwise put off.
fn record(edit home: Household, planned: [Batch], batch: Batch, row: Size, held: [DishId]) {
  proved require batch.is_to_cook() and home.dishes.has(batch.dish_id)
  claim if batch.source is not :pin(position) or position < old home.pins.size {
    pins_the_rest(old home, home, planned, batch)
  }

  claim if batch.cooked.day == old home.now.day { is_counted_once(old home, home, batch) }

  session = batch.cooked
  others = planned.filter(other => is_unpinned_beside(other, batch))
  hold_all(edit home, planned, session, held)
  pin_all(edit home, others, held)

  shares = shares_of(batch)
  servings: [Serving] = if held.has(batch.dish_id) { batch.servings } else { [] }
  add_portions(edit home, batch, :fridge, batch.size - shares.frozen, servings)
  add_portions(edit home, batch, :freezer, shares.frozen, servings)
  if batch.source is :pin(position) { home.remove_pin(position) }

  later = planned.filter(other => held.has(other.dish_id) and other.cooked > session)
  home.note_made(MadeJob {
    dish_id: batch.dish_id,
    dish: batch.dish,
    session,
    portions: batch.size,
    shares,
    row,
    put_off: Map.of(later.flat_map(other => other.servings), it => (it.cell, home.menu[it.cell])),
  })
}

fn pin_all(edit home: Household, batches: [Batch], held: [DishId]) {
  claim home.pins.size == old home.pins.size + batches.size
  claim every i, pin in old home.pins { home.pins[i] == pin }
  claim every i, batch in batches { is_pin_for(home.pins[old home.pins.size + i], batch) }

  for batch in batches {
    held_for = if held.has(batch.dish_id) { batch.servings.map(it => it.cell) } else { [] }
    home.add_pin(Pin {
      dish_id: batch.dish_id,
      session: batch.cooked,
      portions: batch.size,
      held_for,
    })
  }
}

spec fn is_pin_for(pin: Pin, batch: Batch) -> Bool {
  pin.dish_id == batch.dish_id and pin.session == batch.cooked and pin.portions == batch.size
}

fn hold_all(edit home: Household, planned: [Batch], session: Session, held: [DishId]) {
  claim home.pins.size == old home.pins.size
  claim every i, pin in home.pins { is_same_job(pin, (old home.pins)[i]) }
  claim every lot: Lot {
    portions_like(home.stock, lot) == portions_like(old home.stock, lot)
  }

  for batch in planned {
    if held.has(batch.dish_id) and batch.cooked <= session {
      home.hold(batch.source, batch.servings.map(serving => serving.cell))
    }
  }
}

spec fn is_same_job(pin: Pin, other: Pin) -> Bool {
  pin.dish_id == other.dish_id and pin.session == other.session and pin.portions == other.portions
}

// It's another cooking job on that batch's card, and one of the page's own.
fn is_unpinned_beside(other: Batch, batch: Batch) -> Bool {
  other.is_cooked_at(batch.cooked) and other.source is :page and other != batch
}

// The batch's own pin goes, the other pins stay, and each of its card's other jobs gets one.
spec fn pins_the_rest(before: Household, after: Household, planned: [Batch], batch: Batch) -> Bool {
  kept = pins_without(before, batch)
  others = planned.filter(other => is_unpinned_beside(other, batch))
  after.pins.size == kept.size + others.size
    and (every i, pin in kept { is_same_job(after.pins[i], pin) })
    and every i, other in others { is_pin_for(after.pins[kept.size + i], other) }
}

// The stock gains just the batch's portions, with the date of its session, which is today's.
// They're where its job said to put them.
spec fn is_counted_once(before: Household, after: Household, batch: Batch) -> Bool {
  frozen = portions_to_freeze(batch)
  after.now == before.now and batch.cooked.day == after.now.day and every lot: Lot {
    added = if lot.dish_id != batch.dish_id
        or lot.cooked_on != batch.cooked.day
        or not lot.former_recipes.is_empty() {
      0
    } else {
      match lot.place {
        :fridge => batch.size - frozen
        :freezer => frozen
        :thawed(_) => 0
      }
    }

    portions_like(after.stock, lot) == portions_like(before.stock, lot) + added
  }
}

fn add_portions(edit home: Household, batch: Batch, place: Place, portions: Int, held: [Serving]) {
  proved require home.dishes.has(batch.dish_id)
  claim every lot: Lot {
    is_added = lot.dish_id == batch.dish_id
      and lot.cooked_on == home.now.day
      and lot.place == place
      and lot.former_recipes.is_empty()
    portions_like(home.stock, lot)
      == portions_like(old home.stock, lot) + if is_added { portions } else { 0 }
  }

  if portions == 0 { return }
  held_for = held.filter(serving => serving.place == place).map(serving => serving.cell)
  home.add_lot(Lot { dish_id: batch.dish_id, cooked_on: home.now.day, place, portions, held_for })
}
