// Overruling the plan about when a batch is cooked, and how much of it.
//
// A batch is passed here as it was drawn. If it's no longer in the plan, as when its session has
// just ended, nothing changes.
import ./batch { Batch, is_safe, place_until }
import ./calendar { Session, evening, morning }
import ./dish { BatchSize }
import ./household { Household, Pin }
import ./planner { plan }
import ./source { Source }

// The other sessions of its week that haven't ended, and from which it reaches its earliest box.
pub fn moves_for(batch: Batch, now: Session) -> List<Session> {
  claim every session: Session { result.has(session) == may_move(batch, session, now) }

  earliest = batch.servings.map(serving => serving.cell.box.day).min()
  batch.cooked.week().sessions().filter(session => {
    session >= now
      and session != batch.cooked
      and (earliest is not some(day) or place_until(batch.dish.keeping, session, day) is not none)
  })
}

spec fn may_move(batch: Batch, session: Session, now: Session) -> Bool {
  keeping = batch.dish.keeping
  monday = batch.cooked.week().monday()
  evening(monday - 1) <= session <= morning(monday + 4)
    and session >= now
    and session != batch.cooked
    and every serving in batch.servings {
      day = serving.cell.box.day
      if every other in batch.servings { other.cell.box.day >= day } {
        is_safe(keeping, session, :fridge, day) or is_safe(keeping, session, :freezer, day)
      }
    }
}

// Moves or sizes a batch, either of which pins both.
pub fn pin_batch(edit home: Household, batch: Batch, session: Session, portions: BatchSize) {
  claim home.now == old home.now and home.stock == old home.stock and home.made == old home.made
  claim if plan(old home) returns planned {
    is_allowed = session == batch.cooked or may_move(batch, session, home.now)
    if batch.is_to_cook() and planned.has(batch) and is_allowed {
      is_pinned_as(old home.pins, home.pins, batch.source, Pin {
        dish_id: batch.dish_id,
        session,
        portions,
      })
    } else {
      home.pins == old home.pins
    }
  }

  if not batch.is_to_cook() or not plan(home).has(batch) { return }
  if session != batch.cooked and not moves_for(batch, home.now).has(session) { return }
  pin = Pin { dish_id: batch.dish_id, session, portions }
  if batch.source is :pin(position) { home.replace_pin(position, pin) } else { home.add_pin(pin) }
}

spec fn is_pinned_as(before: [Pin], after: [Pin], source: Source, pin: Pin) -> Bool {
  after == if source is :pin(i) { before[..i] + [pin] + before[i + 1..] } else { before + [pin] }
}

pub fn unpin_batch(edit home: Household, batch: Batch) {
  claim home.now == old home.now and home.stock == old home.stock and home.made == old home.made
  claim if plan(old home) returns planned {
    home.pins == if planned.has(batch) { pins_without(old home, batch) } else { old home.pins }
  }

  if batch.source is :pin(position) and plan(home).has(batch) { home.remove_pin(position) }
}

pub spec fn pins_without(home: Household, batch: Batch) -> [Pin] {
  if batch.source is :pin(i) { home.pins[..i] + home.pins[i + 1..] } else { home.pins }
}
