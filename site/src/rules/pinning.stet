// Overruling the plan about when a batch is cooked, and how much of it.
//
// A batch is passed here as it was drawn. If it's no longer in the plan, as when its session has
// just ended, nothing changes.
import ./batch { Batch, place_until }
import ./calendar { Session }
import ./dish { BatchSize }
import ./household { Household, Pin }
import ./planner { plan }

// The other sessions of its week that haven't ended, and from which it reaches its earliest box.
pub fn moves_for(batch: Batch, now: Session) -> List<Session> {
  earliest = batch.servings.map(serving => serving.cell.box.day).min()
  batch.cooked.week().sessions().filter(session => {
    session >= now
      and session != batch.cooked
      and (earliest is not some(day) or place_until(batch.dish.keeping, session, day) is not none)
  })
}

// Moves or sizes a batch, either of which pins both.
pub fn pin_batch(edit home: Household, batch: Batch, session: Session, portions: BatchSize) {
  if not batch.is_to_cook() or not plan(home).has(batch) { return }
  if session != batch.cooked and not moves_for(batch, home.now).has(session) { return }
  home.set_pin(batch.pin, Pin { dish_id: batch.dish_id, session, portions })
}

pub fn unpin_batch(edit home: Household, batch: Batch) {
  if batch.pin is some(position) and plan(home).has(batch) { home.remove_pin(position) }
}
