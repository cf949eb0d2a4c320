// Ticking a cooking job as made, before its session has ended.
import ./agenda { shares_of }
import ./batch { Batch }
import ./calendar { Session, is_sunday }
import ./household { Household, Lot }
import ./keeping { Place }
import ./made { MadeJob }
import ./planner { plan }

// Sunday prep counts as an evening, but can be done at any time that day.
pub fn can_tick(session: Session, now: Session) -> Bool {
  session == now or (session == now.next() and session.is_evening and is_sunday(session.day))
}

// The batch is passed as it was drawn. If it's no longer in the plan, it may have been counted
// already, so nothing changes.
pub fn tick(edit home: Household, batch: Batch, row: Size) {
  if not batch.is_to_cook() or not can_tick(batch.cooked, home.now) { return }
  if not plan(home).has(batch) { return }

  shares = shares_of(batch)
  add_portions(edit home, batch, :fridge, batch.size - shares.frozen)
  add_portions(edit home, batch, :freezer, shares.frozen)
  if batch.pin is some(position) { home.remove_pin(position) }
  home.note_made(MadeJob {
    dish_id: batch.dish_id,
    dish: batch.dish,
    session: batch.cooked,
    portions: batch.size,
    shares,
    row,
  })
}

fn add_portions(edit home: Household, batch: Batch, place: Place, portions: Int) {
  if portions == 0 { return }
  home.add_lot(Lot { dish_id: batch.dish_id, cooked_on: home.now.day, place, portions })
}
