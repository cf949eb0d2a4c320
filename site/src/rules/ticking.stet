// Ticking a cooking job as made, before its session has ended.
import ./agenda { portions_to_freeze, shares_of }
import ./batch { Batch }
import ./calendar { Session, is_sunday, weekday }
import ./household { Household, Lot, portions_like }
import ./keeping { Place }
import ./made { MadeJob }
import ./pinning { pins_without }
import ./planner { plan }

// Sunday prep counts as an evening, but can be done at any time that day.
pub fn can_tick(session: Session, now: Session) -> Bool {
  claim result
    == (session == now or (session.day == now.day and weekday(now.day) == 6 and session.is_evening))

  session == now or (session == now.next() and session.is_evening and is_sunday(session.day))
}

// The batch is passed as it was drawn. If it's no longer in the plan, it may have been counted
// already, so nothing changes.
pub fn tick(edit home: Household, batch: Batch, row: Size) {
  claim if plan(old home) returns planned {
    if batch.is_to_cook() and can_tick(batch.cooked, home.now) and planned.has(batch) {
      is_counted_once(old home, home, batch)
    } else {
      identical(home, old home)
    }
  }

  if not batch.is_to_cook() or not can_tick(batch.cooked, home.now) { return }
  if not plan(home).has(batch) { return }

  shares = shares_of(batch)
  add_portions(edit home, batch, :fridge, batch.size - shares.frozen)
  add_portions(edit home, batch, :freezer, shares.frozen)
  if batch.pin is some(position) { home.remove_pin(position) }
  home.note_made(MadeJob {
    dish_id: batch.dish_id,
    dish: batch.dish,
    session: batch.cooked,
    portions: batch.size,
    shares,
    row,
  })
}

// The stock gains just the batch's portions, with the date of its session, which is today's.
// They're where its job said to put them, and the batch is no longer pinned.
spec fn is_counted_once(before: Household, after: Household, batch: Batch) -> Bool {
  frozen = portions_to_freeze(batch)
  after.now == before.now
    and batch.cooked.day == after.now.day
    and after.pins == pins_without(before, batch)
    and every lot: Lot {
      added = if lot.dish_id != batch.dish_id
          or lot.cooked_on != batch.cooked.day
          or not lot.former_recipes.is_empty() {
        0
      } else {
        match lot.place {
          :fridge => batch.size - frozen
          :freezer => frozen
          :thawed(_) => 0
        }
      }

      portions_like(after.stock, lot) == portions_like(before.stock, lot) + added
    }
}

fn add_portions(edit home: Household, batch: Batch, place: Place, portions: Int) {
  proved require home.dishes.has(batch.dish_id)
  claim every lot: Lot {
    is_added = lot.dish_id == batch.dish_id
      and lot.cooked_on == home.now.day
      and lot.place == place
      and lot.former_recipes.is_empty()
    portions_like(home.stock, lot)
      == portions_like(old home.stock, lot) + if is_added { portions } else { 0 }
  }

  if portions == 0 { return }
  home.add_lot(Lot { dish_id: batch.dish_id, cooked_on: home.now.day, place, portions })
}
