// As time passes, the page takes it that each session went as planned. What was cooked becomes
// stock, with its date, so a later change to the menu can't rewrite what has happened.
import ./batch { Batch, Serving }
import ./calendar { Session, morning, week_of }
import ./household { Household, Lot }
import ./keeping { Place }
import ./planner { plan }

// This goes a session at a time, so the result doesn't depend on how often the page is opened. If
// the clock has gone back, nothing changes.
pub fn caught_up(take home: Household, now: Session) -> Household {
  while home.now < now {
    next_work = next_prep_session(home) else now
    if next_work > home.now {
      home.move_on(min(next_work, now), copy home.stock, [])
    } else {
      cooked = plan(home).filter(batch => batch.is_cooked_at(home.now)).map(batch => batch.dish_id)
      home.move_on(home.now.next(), stock_after_session(home), cooked)
    }
  }

  home
}

// Nothing is cooked or thawed before the Sunday of the first week that has a box to pack.
fn next_prep_session(home: Household) -> Session? {
  days = home.menu.keys().map(cell => cell.box.day).filter(day => not home.is_past(day))
  week_of(try days.min()).prep_session()
}

fn stock_after_session(home: Household) -> List<Lot> {
  claim every lot in result {
    home.dishes.has(lot.dish_id) and lot.cooked_on <= home.now.day
  }

  var stock = List<Lot>()
  for batch in plan(home) {
    if not batch.is_to_cook() or batch.cooked == home.now {
      stock.append(left_after(batch, home.now))
    }
  }

  stock
}

// What remains of a batch once the session is over.
fn left_after(batch: Batch, session: Session) -> List<Lot> {
  // Each portion was packed in this session or is still there, and none gets a newer date.
  claim result.sum(lot => lot.portions)
    == batch.size - batch.servings.count(it => is_packed_at(it, session))
  claim every lot in result {
    lot.dish_id == batch.dish_id and lot.cooked_on == batch.cooked.day
  }

  var lots = List<Lot>()
  for i, place in places_after(batch, session) {
    invariant lots.sum(lot => lot.portions) == i

    if lots.find_where(lot => lot.place == place) is some(position) {
      lots[position].portions += 1
    } else {
      lots.push(Lot { dish_id: batch.dish_id, cooked_on: batch.cooked.day, place, portions: 1 })
    }
  }

  lots
}

// Where each portion that's left will be.
fn places_after(batch: Batch, session: Session) -> List<Place> {
  claim result.size == batch.size - batch.servings.count(it => is_packed_at(it, session))

  var places = List.filled(batch.spare(), batch.spare_place())
  for i, serving in batch.servings {
    invariant places.size
      == batch.spare() + i - batch.servings[..i].count(it => is_packed_at(it, session))

    if is_packed_at(serving, session) { continue }
    is_thawed =
      serving.place is :freezer and batch.thaw_session(serving.cell.box.day, session) == session
    places.push(if is_thawed { :thawed(session.day) } else { serving.place })
  }

  places
}

fn is_packed_at(serving: Serving, session: Session) -> Bool {
  morning(serving.cell.box.day) == session
}
