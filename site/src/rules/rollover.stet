// As time passes, the page takes it that each session went as planned. What was cooked becomes
// stock, with its date, so a later change to the menu can't rewrite what has happened.
import ./batch { Batch, Serving }
import ./calendar { Session, morning, week_of }
import ./household { Household, Lot }
import ./keeping { Place }
import ./planner { plan }

// This goes a session at a time, so the result doesn't depend on how often the page is opened. If
// the clock has gone back, nothing changes.
pub fn caught_up(take home: Household, now: Session) -> Household {
  while home.now < now {
    next_work = next_prep_session(home) else now
    if next_work > home.now {
      home.move_on(min(next_work, now), copy home.stock, [])
    } else {
      cooked = plan(home).filter(batch => batch.is_cooked_at(home.now)).map(batch => batch.dish_id)
      home.move_on(home.now.next(), stock_after_session(home), cooked)
    }
  }

  home
}

// Nothing is cooked or thawed before the Sunday of the first week that has a box to pack.
fn next_prep_session(home: Household) -> Session? {
  days = home.menu.keys().map(cell => cell.box.day).filter(day => not home.is_past(day))
  week_of(try days.min()).prep_session()
}

fn stock_after_session(home: Household) -> List<Lot> {
  claim every lot in result {
    home.dishes.has(lot.dish_id) and lot.cooked_on <= home.now.day
  }

  var stock = List<Lot>()
  for batch in plan(home) {
    if not batch.is_to_cook() or batch.cooked == home.now {
      stock.append(left_after(batch, home.now))
    }
  }

  stock
}

// What remains of a batch once the session is over.
fn left_after(batch: Batch, session: Session) -> List<Lot> {
  // Each portion was packed in this session or is still there, and none gets a newer date.
  claim result.sum(lot => lot.portions)
    == batch.size - batch.servings.count(it => place_after(batch, it, session) is none)
  claim every lot in result {
    lot.dish_id == batch.dish_id and lot.cooked_on == batch.cooked.day
  }

  claim every place: Place { portions_in(result, place) == left_in(batch, session, place) }

  // Stock never changes its place, other than to thaw.
  claim if batch.stocked_in is some(place) {
    every lot in result {
      lot.place == place or (place is :freezer and lot.place == :thawed(session.day))
    }
  }

  var lots = List<Lot>()
  places = places_after(batch, session)
  for i, place in places {
    invariant lots.sum(lot => lot.portions) == i
    invariant every other: Place {
      portions_in(lots, other) == places[..i].count(it => it == other)
    }

    invariant every lot in lots { places.has(lot.place) }

    if lots.find_where(lot => lot.place == place) is some(position) {
      lots[position].portions += 1
    } else {
      lots.push(Lot { dish_id: batch.dish_id, cooked_on: batch.cooked.day, place, portions: 1 })
    }
  }

  lots
}

// Where each portion that's left will be.
fn places_after(batch: Batch, session: Session) -> List<Place> {
  claim result.size
    == batch.size - batch.servings.count(it => place_after(batch, it, session) is none)
  claim every place: Place {
    result.count(it => it == place) == left_in(batch, session, place)
  }

  claim if batch.stocked_in is some(place) {
    every it in result {
      it == place or (place is :freezer and it == :thawed(session.day))
    }
  }

  var places = List.filled(batch.spare(), batch.spare_place())
  for i, serving in batch.servings {
    invariant places.size
      == batch.spare()
        + i
        - batch.servings[..i].count(it => place_after(batch, it, session) is none)
    invariant every place: Place {
      places.count(it => it == place)
        == spare_in(batch, place)
          + batch.servings[..i].count(it => place_after(batch, it, session) == place)
    }

    if is_packed_at(serving, session) { continue }
    is_thawed =
      serving.place is :freezer and batch.thaw_session(serving.cell.box.day, session) == session
    places.push(if is_thawed { :thawed(session.day) } else { serving.place })
  }

  places
}

fn is_packed_at(serving: Serving, session: Session) -> Bool {
  morning(serving.cell.box.day) == session
}

// Where the portion for a box is once the session is over, or none if it has been packed. It stays
// where it was, unless it comes out of the freezer tonight for tomorrow's box.
spec fn place_after(batch: Batch, serving: Serving, session: Session) -> Place? {
  day = serving.cell.box.day
  if day == session.day and not session.is_evening { return none }
  is_night_before = day == session.day + 1 and session.is_evening and batch.cooked < session
  if serving.place is :freezer and is_night_before and batch.dish.keeping.fridge_days > 0 {
    return :thawed(session.day)
  }

  serving.place
}

spec fn spare_in(batch: Batch, place: Place) -> Int {
  if batch.spare_place() == place { batch.size - batch.servings.size } else { 0 }
}

// How many of a batch's portions are in that place once the session is over.
spec fn left_in(batch: Batch, session: Session, place: Place) -> Int {
  spare_in(batch, place) + batch.servings.count(it => place_after(batch, it, session) == place)
}

spec fn portions_in(lots: [Lot], place: Place) -> Int {
  lots.sum(lot => if lot.place == place { lot.portions } else { 0 })
}
