// As time passes, the page takes it that each session went as planned. What was cooked becomes
// stock, with its date, so a later change to the menu can't rewrite what has happened.
import ./batch { Batch, Serving }
import ./calendar { Session, morning, week_of }
import ./household { Household, Lot, portions_like }
import ./keeping { Place }
import ./planner { plan }

// This goes a session at a time, so the result doesn't depend on how often the page is opened. If
// the clock has gone back, nothing changes.
pub fn caught_up(take home: Household, now: Session) -> Household {
  claim result.now == max(now, old home.now)
  claim has_same_entries(old home, result)

  // However long the page was closed, no portion becomes newer or goes back into the freezer.
  claim every lot in result.stock { is_accounted_for(old home, lot) }

  while home.now < now {
    invariant old home.now <= home.now <= max(now, old home.now)
    invariant has_same_entries(old home, home)
    invariant every lot in home.stock { is_accounted_for(old home, lot) }

    advance(edit home, now)
  }

  home
}

// Ends one session, or else skips a stretch in which the plan has nothing to do.
fn advance(edit home: Household, limit: Session) {
  proved require home.now < limit
  claim old home.now < home.now <= limit and has_same_entries(old home, home)
  claim every lot in home.stock { is_accounted_for(old home, lot) }
  claim if plan(old home) returns batches {
    (home.now == (old home.now).next() and is_stock_after(batches, old home.now, home.stock))
      or (home.stock == old home.stock
        and every batch in batches { is_idle_until(batch, home.now) })
  }

  next_work = next_prep_session(home) else limit
  if next_work > home.now {
    return home.move_on(min(next_work, limit), copy home.stock, [])
  }

  batches = plan(home)
  cooked = batches.filter(batch => batch.is_cooked_at(home.now)).map(batch => batch.dish_id)
  home.move_on(home.now.next(), stock_after(batches, home.now), cooked)
}

// None of it is cooked, thawed or packed before that session.
spec fn is_idle_until(batch: Batch, session: Session) -> Bool {
  (batch.stocked_in is not none or batch.cooked >= session)
    and every serving in batch.servings { morning(serving.cell.box.day) > session }
}

spec fn has_same_entries(before: Household, after: Household) -> Bool {
  identical(after.menu, before.menu)
    and identical(after.dishes, before.dishes)
    and identical(after.children, before.children)
    and identical(after.days_off, before.days_off)
    and after.limits == before.limits
}

// The lot has been cooked since, or else it was in the stock before.
spec fn is_accounted_for(before: Household, lot: Lot) -> Bool {
  lot.cooked_on >= before.now.day or any earlier in before.stock { comes_from(earlier, lot) }
}

spec fn comes_from(earlier: Lot, lot: Lot) -> Bool {
  lot.dish_id == earlier.dish_id
    and lot.cooked_on == earlier.cooked_on
    and (lot.place == earlier.place or (earlier.place is :freezer and lot.place is :thawed(_)))
}

// Nothing is cooked or thawed before the Sunday of the first week that has a box to pack.
fn next_prep_session(home: Household) -> Session? {
  claim every cell, _ in home.menu {
    home.is_past(cell.box.day)
      or (result is some(first) and first <= week_of(cell.box.day).prep_session())
  }

  days = home.menu.keys().map(cell => cell.box.day).filter(day => not home.is_past(day))
  week_of(try days.min()).prep_session()
}

// For each dish, date and place, the stock has just the portions that are left there of the batches
// that have been cooked.
spec fn is_stock_after(batches: [Batch], session: Session, stock: [Lot]) -> Bool {
  every lot: Lot {
    portions_like(stock, lot) == batches.sum(batch => left_like(batch, session, lot))
  }
}

spec fn left_like(batch: Batch, session: Session, lot: Lot) -> Int {
  is_same_cooking = batch.dish_id == lot.dish_id and batch.cooked.day == lot.cooked_on
  if is_made_by(batch, session) and is_same_cooking {
    left_in(batch, session, lot.place)
  } else {
    0
  }
}

spec fn is_made_by(batch: Batch, session: Session) -> Bool {
  batch.stocked_in is not none or batch.cooked == session
}

spec fn is_left_of(batch: Batch, session: Session, lot: Lot) -> Bool {
  lot.dish_id == batch.dish_id
    and lot.cooked_on == batch.cooked.day
    and if batch.stocked_in is some(place) {
      lot.place == place or (place is :freezer and lot.place == :thawed(session.day))
    }
}

fn stock_after(batches: [Batch], session: Session) -> List<Lot> {
  claim is_stock_after(batches, session, result)
  claim every lot in result {
    any batch in batches {
      is_made_by(batch, session) and is_left_of(batch, session, lot)
    }
  }

  var stock = List<Lot>()
  for i, batch in batches {
    invariant is_stock_after(batches[..i], session, stock)
    invariant every lot in stock {
      any it in batches { is_made_by(it, session) and is_left_of(it, session, lot) }
    }

    if not batch.is_to_cook() or batch.cooked == session {
      stock.append(left_after(batch, session))
    }
  }

  stock
}

// What remains of a batch once the session is over.
fn left_after(batch: Batch, session: Session) -> List<Lot> {
  // Each portion was packed in this session or is still there, and none gets a newer date.
  claim result.sum(lot => lot.portions)
    == batch.size - batch.servings.count(it => place_after(batch, it, session) is none)
  claim every lot in result {
    lot.dish_id == batch.dish_id and lot.cooked_on == batch.cooked.day
  }

  claim every place: Place { portions_in(result, place) == left_in(batch, session, place) }

  // Stock never changes its place, other than to thaw.
  claim if batch.stocked_in is some(place) {
    every lot in result {
      lot.place == place or (place is :freezer and lot.place == :thawed(session.day))
    }
  }

  var lots = List<Lot>()
  places = places_after(batch, session)
  for i, place in places {
    invariant lots.sum(lot => lot.portions) == i
    invariant every other: Place {
      portions_in(lots, other) == places[..i].count(it => it == other)
    }

    invariant every lot in lots { places.has(lot.place) }

    if lots.find_where(lot => lot.place == place) is some(position) {
      lots[position].portions += 1
    } else {
      lots.push(Lot { dish_id: batch.dish_id, cooked_on: batch.cooked.day, place, portions: 1 })
    }
  }

  lots
}

// Where each portion that's left will be.
fn places_after(batch: Batch, session: Session) -> List<Place> {
  claim result.size
    == batch.size - batch.servings.count(it => place_after(batch, it, session) is none)
  claim every place: Place {
    result.count(it => it == place) == left_in(batch, session, place)
  }

  claim if batch.stocked_in is some(place) {
    every it in result {
      it == place or (place is :freezer and it == :thawed(session.day))
    }
  }

  var places = List.filled(batch.spare(), batch.spare_place())
  for i, serving in batch.servings {
    invariant places.size
      == batch.spare()
        + i
        - batch.servings[..i].count(it => place_after(batch, it, session) is none)
    invariant every place: Place {
      places.count(it => it == place)
        == spare_in(batch, place)
          + batch.servings[..i].count(it => place_after(batch, it, session) == place)
    }

    if is_packed_at(serving, session) { continue }
    is_thawed =
      serving.place is :freezer and batch.thaw_session(serving.cell.box.day, session) == session
    places.push(if is_thawed { :thawed(session.day) } else { serving.place })
  }

  places
}

fn is_packed_at(serving: Serving, session: Session) -> Bool {
  morning(serving.cell.box.day) == session
}

// Where the portion for a box is once the session is over, or none if it has been packed. It stays
// where it was, unless it comes out of the freezer tonight for tomorrow's box.
spec fn place_after(batch: Batch, serving: Serving, session: Session) -> Place? {
  day = serving.cell.box.day
  if day == session.day and not session.is_evening { return none }
  is_night_before = day == session.day + 1 and session.is_evening and batch.cooked < session
  if serving.place is :freezer and is_night_before and batch.dish.keeping.fridge_days > 0 {
    return :thawed(session.day)
  }

  serving.place
}

spec fn spare_in(batch: Batch, place: Place) -> Int {
  if batch.spare_place() == place { batch.size - batch.servings.size } else { 0 }
}

// How many of a batch's portions are in that place once the session is over.
pub spec fn left_in(batch: Batch, session: Session, place: Place) -> Int {
  spare_in(batch, place) + batch.servings.count(it => place_after(batch, it, session) == place)
}

spec fn portions_in(lots: [Lot], place: Place) -> Int {
  lots.sum(lot => if lot.place == place { lot.portions } else { 0 })
}
