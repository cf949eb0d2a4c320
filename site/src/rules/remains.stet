// What's left of the batches once a session is over, and where it is.
import ./batch { Batch, Serving }
import ./calendar { Session, morning }
import ./household { Lot, portions_like }
import ./keeping { Place }
import ./planner { portions_in_stock, portions_on, portions_pinned }

pub fn stock_after(batches: [Batch], session: Session) -> List<Lot> {
  claim is_stock_after(batches, session, result)
  claim result.sum(lot => lot.portions)
    >= portions_in_stock(batches) + portions_pinned(batches, session) - packed_at(batches, session)
  claim every lot in result {
    any batch in batches {
      is_made_by(batch, session) and is_left_of(batch, session, lot)
    }
  }

  var stock = List<Lot>()
  for i, batch in batches {
    invariant is_stock_after(batches[..i], session, stock)
    invariant stock.sum(lot => lot.portions)
      >= portions_in_stock(batches[..i])
        + portions_pinned(batches[..i], session)
        - packed_at(batches[..i], session)
    invariant every lot in stock {
      any it in batches { is_made_by(it, session) and is_left_of(it, session, lot) }
    }

    if not batch.is_to_cook() or batch.cooked == session {
      stock.append(left_after(batch, session))
    }
  }

  stock
}

// For each dish, date, place and list of former recipes, the stock has just the portions that are
// left there of the batches that have been cooked.
pub spec fn is_stock_after(batches: [Batch], session: Session, stock: [Lot]) -> Bool {
  every lot: Lot {
    portions_like(stock, lot) == batches.sum(batch => left_like(batch, session, lot))
  }
}

spec fn left_like(batch: Batch, session: Session, lot: Lot) -> Int {
  is_same_cooking = batch.dish_id == lot.dish_id
    and batch.cooked.day == lot.cooked_on
    and batch.former_recipes == lot.former_recipes
  if is_made_by(batch, session) and is_same_cooking {
    left_in(batch, session, lot.place)
  } else {
    0
  }
}

spec fn is_made_by(batch: Batch, session: Session) -> Bool {
  batch.stocked_in is not none or batch.cooked == session
}

spec fn is_left_of(batch: Batch, session: Session, lot: Lot) -> Bool {
  lot.dish_id == batch.dish_id
    and lot.cooked_on == batch.cooked.day
    and lot.former_recipes == batch.former_recipes
    and if batch.stocked_in is some(place) {
      lot.place == place or (place is :freezer and lot.place == :thawed(session.day))
    }
}

pub spec fn packed_at(batches: [Batch], session: Session) -> Int {
  if session.is_evening { 0 } else { portions_on(batches, session.day) }
}

// What remains of a batch once the session is over.
fn left_after(batch: Batch, session: Session) -> List<Lot> {
  // Each portion was packed in this session or is still there, and none gets a newer date.
  claim result.sum(lot => lot.portions)
    == batch.size - batch.servings.count(it => place_after(batch, it, session) is none)
  claim every lot in result {
    lot.dish_id == batch.dish_id
      and lot.cooked_on == batch.cooked.day
      and lot.former_recipes == batch.former_recipes
  }

  claim every place: Place { portions_in(result, place) == left_in(batch, session, place) }

  // Stock never changes its place, other than to thaw.
  claim if batch.stocked_in is some(place) {
    every lot in result {
      lot.place == place or (place is :freezer and lot.place == :thawed(session.day))
    }
  }

  var lots = List<Lot>()
  places = places_after(batch, session)
  for i, place in places {
    invariant lots.sum(lot => lot.portions) == i
    invariant every other: Place {
      portions_in(lots, other) == places[..i].count(it => it == other)
    }

    if lots.find_where(lot => lot.place == place) is some(position) {
      lots[position].portions += 1
    } else {
      lots.push(Lot {
        dish_id: batch.dish_id,
        cooked_on: batch.cooked.day,
        place,
        portions: 1,
        former_recipes: batch.former_recipes,
      })
    }
  }

  lots
}

// Where each portion that's left will be.
fn places_after(batch: Batch, session: Session) -> List<Place> {
  claim result.size
    == batch.size - batch.servings.count(it => place_after(batch, it, session) is none)
  claim every place: Place {
    result.count(it => it == place) == left_in(batch, session, place)
  }

  claim if batch.stocked_in is some(place) {
    every it in result {
      it == place or (place is :freezer and it == :thawed(session.day))
    }
  }

  var places = List.filled(batch.spare(), batch.spare_place())
  for i, serving in batch.servings {
    invariant places.size
      == batch.spare()
        + i
        - batch.servings[..i].count(it => place_after(batch, it, session) is none)
    invariant every place: Place {
      places.count(it => it == place)
        == spare_in(batch, place)
          + batch.servings[..i].count(it => place_after(batch, it, session) == place)
    }

    if is_packed_at(serving, session) { continue }
    is_thawed =
      serving.place is :freezer and batch.thaw_session(serving.cell.box.day, session) == session
    places.push(if is_thawed { :thawed(session.day) } else { serving.place })
  }

  places
}

fn is_packed_at(serving: Serving, session: Session) -> Bool {
  morning(serving.cell.box.day) == session
}

// Where the portion for a box is once the session is over, or none if it has been packed. It stays
// where it was, unless it comes out of the freezer tonight for tomorrow's box.
spec fn place_after(batch: Batch, serving: Serving, session: Session) -> Place? {
  day = serving.cell.box.day
  if day == session.day and not session.is_evening { return none }
  is_night_before = day == session.day + 1 and session.is_evening and batch.cooked < session
  if serving.place is :freezer and is_night_before and batch.dish.keeping.fridge_days > 0 {
    return :thawed(session.day)
  }

  serving.place
}

spec fn spare_in(batch: Batch, place: Place) -> Int {
  if batch.spare_place() == place { batch.size - batch.servings.size } else { 0 }
}

// How many of a batch's portions are in that place once the session is over.
pub spec fn left_in(batch: Batch, session: Session, place: Place) -> Int {
  spare_in(batch, place) + batch.servings.count(it => place_after(batch, it, session) == place)
}

spec fn portions_in(lots: [Lot], place: Place) -> Int {
  lots.sum(lot => if lot.place == place { lot.portions } else { 0 })
}
