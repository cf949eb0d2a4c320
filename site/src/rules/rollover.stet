// As time passes, the page takes it that each session went as planned. What was cooked becomes
// stock, with its date, so a later change to the menu can't rewrite what has happened.
import ./batch { Batch }
import ./calendar { Session, morning, week_of }
import ./household { Household, Lot, Pin }
import ./made { MadeJob }
import ./planner { follows, is_cooked_when_needed, plan, portions_due }
import ./remains { is_stock_after, packed_at, stock_after }

// This goes a session at a time, so the result doesn't depend on how often the page is opened. If
// the clock has gone back, nothing changes.
pub fn caught_up(take home: Household, now: Session) -> Household {
  claim result.now == max(now, old home.now)
  claim has_same_entries(old home, result)

  // However long the page was closed, a lot from before that day keeps its date, its former
  // recipes, and its place unless it's thawed. `advance` says exactly what each step does to all of
  // them.
  claim every lot in result.stock { is_accounted_for(old home, lot) }

  // No portion leaves the stock, even once it has gone off, unless a box takes it.
  // Those of each pin whose session has gone join them, and the other pins stay as they were.
  claim portions_so_far(result) >= portions_so_far(old home)
  claim keeps_what_is_ahead(old home, result)

  while home.now < now {
    invariant old home.now <= home.now <= max(now, old home.now)

    // Each step drops the pins and ticks that it passes, which comes to dropping them all at once.
    invariant keeps_what_is_ahead(old home, home)

    spec earlier = home.now
    advance(edit home, now)
    proof drop_in_two_steps((old home).pins, (old home).made, earlier, home.now)
  }

  home
}

// Ends one session, or else skips a stretch in which the plan has nothing to do.
fn advance(edit home: Household, limit: Session) {
  proved require home.now < limit
  claim old home.now < home.now <= limit and has_same_entries(old home, home)
  claim keeps_what_is_ahead(old home, home)
  claim every lot in home.stock { is_accounted_for(old home, lot) }
  claim portions_so_far(home) >= portions_so_far(old home)
  claim if plan(old home) returns batches {
    (home.now == (old home.now).next() and is_stock_after(batches, old home.now, home.stock))
      or (home.stock == old home.stock
        and every batch in batches { is_idle_until(batch, home.now) })
  }

  next_work = next_work_by(home, next_pin_by(home, limit))
  if next_work > home.now {
    home.move_on(next_work, copy home.stock, [])
  } else {
    end_session(edit home)
  }
}

fn end_session(edit home: Household) {
  claim home.now == (old home.now).next() and has_same_entries(old home, home)
  claim keeps_what_is_ahead(old home, home)
  claim every lot in home.stock { is_accounted_for(old home, lot) }
  claim portions_so_far(home) >= portions_so_far(old home)
  claim if plan(old home) returns batches { is_stock_after(batches, old home.now, home.stock) }

  batches = plan(home)
  cooked = batches.filter(batch => batch.is_cooked_at(home.now))
  used = cooked.flat_map(batch => batch.dish.measures_for(batch.size))
  home.move_on(home.now.next(), stock_after(batches, home.now), used)

  // The pinned portions move into the stock, and the packed ones out of it.
  prove home.pins.sum(pin => pin.portions)
    == (old home).pins.sum(pin => pin.portions) - portions_due(old home)
  prove portions_packed(home) == portions_packed(old home) + packed_at(batches, old home.now)
  prove home.stock.sum(lot => lot.portions)
    >= (old home).stock.sum(lot => lot.portions)
      + portions_due(old home)
      - packed_at(batches, old home.now)
}

fn next_pin_by(home: Household, limit: Session) -> Session {
  min(home.pins.map(pin => pin.session).min() else limit, limit)
}

// Pins aside, nothing is cooked or thawed before the Sunday of the first week that has a box to
// pack.
fn next_work_by(home: Household, limit: Session) -> Session {
  claim result <= limit
  claim every cell, _ in home.menu { home.is_past(cell.box.day) or morning(cell.box.day) > result }
  claim every batch: Batch {
    if not batch.is_pinned() and follows(home, batch) and is_cooked_when_needed(batch) {
      is_idle_until(batch, result)
    }
  }

  days = home.menu.keys().map(cell => cell.box.day).filter(day => not home.is_past(day))
  min(week_of(days.min() else return limit).prep_session(), limit)
}

// None of it is cooked, thawed or packed before that session.
spec fn is_idle_until(batch: Batch, session: Session) -> Bool {
  (batch.stocked_in is not none or batch.cooked >= session)
    and every serving in batch.servings { morning(serving.cell.box.day) > session }
}

// Those in stock, those that are pinned, and those that have gone into a box.
spec fn portions_so_far(home: Household) -> Int {
  home.stock.sum(lot => lot.portions) + home.pins.sum(pin => pin.portions) + portions_packed(home)
}

spec fn portions_packed(home: Household) -> Int {
  home.menu.keys().count(cell => morning(cell.box.day) < home.now)
}

// A pin or a ticked job goes when its session ends, and not before.
spec fn keeps_what_is_ahead(before: Household, after: Household) -> Bool {
  after.pins == before.pins.filter(pin => pin.session >= after.now)
    and identical(after.made, before.made.filter(job => job.session >= after.now))
}

proof fn drop_in_two_steps(pins: [Pin], made: [MadeJob], first: Session, second: Session) {
  require first <= second
  claim pins.filter(it => it.session >= first).filter(it => it.session >= second)
    == pins.filter(it => it.session >= second)
  claim identical(
    made.filter(it => it.session >= first).filter(it => it.session >= second),
    made.filter(it => it.session >= second),
  )

  if pins.size > 0 {
    drop_in_two_steps(pins[..pins.size - 1], made, first, second)
  }

  if made.size > 0 {
    drop_in_two_steps(pins, made[..made.size - 1], first, second)
  }
}

spec fn has_same_entries(before: Household, after: Household) -> Bool {
  identical(after.menu, before.menu)
    and identical(after.dishes, before.dishes)
    and identical(after.children, before.children)
    and identical(after.days_off, before.days_off)
    and after.limits == before.limits
    and identical(after.own_minutes, before.own_minutes)
}

// The lot is from that day or a later one, or else it was in the stock before.
spec fn is_accounted_for(before: Household, lot: Lot) -> Bool {
  lot.cooked_on >= before.now.day or any earlier in before.stock { comes_from(earlier, lot) }
}

spec fn comes_from(earlier: Lot, lot: Lot) -> Bool {
  lot.dish_id == earlier.dish_id
    and lot.cooked_on == earlier.cooked_on
    and lot.former_recipes == earlier.former_recipes
    and (lot.place == earlier.place or (earlier.place is :freezer and lot.place is :thawed(_)))
}
