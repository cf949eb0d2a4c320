// Moving the spare portions of a lot from the fridge to the freezer.
import ./batch { Batch }
import ./calendar { Day }
import ./dish { DishId }
import ./household { Household, Lot, changes_only_stock, portions_like }
import ./keeping { is_good_on }
import ./planner { plan }

// Freezing a portion that's past its fridge time would get it into a box after it had gone off, and
// one that keeps for fewer days in the freezer is better left where it is.
pub fn can_freeze_spare(batch: Batch, today: Day) -> Bool {
  claim result == may_freeze(batch, today)

  keeping = batch.dish.keeping
  batch.stocked_in is some(:fridge)
    and batch.spare() > 0
    and keeping.freezer_days is some(days)
    and days >= keeping.fridge_days
    and today <= batch.use_by()
}

spec fn may_freeze(batch: Batch, today: Day) -> Bool {
  batch.stocked_in is some(:fridge)
    and batch.servings.size < batch.size
    and batch.dish.keeping.freezer_days is some(days)
    and days >= batch.dish.keeping.fridge_days
    and is_good_on(batch.dish.keeping, batch.cooked.day, :fridge, today)
}

// The batch is passed as it was drawn, and its source tells it from a lot that's just like it. If
// it's no longer in the plan, nothing changes.
pub fn freeze_spare(edit home: Household, batch: Batch) {
  claim changes_only_stock(old home, home)
  claim if plan(old home) returns planned {
    if batch.source is :lot(position) and planned.has(batch) and may_freeze(batch, home.now.day) {
      has_frozen_all_but(old home.stock, home.stock, position, batch.servings.size)
    } else {
      home.stock == old home.stock
    }
  }

  // No portion is gained or lost, and none gets another date.
  claim every dish_id: DishId {
    every day: Day {
      portions_made(home.stock, dish_id, day) == portions_made(old home.stock, dish_id, day)
    }
  }

  // Nothing that has gone off, been thawed or doesn't suit freezing is ever moved.
  claim every lot in old home.stock {
    if portions_like(home.stock, lot) < portions_like(old home.stock, lot) {
      keeping = home.dishes[lot.dish_id].keeping
      lot.place is :fridge
        and home.now.day - lot.cooked_on <= keeping.fridge_days
        and keeping.freezer_days is not none
    }
  }

  // No portion's last day comes forward, so on any day at least as many are still good.
  claim every day: Day {
    portions_good_on(home, day) >= portions_good_on(old home, day)
  }

  :lot(position) = batch.source else return
  if not can_freeze_spare(batch, home.now.day) or not plan(home).has(batch) { return }
  home.freeze_from(position, batch.spare())
}

// Every other lot is as it was.
spec fn has_frozen_all_but(before: [Lot], after: [Lot], position: Size, kept: Int) -> Bool {
  lot = before.get(position) else return false
  frozen = Lot { ..lot, place: :freezer, portions: lot.portions - kept }
  after
    == if kept == 0 {
      before[..position] + [frozen] + before[position + 1..]
    } else {
      before[..position] + [Lot { ..lot, portions: kept }] + before[position + 1..] + [frozen]
    }
}

spec fn portions_made(stock: [Lot], dish_id: DishId, day: Day) -> Int {
  stock.sum(lot => if lot.dish_id == dish_id and lot.cooked_on == day { lot.portions } else { 0 })
}

spec fn portions_good_on(home: Household, day: Day) -> Int {
  home.stock.sum(lot => {
    keeping = home.dishes[lot.dish_id].keeping
    if is_good_on(keeping, lot.cooked_on, lot.place, day) { lot.portions } else { 0 }
  })
}
