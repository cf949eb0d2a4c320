// The portions that are in the fridge and the freezer.
part of household

// A lot can't have been cooked in the future.
pub fn Household.add_lot(edit self, lot: Lot) {
  spec is_possible = old @dishes.has(lot.dish_id) and lot.cooked_on <= old @now.day
  claim @stock == if is_possible { old @stock + [lot] } else { old @stock }

  if @dishes.has(lot.dish_id) and lot.cooked_on <= @now.day { @stock.push(lot) }
}

// Corrects the stock, for portions that were eaten or were never made.
pub fn Household.take_from(edit self, lot: Lot, portions: BatchSize) {
  // Just that many go, and they're like that lot.
  spec taken = if (old @stock).has(lot) { min(portions, lot.portions) } else { 0 }
  claim every other: Lot {
    portions_like(@stock, other)
      == portions_like(old @stock, other) - if is_like(lot, other) { taken } else { 0 }
  }

  position = @stock.find(lot) else return
  if portions < lot.portions {
    @stock[position].portions -= portions
  } else {
    _ = @stock.remove(position)
  }
}

// Moves some of the lot at that position to the freezer, as a lot of their own.
pub fn Household.freeze_from(edit self, position: Size, portions: BatchSize) {
  proved require position < @stock.size and portions <= @stock[position].portions

  if portions == @stock[position].portions {
    @stock[position].place = :freezer
  } else {
    @stock[position].portions -= portions
    @stock.push(Lot { ..@stock[position], place: :freezer, portions })
  }
}

// Whether it's too late for a lot to go into any box.
pub fn Household.is_expired(self, lot: Lot) -> Bool {
  claim if @now.next_school_day() returns day {
    result == not is_good_on(@dishes[lot.dish_id].keeping, lot.cooked_on, lot.place, day)
  }

  last_day = @dishes[lot.dish_id].keeping.last_day(lot.cooked_on, lot.place) else return true
  last_day < @now.next_school_day()
}

pub fn Household.discard_expired(edit self) {
  claim @stock == (old @stock).filter(lot => not (old self).is_expired(lot))

  // Nothing is thrown out that could still have gone into a box.
  claim every lot in old @stock {
    every day: Day {
      if is_school_day(day)
          and not @is_past(day)
          and is_good_on(@dishes[lot.dish_id].keeping, lot.cooked_on, lot.place, day) {
        @stock.has(lot)
      }
    }
  }

  @stock = @stock.filter(lot => not @is_expired(lot))
}

pub spec fn is_like(lot: Lot, other: Lot) -> Bool {
  lot.dish_id == other.dish_id
    and lot.cooked_on == other.cooked_on
    and lot.place == other.place
    and lot.former_recipes == other.former_recipes
}

// How many of the portions have that lot's dish, date, place and former recipes.
pub spec fn portions_like(stock: [Lot], other: Lot) -> Int {
  stock.sum(lot => if is_like(lot, other) { lot.portions } else { 0 })
}

pub spec fn changes_only_stock(before: Household, after: Household) -> Bool {
  identical(after, Household { ..before, stock: after.stock })
}
