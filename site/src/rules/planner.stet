// Turns the menu into batches: those that are in stock, those that are pinned, and then the page's
// own.
import ./batch { Batch, is_safe }
import ./calendar { Day, Session, is_from_sunday_on, morning }
import ./dish { DishId }
import ./holds { holders_in, is_kept_from, put_off_from }
import ./household { Household, Lot, Pin }
import ./lunchbox { Cell }
import ./source { Source }
import ./timing { best_session, has_no_time_for }
import ./workload { minutes_available }

pub fn plan(home: Household) -> List<Batch> {
  // Each cell that has yet to be packed gets exactly one portion, and no other cell gets any.
  claim every cell: Cell { portions_for(result, cell) == Int(is_to_pack(home, cell)) }
  claim every day: Day { portions_on(result, day) == cells_to_pack_on(home, day) }

  // It's a portion of the dish that was typed there, and it's safe by the times that were entered.
  claim every batch in result { follows(home, batch) }

  // The page adds no batch without a box to go into, or before the Sunday of that box's week.
  claim every batch in result { is_cooked_when_needed(batch) }

  // Each lot has one batch, as it is in the stock, and each pin has one, in its session and at its
  // size. Any other batch is the page's own, and has to be cooked.
  claim has_each_source_once(home, result)
  claim every batch in result { matches_source(home, batch) }
  claim portions_in_stock(result) == home.stock.sum(lot => lot.portions)
  claim portions_pinned(result, home.now) == portions_due(home)

  // The page adds a batch only for a box that no batch before it has a good portion to spare for,
  // unless that one is from the day of a tick that put the box off.
  claim every i, batch in result {
    batch.source is not :page or every j in 0..i { not could_replace(home, result[j], batch) }
  }

  // It cooks in a session with 0 minutes only if that box leaves it no other.
  claim every batch in result { respects_time_off(home, batch) }

  var batches = given_batches(home)
  holders = holders_in(home, batches)
  cells = cells_to_fill(home, holders)
  for i, cell in cells {
    invariant every other: Cell {
      portions_for(batches, other) == cells[..i].count(it => it == other)
    }

    invariant every day: Day {
      portions_on(batches, day) == cells[..i].count(it => it.box.day == day)
    }

    invariant every batch in batches { follows(home, batch) }
    invariant every batch in batches { is_cooked_when_needed(batch) }
    invariant has_each_source_once(home, batches)
    invariant every batch in batches { matches_source(home, batch) }
    invariant portions_in_stock(batches) == home.stock.sum(lot => lot.portions)
    invariant portions_pinned(batches, home.now) == portions_due(home)
    invariant every j, batch in batches {
      batch.source is not :page or every k in 0..j { not could_replace(home, batches[k], batch) }
    }

    invariant every batch in batches { respects_time_off(home, batch) }

    dish_id = home.menu[cell]
    if first_to_use(home, batches, dish_id, cell, holders.get(cell)) is some(position) {
      batches[position].serve(cell)
    } else {
      dish = home.dishes[dish_id]
      days = days_needing(home, cells[i..], dish_id)
      session = best_session(home, batches, dish, cell.box.day, days, put_off_from(home, cell))
      var batch = Batch.to_cook(dish_id, dish, session)
      batch.serve(cell)
      batches.push(batch)
    }
  }

  batches
}

// Those that are there whatever the menu is: the stock, and then the pins.
fn given_batches(home: Household) -> List<Batch> {
  claim has_each_source_once(home, result)
  claim every batch in result { batch.source is not :page and matches_source(home, batch) }
  claim every batch in result { batch.servings.is_empty() and follows(home, batch) }
  claim portions_in_stock(result) == home.stock.sum(lot => lot.portions)
  claim portions_pinned(result, home.now) == portions_due(home)

  var batches = List<Batch>()
  for i, lot in home.stock {
    batches.push(Batch.in_stock(lot, i, home.dishes[lot.dish_id]))
  }

  for i, pin in home.pins { batches.push(Batch.pinned(pin, i, home.dishes[pin.dish_id])) }
  batches
}

spec fn is_to_pack(home: Household, cell: Cell) -> Bool {
  home.menu.has(cell) and morning(cell.box.day) >= home.now
}

spec fn portions_for(batches: [Batch], cell: Cell) -> Int {
  batches.sum(batch => batch.servings.count(serving => serving.cell == cell))
}

pub spec fn portions_on(batches: [Batch], day: Day) -> Int {
  batches.sum(batch => batch.servings.count(serving => serving.cell.box.day == day))
}

pub spec fn portions_in_stock(batches: [Batch]) -> Int {
  batches.sum(batch => if batch.stocked_in is none { 0 } else { batch.size })
}

pub spec fn portions_pinned(batches: [Batch], session: Session) -> Int {
  batches.sum(batch => if batch.is_pinned() and batch.is_cooked_at(session) {
    Int(batch.size)
  } else {
    0
  })
}

// Those that are pinned to the current session.
pub spec fn portions_due(home: Household) -> Int {
  home.pins.sum(pin => if pin.session == home.now { Int(pin.portions) } else { 0 })
}

spec fn cells_to_pack_on(home: Household, day: Day) -> Int {
  home.menu.keys().count(cell => cell.box.day == day and morning(day) >= home.now)
}

pub spec fn follows(home: Household, batch: Batch) -> Bool {
  home.dishes.get(batch.dish_id) == batch.dish
    and (if batch.is_to_cook() {
      batch.cooked >= home.now and (batch.is_pinned() or batch.size == batch.dish.batch_size)
    } else {
      true
    })
    and every serving in batch.servings {
      home.menu.get(serving.cell) == batch.dish_id
        and morning(serving.cell.box.day) >= home.now
        and is_safe(batch.dish.keeping, batch.cooked, serving.place, serving.cell.box.day)
    }
}

pub spec fn is_cooked_when_needed(batch: Batch) -> Bool {
  if batch.source is :page {
    batch.servings.first() is some(first) and is_from_sunday_on(batch.cooked, first.cell.box.day)
  }
}

spec fn has_each_source_once(home: Household, batches: [Batch]) -> Bool {
  batches.size >= home.stock.size + home.pins.size
    and every i, batch in batches { batch.source.belongs_at(i, home.stock.size, home.pins.size) }
}

spec fn matches_source(home: Household, batch: Batch) -> Bool {
  match batch.source {
    :lot(position) => home.stock.get(position) is some(lot) and is_lot(batch, lot)
    :pin(position) => home.pins.get(position) is some(pin) and is_pin(batch, pin)
    :page => batch.is_to_cook()
  }
}

spec fn is_lot(batch: Batch, lot: Lot) -> Bool {
  batch.dish_id == lot.dish_id
    and batch.cooked.day == lot.cooked_on
    and batch.size == lot.portions
    and batch.stocked_in == lot.place
    and batch.former_recipes == lot.former_recipes
}

spec fn is_pin(batch: Batch, pin: Pin) -> Bool {
  batch.dish_id == pin.dish_id
    and batch.cooked == pin.session
    and batch.size == pin.portions
    and batch.stocked_in is none
}

spec fn could_replace(home: Household, other: Batch, batch: Batch) -> Bool {
  other.dish_id == batch.dish_id
    and other.servings.size < other.size
    and batch.servings.first() is some(first)
    and is_safe(other.dish.keeping, other.cooked, other.spare_place(), first.cell.box.day)
    and not is_kept_from(home, other, first.cell)
}

spec fn respects_time_off(home: Household, batch: Batch) -> Bool {
  if batch.source is :page and minutes_available(home, batch.cooked) == 0 {
    batch.servings.first() is some(first) and has_no_time_for(home, batch.dish, first.cell.box.day)
  }
}

// The cells with the fewest choices of session go first, and the others are fitted round them.
// Those are the cells that are held, then the dishes that don't keep, and then the earliest days,
// each from its longest job down.
fn cells_to_fill(home: Household, holders: Map<Cell, Source>) -> List<Cell> {
  claim every cell: Cell {
    result.count(it => it == cell) == Int(is_to_pack(home, cell))
  }

  claim every cell in result { is_to_pack(home, cell) }
  claim every day: Day {
    result.count(it => it.box.day == day) == cells_to_pack_on(home, day)
  }

  var cells = List<Cell>()
  for cell, _ in home.menu {
    invariant every other: Cell {
      cells.count(it => it == other) == Int(is_to_pack(home, other) and not _rest.has(other))
    }

    if not home.is_past(cell.box.day) { cells.push(cell) }
  }

  cells.sort_by(cell => (not holders.has(cell), turn_of(home, cell)))
  cells
}

data Turn { keeps: Bool, day: Day, quickness: Int, dish: Int, child: Int, compartment: Int }

Turn is Ordered

fn turn_of(home: Household, cell: Cell) -> Turn {
  dish_id = home.menu[cell]
  dish = home.dishes[dish_id]
  Turn {
    keeps: dish.keeping.keeps(),
    day: cell.box.day,
    quickness: -dish.prep_minutes,
    dish: Int(dish_id),
    child: Int(cell.box.child),
    compartment: Int(cell.compartment),
  }
}

fn days_needing(home: Household, cells: [Cell], dish_id: DishId) -> List<Day> {
  cells.filter(cell => home.menu.get(cell) == dish_id).map(cell => cell.box.day)
}

// Of the batches that could fill a cell, the one that it's held to, or else the one that would go
// off first.
fn first_to_use(
  home: Household,
  batches: [Batch],
  dish_id: DishId,
  cell: Cell,
  holder: Source?,
) -> Size? {
  claim if result is some(i) {
    i < batches.size
      and batches[i].dish_id == dish_id
      and batches[i].place_for(cell.box.day) is not none
  }

  claim if result is none {
    every batch in batches {
      batch.dish_id != dish_id
        or batch.place_for(cell.box.day) is none
        or is_kept_from(home, batch, cell)
    }
  }

  var best: Size? = none
  for i, batch in batches {
    if batch.dish_id != dish_id or batch.place_for(cell.box.day) is none { continue }
    if batch.source == holder { return i }
    if is_kept_from(home, batch, cell) { continue }
    if best is not some(other) or urgency(batch) < urgency(batches[other]) { best = i }
  }

  best
}

// On a tie, what has been thawed goes first, so that nothing is defrosted in its place.
fn urgency(batch: Batch) -> (Int, Bool) { (batch.use_by(), batch.spare_place() is not :thawed(_)) }
