// How a tick keeps the rest of its card as it was.
//
// By the time a job is ticked, the parent may have done all that its card says. But the plan is
// worked out afresh after every change, and with that batch now in stock it could come out
// differently. So a tick does up to three things.
//
// 1. It pins the card's other cooking jobs. They're ordinary pins, which last until they're
//    unpinned or their session ends. That's usually enough, and leaves the plan free to follow
//    later changes. ticking.stet tries it, and makes a `Hold` on any dish that would still be
//    upset. Each cell of such a dish is then either held or put off.
//
// 2. A cell is held if its portion is cooked by the end of the session. It's stored in the
//    `held_for` of that portion's lot or pin, and `holders_in` reads it back. The planner fills
//    those cells first, and from that batch, even if another would go off sooner.
//
//    It counts only while the household has a ticked job, the cell has the same dish, and the batch
//    can still fill it. It's erased when its pin is moved, sized, unpinned or ticked, and when a
//    session that isn't skipped ends, since the lots are then made anew. A later tick that holds
//    the dish replaces it.
//
// 3. A cell is put off if its portion was to be cooked in a later session. It's stored in the
//    ticked job's `put_off`, and `put_off_from` reads it back. The planner then gives it no spare
//    portion from the day of the tick (`is_kept_from`), and doesn't cook for it on that card if any
//    other session has minutes (`best_session`, in timing.stet).
//
//    It counts only while the cell has the same dish. It goes with the ticked job, when the session
//    ends or that job's dish is removed.
import ./batch { Batch }
import ./calendar { Session, morning }
import ./dish { DishId }
import ./household { Household, Lot, Pin, portions_like }
import ./keeping { Place }
import ./lunchbox { Cell }
import ./source { Source }

// The dishes whose cells a tick in that session holds or puts off. Its methods take batches from
// the plan as it was before the tick.
pub data Hold { session: Session, dishes: List<DishId> = [] }

fn Hold.covers(self, batch: Batch) -> Bool {
  @dishes.has(batch.dish_id) and batch.cooked <= @session
}

// The cells to hold to that batch.
pub fn Hold.cells_of(self, batch: Batch) -> List<Cell> {
  if @covers(batch) { batch.servings.map(serving => serving.cell) } else { [] }
}

// The same for the ticked batch, which becomes a lot in each place.
pub fn Hold.cells_in(self, batch: Batch, place: Place) -> List<Cell> {
  if not @covers(batch) { return [] }
  batch.servings.filter(serving => serving.place == place).map(serving => serving.cell)
}

// Each has its dish beside it, to tell when the cell has been given another.
pub fn Hold.cells_to_put_off(self, planned: [Batch]) -> Map<Cell, DishId> {
  var cells = Map<Cell, DishId>()
  for batch in planned {
    if not @dishes.has(batch.dish_id) or batch.cooked <= @session { continue }
    for serving in batch.servings { cells[serving.cell] = batch.dish_id }
  }

  cells
}

// This is for the lots and the pins that are there already. A tick's new ones are made with theirs.
pub fn hold_lots_and_pins(edit home: Household, planned: [Batch], hold: Hold) {
  claim home.pins.size == old home.pins.size
  claim every i, pin in home.pins { is_same_job(pin, (old home.pins)[i]) }
  claim every lot: Lot {
    portions_like(home.stock, lot) == portions_like(old home.stock, lot)
  }

  for batch in planned {
    if hold.covers(batch) { home.set_held_cells(batch.source, hold.cells_of(batch)) }
  }
}

// They differ at most in the cells that they hold.
pub spec fn is_same_job(pin: Pin, other: Pin) -> Bool {
  pin.dish_id == other.dish_id and pin.session == other.session and pin.portions == other.portions
}

// The lot or the pin that each cell is held to, of the holds that still count.
pub fn holders_in(home: Household, given: [Batch]) -> Map<Cell, Source> {
  var holders = Map<Cell, Source>()
  if home.made.is_empty() { return holders }

  for batch in given {
    cells = home.held_cells(batch.source).filter(cell => {
      home.menu.get(cell) == batch.dish_id
        and batch.place_for(cell.box.day) is not none
        and not holders.has(cell)
    })

    for cell in cells[..min(cells.size, batch.size)] { holders[cell] = batch.source }
  }

  holders
}

// The session whose tick put this cell off, if that still counts.
pub fn put_off_from(home: Household, cell: Cell) -> Session? {
  dish_id = try home.menu.get(cell)
  home.made.first_where(job => job.put_off.get(cell) == dish_id)?.session
}

// Taking one of its spare portions for that cell could change what a ticked card chills or thaws.
pub fn is_kept_from(home: Household, batch: Batch, cell: Cell) -> Bool {
  // The plan's claims let this off, so it's only for a cell that a tick put off, and that day's
  // batch.
  claim if result {
    any job in home.made {
      job.put_off.has(cell) and job.session.day == batch.cooked.day
    }
  }

  session = put_off_from(home, cell) else return false
  batch.source is not :page and morning(session.day) <= batch.cooked <= session
}
