// Finding empty cells for the portions that would otherwise be wasted.
import ./batch { Batch, is_safe }
import ./calendar { Week }
import ./dish { DishId }
import ./household { Household, is_known_fit_for }
import ./keeping { Place, is_good_on }
import ./lunchbox { Cell }
import ./planner { plan }
import ./tally { tally_for, waste_week }

pub data Suggestion { cell: Cell, dish_id: DishId, place: Place }

// A spare portion is offered from this many days before its last.
const days_of_notice = 7

// The portions that go off first get the earliest cells.
pub fn suggest(home: Household, week: Week) -> List<Suggestion> {
  claim every suggestion in result { is_harmless(home, suggestion) }
  claim if plan(home) returns planned {
    every suggestion in result {
      any batch in planned { is_spare_of(batch, suggestion) }
    }
  }

  batches = plan(home).sorted_by(batch => batch.use_by())
  cells = home.boxes(week).flat_map(box => box.cells())

  var found = List<Suggestion>()
  alone = Trial(home, week)
  var together = copy alone
  for batch in batches {
    invariant every it in found { is_harmless(home, it) }
    invariant every it in found {
      any other in batches { is_spare_of(other, it) }
    }

    // Without this count, it would take more cells on the strength of a later batch of its dish.
    var spare = batch.spare()
    for cell in cells {
      if spare == 0 { break }
      suggestion = offer(home, batch, cell) else continue
      if not together.suits(suggestion) { continue }

      // A new cell can make the planner choose other sessions, so try it. It has to help whether
      // the parent takes only this one, or all of them.
      if alone.improved_by(suggestion, batch) is none { continue }
      together = together.improved_by(suggestion, batch) else continue
      found.push(suggestion)
      spare -= 1
    }
  }

  found
}

// It's for an empty cell that can be filled, it's safe for that child, and it's frozen only if its
// dish suits freezing.
spec fn is_harmless(home: Household, suggestion: Suggestion) -> Bool {
  child = home.children.get(suggestion.cell.box.child) else return false
  dish = home.dishes.get(suggestion.dish_id) else return false
  not home.menu.has(suggestion.cell)
    and home.is_open(suggestion.cell.box)
    and is_known_fit_for(home, suggestion.dish_id, child)
    and (suggestion.place is :fridge or dish.keeping.freezer_days is not none)
}

// The batch has a portion with no box, which is cooked by the cell's day and still good on it, and
// which wouldn't be good eight days later.
spec fn is_spare_of(batch: Batch, suggestion: Suggestion) -> Bool {
  day = suggestion.cell.box.day
  batch.dish_id == suggestion.dish_id
    and batch.servings.size < batch.size
    and is_safe(batch.dish.keeping, batch.cooked, suggestion.place, day)
    and not is_good_on(batch.dish.keeping, batch.cooked.day, batch.spare_place(), day + 8)
}

fn offer(home: Household, batch: Batch, cell: Cell) -> Suggestion? {
  proved require home.dishes.get(batch.dish_id) == batch.dish
  claim if result is some(suggestion) {
    is_harmless(home, suggestion) and is_spare_of(batch, suggestion)
  }

  if batch.use_by() > cell.box.day + days_of_notice { return none }
  if home.menu.has(cell) or not home.is_open(cell.box) { return none }
  if cell.compartment.course != batch.dish.course { return none }
  place = try batch.place_for(cell.box.day)
  if not home.may_offer(batch.dish_id, try home.children.get(cell.box.child)) { return none }
  Suggestion { cell, dish_id: batch.dish_id, place }
}

// A copy of the household on which suggestions are tried, with what its plan cooks and wastes.
type Trial { home: Household, week: Week, batch_count: Int, wasted: Int, wasted_in_two_weeks: Int }

fn Trial.new(take home: Household, week: Week) -> Trial {
  batches = plan(home)
  wasted = tally_for(batches, home.now, week).wasted
  wasted_in_two_weeks = wasted + tally_for(batches, home.now, week.plus(1)).wasted
  Trial { home, week, batch_count: batches.size, wasted, wasted_in_two_weeks }
}

// The cell is still free, and nobody gets the same dish twice in one box.
fn Trial.suits(self, suggestion: Suggestion) -> Bool {
  not @home.menu.has(suggestion.cell)
    and not suggestion.cell.box.cells().any(cell => @home.menu.get(cell) == suggestion.dish_id)
}

// Returns none unless the suggestion cuts the waste without another batch to cook. A portion that
// would be wasted next week has to cut the two weeks' waste, without adding to this one's.
fn Trial.improved_by(self, suggestion: Suggestion, batch: Batch) -> Trial? {
  var home = copy @home
  home.put(suggestion.cell, suggestion.dish_id)
  next = Trial(home, @week)
  cuts_waste = if waste_week(batch, @home.now) == @week {
    next.wasted < @wasted
  } else {
    next.wasted <= @wasted and next.wasted_in_two_weeks < @wasted_in_two_weeks
  }

  if cuts_waste and next.batch_count <= @batch_count { next } else { none }
}
