// Finding empty cells for the portions that would otherwise be wasted.
import ./batch { Batch }
import ./calendar { Week }
import ./child { is_known_safe }
import ./dish { DishId }
import ./household { Household }
import ./keeping { Place }
import ./lunchbox { Cell }
import ./planner { plan }
import ./tally { tally_for, tally_of }

pub data Suggestion { cell: Cell, dish_id: DishId, place: Place }

// The portions that go off first get the earliest cells.
pub fn suggest(home: Household, week: Week) -> List<Suggestion> {
  claim every suggestion in result { is_harmless(home, suggestion) }

  batches = plan(home)
  cells = home.boxes(week).flat_map(box => box.cells())
  at_risk = batches.filter(batch => tally_of(batch, home.now, week).wasted > 0)

  var found = List<Suggestion>()
  alone = Trial(home, week)
  var together = copy alone
  for batch in at_risk.sorted_by(batch => batch.use_by()) {
    for cell in cells {
      suggestion = offer(home, batch, cell) else continue
      if not together.suits(suggestion) { continue }

      // A new cell can make the planner choose other sessions, so try it. It has to help whether
      // the parent takes only this one, or all of them.
      if alone.improved_by(suggestion) is none { continue }
      together = together.improved_by(suggestion) else continue
      found.push(suggestion)
    }
  }

  found
}

// It's for an empty cell that can be filled, it's safe for that child, and it's frozen only if its
// dish suits freezing.
spec fn is_harmless(home: Household, suggestion: Suggestion) -> Bool {
  child = home.children.get(suggestion.cell.box.child) else return false
  dish = home.dishes.get(suggestion.dish_id) else return false
  not home.menu.has(suggestion.cell)
    and home.is_open(suggestion.cell.box)
    and is_known_safe(dish, child)
    and (suggestion.place is :fridge or dish.keeping.freezer_days is not none)
}

fn offer(home: Household, batch: Batch, cell: Cell) -> Suggestion? {
  proved require home.dishes.get(batch.dish_id) == batch.dish
  claim if result is some(suggestion) { is_harmless(home, suggestion) }

  if home.menu.has(cell) or not home.is_open(cell.box) { return none }
  if cell.compartment.course != batch.dish.course { return none }
  place = try batch.place_for(cell.box.day)
  if not (try home.children.get(cell.box.child)).may_be_offered(batch.dish) { return none }
  Suggestion { cell, dish_id: batch.dish_id, place }
}

// A copy of the household on which suggestions are tried, with what its plan cooks and wastes.
type Trial { home: Household, week: Week, batch_count: Int, wasted: Int }

fn Trial.new(take home: Household, week: Week) -> Trial {
  batches = plan(home)
  wasted = tally_for(batches, home.now, week).wasted
  Trial { home, week, batch_count: batches.size, wasted }
}

// The cell is still free, and nobody gets the same dish twice in one box.
fn Trial.suits(self, suggestion: Suggestion) -> Bool {
  not @home.menu.has(suggestion.cell)
    and not suggestion.cell.box.cells().any(cell => @home.menu.get(cell) == suggestion.dish_id)
}

// Returns none unless the suggestion cuts the waste without another batch to cook.
fn Trial.improved_by(self, suggestion: Suggestion) -> Trial? {
  var home = copy @home
  home.put(suggestion.cell, suggestion.dish_id)
  next = Trial(home, @week)
  if next.wasted < @wasted and next.batch_count <= @batch_count { next } else { none }
}
