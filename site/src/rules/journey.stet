// How the portion in each cell gets there.
import ./batch { Batch, Serving }
import ./calendar { Day, morning }
import ./lunchbox { Cell }

pub type Route = fresh | chilled | frozen

pub data Journey { cooked_on: Day, route: Route }

pub fn journeys_in(batches: [Batch]) -> Map<Cell, Journey> {
  claim every batch in batches {
    every serving in batch.servings { result.has(serving.cell) }
  }

  claim every cell, journey in result {
    any batch in batches {
      any serving in batch.servings { serving.cell == cell and is_true_of(journey, batch, serving) }
    }
  }

  var found = Map<Cell, Journey>()
  for batch in batches {
    for serving in batch.servings {
      is_fresh = batch.is_cooked_at(morning(serving.cell.box.day))
      route: Route = if serving.place is not :fridge {
        :frozen
      } else if is_fresh {
        :fresh
      } else {
        :chilled
      }

      found[serving.cell] = Journey { cooked_on: batch.cooked.day, route }
    }
  }

  found
}

// A cell is called fresh only if its portion has yet to be made, on the morning that it's packed.
spec fn is_true_of(journey: Journey, batch: Batch, serving: Serving) -> Bool {
  is_made_that_morning = batch.stocked_in is none and batch.cooked.day == serving.cell.box.day
  journey.cooked_on == batch.cooked.day and match journey.route {
    :fresh => serving.place is :fridge and is_made_that_morning
    :chilled => serving.place is :fridge and not is_made_that_morning
    :frozen => serving.place is :freezer | :thawed(_)
  }
}
