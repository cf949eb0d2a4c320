// How the portion in each cell gets there.
import ./batch { Batch }
import ./calendar { Day, morning }
import ./lunchbox { Cell }

pub type Route = fresh | chilled | frozen

pub data Journey { cooked_on: Day, route: Route }

pub fn journeys_in(batches: [Batch]) -> Map<Cell, Journey> {
  var found = Map<Cell, Journey>()
  for batch in batches {
    for serving in batch.servings {
      is_fresh = batch.is_cooked_at(morning(serving.cell.box.day))
      route: Route = if serving.place is not :fridge {
        :frozen
      } else if is_fresh {
        :fresh
      } else {
        :chilled
      }

      found[serving.cell] = Journey { cooked_on: batch.cooked.day, route }
    }
  }

  found
}
