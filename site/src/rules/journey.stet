// How the portion in each cell gets there.
import ./batch { Batch, Serving }
import ./calendar { Day, morning }
import ./lunchbox { Cell }
import ./made { MadeJob }

pub type Route = fresh | chilled | frozen

pub data Journey { cooked_on: Day, route: Route }

pub fn journeys_in(batches: [Batch], made: [MadeJob]) -> Map<Cell, Journey> {
  claim every batch in batches {
    every serving in batch.servings { result.has(serving.cell) }
  }

  claim every cell, journey in result {
    any batch in batches {
      any serving in batch.servings {
        serving.cell == cell and is_true_of(journey, batch, serving, made)
      }
    }
  }

  var found = Map<Cell, Journey>()
  for batch in batches {
    for serving in batch.servings {
      packing = morning(serving.cell.box.day)
      is_fresh = batch.cooked == packing
        and (batch.is_to_cook()
          or made.any(job => job.dish_id == batch.dish_id and job.session == packing))
      route: Route = if serving.place is not :fridge {
        :frozen
      } else if is_fresh {
        :fresh
      } else {
        :chilled
      }

      found[serving.cell] = Journey { cooked_on: batch.cooked.day, route }
    }
  }

  found
}

// A cell is called fresh only if its portion is from the day that it's packed, and either has yet
// to be made or is of a dish that has been ticked that morning.
spec fn is_true_of(journey: Journey, batch: Batch, serving: Serving, made: [MadeJob]) -> Bool {
  day = serving.cell.box.day
  is_ticked = any job in made { job.dish_id == batch.dish_id and job.session == morning(day) }
  is_made_that_morning = batch.cooked.day == day and (batch.stocked_in is none or is_ticked)
  journey.cooked_on == batch.cooked.day and match journey.route {
    :fresh => serving.place is :fridge and is_made_that_morning
    :chilled => serving.place is :fridge and not is_made_that_morning
    :frozen => serving.place is :freezer | :thawed(_)
  }
}
