// Where a batch of the plan comes from. This is how code gets from a batch to its lot or its pin.

// A lot has its position in `Household.stock`, and a pin its position in `Household.pins`. The
// page's own batches are stored nowhere, since each plan works them out afresh.
pub type Source = lot(position: Size) | pin(position: Size) | page

// A plan has a batch for each of the lots, then one for each of the pins, and then the page's own.
// That settles ties, and is how its claims say that none is missing or there twice. No other code
// should count on it.
pub spec fn Source.belongs_at(self, index: Int, lots: Int, pins: Int) -> Bool {
  match self {
    :lot(position) => position < lots and index == position
    :pin(position) => position < pins and index == lots + position
    :page => index >= lots + pins
  }
}
