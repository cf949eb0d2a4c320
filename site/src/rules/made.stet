// What's kept of a job that has been ticked as made.
import ./calendar { Session }
import ./dish { BatchSize, Dish, DishId }
import ./lunchbox { Cell }

// Where the portions of a batch go as soon as it's cooked. Those that are `left_over` have no box,
// and won't keep until another morning.
pub data Shares { packed: Int, chilled: Int, frozen: Int, left_over: Int }

// Its portions are in the stock, so this is only for its card. It has its own copy of the dish,
// which no later change rewrites. `row` is where it stood among the card's jobs, so that ticking it
// doesn't move the others. holds.stet explains `put_off`.
pub data MadeJob {
  dish_id: DishId,
  dish: Dish,
  session: Session,
  portions: BatchSize,
  shares: Shares,
  row: Size,
  put_off: Map<Cell, DishId> = Map(),
} where session.is_for_school()

pub fn MadeJob.minutes(self) -> Int { @dish.minutes_for(@portions) }
