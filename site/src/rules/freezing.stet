// Moving the spare portions of a lot from the fridge to the freezer.
import ./batch { Batch }
import ./calendar { Day }
import ./household { Household }
import ./planner { plan }

// Freezing a portion that's past its fridge time would get it into a box after it had gone off.
pub fn can_freeze_spare(batch: Batch, today: Day) -> Bool {
  batch.stocked_in is some(:fridge)
    and batch.spare() > 0
    and batch.dish.keeping.can_freeze()
    and today <= batch.use_by()
}

// The batch is passed as it was drawn, with its position in the plan, since two lots can be alike.
// If it's no longer there, nothing changes.
pub fn freeze_spare(edit home: Household, batch: Batch, position: Size) {
  if not can_freeze_spare(batch, home.now.day) or plan(home).get(position) != batch { return }
  home.freeze_from(position, batch.spare())
}
