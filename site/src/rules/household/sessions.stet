// What's stored about the sessions: their own minutes, their pins and their ticked jobs. The rules
// for changing those are in pinning.stet, ticking.stet, holds.stet and rollover.stet.
part of household

// With none, the session goes back to its usual limit.
pub fn Household.set_minutes(edit self, session: Session, minutes: Minutes?) {
  claim identical(self, Household { ..old self, own_minutes: @own_minutes })
  claim every other: Session {
    @own_minutes.get(other)
      == if other == session and session >= @now { minutes } else { (old @own_minutes).get(other) }
  }

  if session < @now { return }
  if minutes is some(own) { @own_minutes[session] = own } else { @own_minutes.swap_remove(session) }
}

pub fn Household.add_pin(edit self, pin: Pin) {
  require @dishes.has(pin.dish_id) and pin.session >= @now

  @pins.push(pin)
}

pub fn Household.replace_pin(edit self, position: Size, pin: Pin) {
  require @dishes.has(pin.dish_id) and pin.session >= @now

  @pins[position] = pin
}

pub fn Household.remove_pin(edit self, position: Size) { _ = @pins.remove(position) }

// The page's own batches aren't stored, so no cell is held to them.
pub fn Household.set_held_cells(edit self, source: Source, take cells: List<Cell>) {
  match source {
    :lot(position) => @stock[position].held_for = cells
    :pin(position) => @pins[position].held_for = cells
    :page => {}
  }
}

pub fn Household.held_cells(self, source: Source) -> [Cell] {
  match source {
    :lot(position) => @stock[position].held_for
    :pin(position) => @pins[position].held_for
    :page => []
  }
}

// Keeps the job for its card, and counts its ingredients as used.
pub fn Household.note_made(edit self, take job: MadeJob) {
  require @dishes.has(job.dish_id) and job.session >= @now

  @used_this_week.append(job.dish.measures_for(job.portions))
  @made.push(job)
}

// Moves on to a later session, with what's in the kitchen by then, and what was used up on the way.
pub fn Household.move_on(edit self, now: Session, take stock: List<Lot>, used: [Measure]) {
  proved require every lot in stock { @dishes.has(lot.dish_id) and lot.cooked_on <= now.day }

  if now.week() == @now.week() { @used_this_week.extend(used) } else { @used_this_week = [] }
  @pins.retain(pin => pin.session >= now)
  @made.retain(job => job.session >= now)
  @now = now
  @stock = stock
}
