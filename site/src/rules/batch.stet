// Portions that are cooked together, and the cells that they go into. The rule about when a portion
// may be packed is a claim on this type, so no planner can break it.
import ./calendar { Day, Session, evening, morning }
import ./dish { BatchSize, Dish, DishId }
import ./household { Lot, Pin }
import ./keeping { Keeping, Place, is_good_on }
import ./lunchbox { Cell }
import ./source { Source }

// One portion's cell, and where it's kept until it's needed.
pub data Serving { cell: Cell, place: Place }

// `stocked_in` is none for a batch that has yet to be cooked.
pub type Batch {
  pub readonly dish_id: DishId,
  pub readonly dish: Dish,
  pub readonly cooked: Session,
  pub readonly size: BatchSize,
  pub readonly stocked_in: Place?,
  pub readonly source: Source,
  pub readonly former_recipes: List<Dish> = [],
  pub readonly servings: List<Serving> = [],
}
  claim @servings.size <= @size <= 99
  claim (@source is :lot(_)) == (@stocked_in is not none)
  claim every serving in @servings {
    is_safe(@dish.keeping, @cooked, serving.place, serving.cell.box.day)
  }
  // A new portion goes into the fridge, and is frozen only if it wouldn't last there.
  claim every serving in @servings {
    if @stocked_in is none {
      serving.place
        == if serving.cell.box.day - @cooked.day <= @dish.keeping.fridge_days {
          :fridge
        } else {
          :freezer
        }
    }
  }
  // What's already in the kitchen is taken from where it is, so no plan freezes it late or twice.
  claim every serving in @servings { @stocked_in is none or @stocked_in == serving.place }

// No portion is packed before it's cooked, or after its keeping time, and only a dish that suits
// freezing is ever frozen.
pub spec fn is_safe(keeping: Keeping, cooked: Session, place: Place, day: Day) -> Bool {
  is_cooked = cooked.day < day or (cooked.day == day and not cooked.is_evening)
  is_cooked and is_good_on(keeping, cooked.day, place, day)
}

pub fn Batch.to_cook(dish_id: DishId, dish: Dish, cooked: Session) -> Batch {
  Batch { dish_id, dish, cooked, size: dish.batch_size, stocked_in: none, source: :page }
}

pub fn Batch.pinned(pin: Pin, position: Size, dish: Dish) -> Batch {
  Batch {
    dish_id: pin.dish_id,
    dish,
    cooked: pin.session,
    size: pin.portions,
    stocked_in: none,
    source: :pin(position),
  }
}

pub fn Batch.in_stock(lot: Lot, position: Size, dish: Dish) -> Batch {
  Batch {
    dish_id: lot.dish_id,
    dish,
    cooked: morning(lot.cooked_on),
    size: lot.portions,
    stocked_in: lot.place,
    source: :lot(position),
    former_recipes: lot.former_recipes,
  }
}

pub fn Batch.is_to_cook(self) -> Bool { @stocked_in is none }

pub fn Batch.is_pinned(self) -> Bool { @source is :pin(_) }

pub fn Batch.minutes(self) -> Int { @dish.minutes_for(@size) }

pub fn Batch.spare(self) -> Int { @size - @servings.size }

pub fn Batch.spare_place(self) -> Place {
  claim if @stocked_in is some(place) {
    result == place
  } else {
    result == @dish.keeping.best_place()
  }

  @stocked_in else @dish.keeping.best_place()
}

// The last day on which a spare portion could be packed. If it has been frozen and shouldn't have
// been, that's the day before it was cooked.
pub fn Batch.use_by(self) -> Int {
  claim every day: Day {
    day < @cooked.day
      or (day <= result) == is_good_on(@dish.keeping, @cooked.day, @spare_place(), day)
  }

  @dish.keeping.last_day(@cooked.day, @spare_place()) else (@cooked.day - 1)
}

// Where one more portion would be kept until that day's box, or none if this batch can't fill it.
pub fn Batch.place_for(self, day: Day) -> Place? {
  // A spare portion that would be good is never passed over.
  claim if @servings.size < @size and is_safe(@dish.keeping, @cooked, @spare_place(), day) {
    result is not none
  }

  if @spare() == 0 { return none }
  if @stocked_in is some(place) {
    return if lasts(@dish.keeping, @cooked, place, day) { place } else { none }
  }

  place_until(@dish.keeping, @cooked, day)
}

// Where to keep a new portion for that day. It's frozen only if it wouldn't last in the fridge.
pub fn place_until(keeping: Keeping, cooked: Session, day: Day) -> Place? {
  if lasts(keeping, cooked, :fridge, day) { return :fridge }
  if lasts(keeping, cooked, :freezer, day) { :freezer } else { none }
}

fn lasts(keeping: Keeping, cooked: Session, place: Place, day: Day) -> Bool {
  cooked <= morning(day) and keeping.last_day(cooked.day, place) is some(last) and day <= last
}

pub fn Batch.serve(edit self, cell: Cell) {
  proved require @place_for(cell.box.day) is not none

  place = @place_for(cell.box.day) else panic("this batch can't fill the cell")
  @servings.push(Serving { cell, place })
}

// When a frozen portion comes out for that day's box. It thaws overnight in the fridge, unless the
// dish can't stay there or that evening has gone, and then it's defrosted in the morning.
pub fn Batch.thaw_session(self, day: Day, now: Session) -> Session {
  claim result == morning(day)
    or (result == evening(day - 1) and result > @cooked and result >= now)

  // Taking a good portion out of the freezer never spoils it for the box that it's meant for.
  claim if is_good_on(@dish.keeping, @cooked.day, :freezer, day) {
    is_good_on(@dish.keeping, @cooked.day, :thawed(result.day), day)
  }

  night_before = evening(day - 1)
  can_wait = @dish.keeping.fridge_days > 0 and night_before > @cooked and night_before >= now
  if can_wait { night_before } else { morning(day) }
}

pub fn Batch.is_cooked_at(self, session: Session) -> Bool { @is_to_cook() and @cooked == session }

pub fn Batch.portions_thawed_at(self, session: Session, now: Session) -> Int {
  claim if @is_cooked_at(session) { result == 0 }

  @servings.count(serving => {
    serving.place is :freezer and @thaw_session(serving.cell.box.day, now) == session
  })
}
