// Everything that the parent has entered. The plan is worked out from this, and is never saved.
import json { Json }
import ./calendar { Day, Session, Week, is_school_day, morning, weekday }
import ./child { Child, ChildId }
import ./dish { BatchSize, Dish, DishId, Measure, Minutes }
import ./keeping { Place, is_good_on }
import ./lunchbox { Cell, Lunchbox }
import ./made { MadeJob }
import ./matching { can_be_marked, mentions }
import ./names { key_of }
import ./source { Source }

part household/exclusions

// Portions that have been cooked already, and are together in the fridge or the freezer.
// `former_recipes` has their dish as it was before each change to its names or its ingredients
// since they joined the stock. holds.stet explains `held_for`.
pub data Lot {
  dish_id: DishId,
  cooked_on: Day,
  place: Place,
  portions: BatchSize,
  former_recipes: List<Dish> = [],
  held_for: List<Cell> = [],
}

pub spec fn is_like(lot: Lot, other: Lot) -> Bool {
  lot.dish_id == other.dish_id
    and lot.cooked_on == other.cooked_on
    and lot.place == other.place
    and lot.former_recipes == other.former_recipes
}

// How many of the portions have that lot's dish, date, place and former recipes.
pub spec fn portions_like(stock: [Lot], other: Lot) -> Int {
  stock.sum(lot => if is_like(lot, other) { lot.portions } else { 0 })
}

// A batch whose session and size the parent has chosen, or has settled by ticking another job on
// its card. It's cooked whether or not a box uses it. holds.stet explains `held_for`.
pub data Pin { dish_id: DishId, session: Session, portions: BatchSize, held_for: List<Cell> = [] }
  where session.is_for_school()

// The minutes that the parent has in each kind of session, and those that packing a box takes.
pub data Limits {
  morning: Minutes = 25,
  evening: Minutes = 20,
  sunday: Minutes = 75,
  packing: Minutes = 4,
}

// `stock` is what's in the kitchen as the session `now` begins, and what has been ticked as made
// since. A session that's in `own_minutes` has those in place of its usual limit.
pub type Household {
  pub readonly now: Session,
  pub readonly children: Map<ChildId, Child> = Map(),
  pub readonly dishes: Map<DishId, Dish> = Map(),
  pub readonly menu: Map<Cell, DishId> = Map(),
  pub readonly days_off: Set<Lunchbox> = Set(),
  pub readonly stock: List<Lot> = [],
  pub readonly used_this_week: List<Measure> = [],
  pub limits: Limits = Limits {},
  pub readonly own_minutes: Map<Session, Minutes> = Map(),
  pub readonly pins: List<Pin> = [],
  pub readonly made: List<MadeJob> = [],
  next_id: Int = 1,
}
  claim every cell, dish_id in @menu { @dishes.has(dish_id) and @children.has(cell.box.child) }
  claim every lot in @stock { @dishes.has(lot.dish_id) and lot.cooked_on <= @now.day }
  claim every pin in @pins { @dishes.has(pin.dish_id) and pin.session >= @now }
  claim every job in @made { @dishes.has(job.dish_id) and job.session >= @now }
  claim every id, _ in @dishes { Int(id) < @next_id }
  claim every id, _ in @children { Int(id) < @next_id }

pub Household is Json { removed = ["cooked_this_week"] }

pub fn Household.new(now: Session) -> Household { Household { now } }

// The same dishes and limits, for one child with nothing planned. The shopping list's ticks stay,
// so what's been used of them does too.
pub fn Household.afresh(self, now: Session) -> Household {
  used_this_week = if now.week() == @now.week() { copy @used_this_week } else { [] }
  var home = Household {
    now,
    dishes: copy @dishes,
    used_this_week,
    limits: @limits,
    own_minutes: Map(),
    pins: [],
    made: [],
    next_id: @next_id,
  }

  home.add_child(Child { name: "Child 1" })
  home
}

pub fn Household.add_dish(edit self, take dish: Dish) -> ignorable DishId {
  id = DishId(@next_id)
  @next_id += 1
  @dishes[id] = dish
  id
}

pub fn Household.replace_dish(edit self, id: DishId, take dish: Dish) {
  // It doesn't rewrite what has been cooked, or what that used.
  claim identical(self, Household { ..old self, dishes: @dishes, stock: @stock })
  claim @stock.size == old @stock.size
  claim every i, lot in old @stock {
    @stock[i] == Lot { ..lot, former_recipes: @stock[i].former_recipes }
  }

  // No portion that's in stock becomes fit for a child who couldn't have it, or one to suggest.
  claim every lot in old @stock {
    every child: Child {
      (is_fit_for(old self, lot.dish_id, child) or not is_fit_for(self, lot.dish_id, child))
        and (is_known_fit_for(old self, lot.dish_id, child)
          or not is_known_fit_for(self, lot.dish_id, child))
    }
  }

  former = copy (@dishes.get(id) else return)
  if not dish.has_recipe_of(former) {
    @stock = @stock.map(lot => if lot.dish_id == id {
      Lot { ..lot, former_recipes: lot.former_recipes + [former] }
    } else {
      lot
    })
  }

  @dishes[id] = dish
}

pub fn Household.remove_dish(edit self, id: DishId) {
  claim @stock == (old @stock).filter(lot => lot.dish_id != id)
  claim @pins == (old @pins).filter(pin => pin.dish_id != id)
  claim @made == (old @made).filter(job => job.dish_id != id)

  @menu.retain((_, dish_id) => dish_id != id)
  @stock.retain(lot => lot.dish_id != id)
  @pins.retain(pin => pin.dish_id != id)
  @made.retain(job => job.dish_id != id)
  @dishes.retain((other, _) => other != id)
}

pub fn Household.add_child(edit self, take child: Child) -> ignorable ChildId {
  id = ChildId(@next_id)
  @next_id += 1
  @children[id] = child
  id
}

// The lowest "Child N" that nobody has.
pub fn Household.name_for_new_child(self) -> Text {
  claim every _, child in @children { key_of(child.name) != key_of(result) }

  var number = 1
  while @children.any((_, child) => key_of(child.name) == key_of("Child {number}")) { number += 1 }
  "Child {number}"
}

pub fn Household.change_child(edit self, id: ChildId, change: fn(edit Child)) {
  if edit @children.get(id) is some(child) { change(edit child) }
}

pub fn Household.remove_child(edit self, id: ChildId) {
  claim @stock == old @stock
  claim @pins == old @pins and @made == old @made

  @menu.retain((cell, _) => cell.box.child != id)
  @days_off.retain(box => box.child != id)
  @children.retain((other, _) => other != id)
}

pub fn Household.is_past(self, day: Day) -> Bool {
  claim result == (day < @now.day or (day == @now.day and @now.is_evening))

  morning(day) < @now
}

// Whether this box is wanted, and has yet to be packed.
pub fn Household.is_open(self, box: Lunchbox) -> Bool {
  claim result == (weekday(box.day) <= 4 and not @is_past(box.day) and not @days_off.has(box))

  is_school_day(box.day) and not @is_past(box.day) and not @days_off.has(box)
}

pub fn Household.boxes(self, week: Week) -> List<Lunchbox> {
  week.school_days().flat_map(day => @children.map((child, _) => Lunchbox { day, child }))
}

pub fn Household.has_food(self, box: Lunchbox) -> Bool { box.cells().any(cell => @menu.has(cell)) }

pub fn Household.dish_in(self, cell: Cell) -> read Dish? { @dishes.get(try @menu.get(cell)) }

// Returns false, and changes nothing, if the box isn't open or its child mustn't have the dish.
pub fn Household.put(edit self, cell: Cell, dish_id: DishId) -> ignorable Bool {
  claim result == (old @is_open(cell.box) and old @may_eat(cell.box.child, dish_id))
  claim if result { @menu.get(cell) == dish_id } else { identical(self, old self) }
  claim changes_only_cell(old self, self, cell)

  if not @is_open(cell.box) or not @may_eat(cell.box.child, dish_id) { return false }
  @menu[cell] = dish_id
  true
}

spec fn changes_only_cell(before: Household, after: Household, cell: Cell) -> Bool {
  identical(after, Household { ..before, menu: after.menu }) and every other: Cell {
    other == cell or after.menu.get(other) == before.menu.get(other)
  }
}

pub fn Household.clear(edit self, cell: Cell) {
  claim if old @is_past(cell.box.day) { identical(self, old self) } else { not @menu.has(cell) }
  claim changes_only_cell(old self, self, cell)

  if not @is_past(cell.box.day) { @menu.swap_remove(cell) }
}

pub fn Household.empty_box(edit self, box: Lunchbox) {
  claim every cell: Cell {
    @menu.get(cell)
      == if cell.box == box and not @is_past(box.day) { none } else { (old @menu).get(cell) }
  }

  claim @pins == old @pins and @made == old @made

  for cell in box.cells() { @clear(cell) }
}

pub fn Household.set_day_off(edit self, box: Lunchbox, is_off: Bool) {
  claim if old @is_past(box.day) { identical(self, old self) } else { @days_off.has(box) == is_off }
  claim if is_off and not old @is_past(box.day) {
    every cell, _ in @menu { cell.box != box }
  }

  claim @stock == old @stock
  claim @pins == old @pins and @made == old @made

  if @is_past(box.day) { return }
  if is_off {
    @empty_box(box)
    @days_off.add(box)
  } else {
    @days_off.swap_remove(box)
  }
}

// Fills the empty compartments of one box from another, leaving out what its child mustn't have.
pub fn Household.fill_from(edit self, box: Lunchbox, source: Lunchbox) {
  claim every cell, dish_id in old @menu { @menu.get(cell) == dish_id }
  claim every cell, dish_id in @menu {
    (old @menu).has(cell) or (cell.box == box and @may_eat(box.child, dish_id))
  }

  claim @pins == old @pins and @made == old @made

  for cell in box.cells() {
    dish_id = copy (@menu.get(Cell { ..cell, box: source }) else continue)
    if not @menu.has(cell) { @put(cell, dish_id) }
  }
}

// With none, the session goes back to its usual limit.
pub fn Household.set_minutes(edit self, session: Session, minutes: Minutes?) {
  claim identical(self, Household { ..old self, own_minutes: @own_minutes })
  claim every other: Session {
    @own_minutes.get(other)
      == if other == session and session >= @now { minutes } else { (old @own_minutes).get(other) }
  }

  if session < @now { return }
  if minutes is some(own) { @own_minutes[session] = own } else { @own_minutes.swap_remove(session) }
}

pub fn Household.add_pin(edit self, pin: Pin) {
  require @dishes.has(pin.dish_id) and pin.session >= @now

  @pins.push(pin)
}

pub fn Household.replace_pin(edit self, position: Size, pin: Pin) {
  require @dishes.has(pin.dish_id) and pin.session >= @now

  @pins[position] = pin
}

pub fn Household.remove_pin(edit self, position: Size) { _ = @pins.remove(position) }

// The page's own batches aren't stored, so they hold nothing.
pub fn Household.set_held_cells(edit self, source: Source, take cells: List<Cell>) {
  match source {
    :lot(position) => @stock[position].held_for = cells
    :pin(position) => @pins[position].held_for = cells
    :page => {}
  }
}

pub fn Household.held_cells(self, source: Source) -> [Cell] {
  match source {
    :lot(position) => @stock[position].held_for
    :pin(position) => @pins[position].held_for
    :page => []
  }
}

// Keeps the job for its card, and counts its ingredients as used.
pub fn Household.note_made(edit self, take job: MadeJob) {
  require @dishes.has(job.dish_id) and job.session >= @now

  @used_this_week.append(job.dish.measures_for(job.portions))
  @made.push(job)
}

// Moves on to a later session, with what's in the kitchen by then, and what was used up on the way.
pub fn Household.move_on(edit self, now: Session, take stock: List<Lot>, used: [Measure]) {
  proved require every lot in stock { @dishes.has(lot.dish_id) and lot.cooked_on <= now.day }

  if now.week() == @now.week() { @used_this_week.extend(used) } else { @used_this_week = [] }
  @pins.retain(pin => pin.session >= now)
  @made.retain(job => job.session >= now)
  @now = now
  @stock = stock
}

// A lot can't have been cooked in the future.
pub fn Household.add_lot(edit self, lot: Lot) {
  spec is_possible = old @dishes.has(lot.dish_id) and lot.cooked_on <= old @now.day
  claim @stock == if is_possible { old @stock + [lot] } else { old @stock }

  if @dishes.has(lot.dish_id) and lot.cooked_on <= @now.day { @stock.push(lot) }
}

// Corrects the stock, for portions that were eaten or were never made.
pub fn Household.take_from(edit self, lot: Lot, portions: BatchSize) {
  // Just that many go, and they're like that lot.
  spec taken = if (old @stock).has(lot) { min(portions, lot.portions) } else { 0 }
  claim every other: Lot {
    portions_like(@stock, other)
      == portions_like(old @stock, other) - if is_like(lot, other) { taken } else { 0 }
  }

  position = @stock.find(lot) else return
  if portions < lot.portions {
    @stock[position].portions -= portions
  } else {
    _ = @stock.remove(position)
  }
}

// Moves some of the lot at that position to the freezer, as a lot of their own.
pub fn Household.freeze_from(edit self, position: Size, portions: BatchSize) {
  proved require position < @stock.size and portions <= @stock[position].portions

  if portions == @stock[position].portions {
    @stock[position].place = :freezer
  } else {
    @stock[position].portions -= portions
    @stock.push(Lot { ..@stock[position], place: :freezer, portions })
  }
}

pub spec fn changes_only_stock(before: Household, after: Household) -> Bool {
  identical(after, Household { ..before, stock: after.stock })
}

// Whether it's too late for a lot to go into any box.
pub fn Household.is_expired(self, lot: Lot) -> Bool {
  claim if @now.next_school_day() returns day {
    result == not is_good_on(@dishes[lot.dish_id].keeping, lot.cooked_on, lot.place, day)
  }

  last_day = @dishes[lot.dish_id].keeping.last_day(lot.cooked_on, lot.place) else return true
  last_day < @now.next_school_day()
}

pub fn Household.discard_expired(edit self) {
  claim @stock == (old @stock).filter(lot => not (old self).is_expired(lot))

  // Nothing is thrown out that could still have gone into a box.
  claim every lot in old @stock {
    every day: Day {
      if is_school_day(day)
          and not @is_past(day)
          and is_good_on(@dishes[lot.dish_id].keeping, lot.cooked_on, lot.place, day) {
        @stock.has(lot)
      }
    }
  }

  @stock = @stock.filter(lot => not @is_expired(lot))
}
