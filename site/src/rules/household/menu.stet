// The boxes, and the dishes in their cells.
part of household

pub fn Household.is_past(self, day: Day) -> Bool {
  claim result == (day < @now.day or (day == @now.day and @now.is_evening))

  morning(day) < @now
}

// Whether this box is wanted, and has yet to be packed.
pub fn Household.is_open(self, box: Lunchbox) -> Bool {
  claim result == (weekday(box.day) <= 4 and not @is_past(box.day) and not @days_off.has(box))

  is_school_day(box.day) and not @is_past(box.day) and not @days_off.has(box)
}

pub fn Household.boxes(self, week: Week) -> List<Lunchbox> {
  week.school_days().flat_map(day => @children.map((child, _) => Lunchbox { day, child }))
}

pub fn Household.has_food(self, box: Lunchbox) -> Bool { box.cells().any(cell => @menu.has(cell)) }

pub fn Household.dish_in(self, cell: Cell) -> read Dish? { @dishes.get(try @menu.get(cell)) }

// Returns false, and changes nothing, if the box isn't open or its child mustn't have the dish.
pub fn Household.put(edit self, cell: Cell, dish_id: DishId) -> ignorable Bool {
  claim result == (old @is_open(cell.box) and old @may_eat(cell.box.child, dish_id))
  claim if result { @menu.get(cell) == dish_id } else { identical(self, old self) }
  claim changes_only_cell(old self, self, cell)

  if not @is_open(cell.box) or not @may_eat(cell.box.child, dish_id) { return false }
  @menu[cell] = dish_id
  true
}

spec fn changes_only_cell(before: Household, after: Household, cell: Cell) -> Bool {
  identical(after, Household { ..before, menu: after.menu }) and every other: Cell {
    other == cell or after.menu.get(other) == before.menu.get(other)
  }
}

pub fn Household.clear(edit self, cell: Cell) {
  claim if old @is_past(cell.box.day) { identical(self, old self) } else { not @menu.has(cell) }
  claim changes_only_cell(old self, self, cell)

  if not @is_past(cell.box.day) { @menu.swap_remove(cell) }
}

pub fn Household.empty_box(edit self, box: Lunchbox) {
  claim every cell: Cell {
    @menu.get(cell)
      == if cell.box == box and not @is_past(box.day) { none } else { (old @menu).get(cell) }
  }

  claim @pins == old @pins and @made == old @made

  for cell in box.cells() { @clear(cell) }
}

pub fn Household.set_day_off(edit self, box: Lunchbox, is_off: Bool) {
  claim if old @is_past(box.day) { identical(self, old self) } else { @days_off.has(box) == is_off }
  claim if is_off and not old @is_past(box.day) {
    every cell, _ in @menu { cell.box != box }
  }

  claim @stock == old @stock
  claim @pins == old @pins and @made == old @made

  if @is_past(box.day) { return }
  if is_off {
    @empty_box(box)
    @days_off.add(box)
  } else {
    @days_off.swap_remove(box)
  }
}

// Fills the empty compartments of one box from another, leaving out what its child mustn't have.
pub fn Household.fill_from(edit self, box: Lunchbox, source: Lunchbox) {
  claim every cell, dish_id in old @menu { @menu.get(cell) == dish_id }
  claim every cell, dish_id in @menu {
    (old @menu).has(cell) or (cell.box == box and @may_eat(box.child, dish_id))
  }

  claim @pins == old @pins and @made == old @made

  for cell in box.cells() {
    dish_id = copy (@menu.get(Cell { ..cell, box: source }) else continue)
    if not @menu.has(cell) { @put(cell, dish_id) }
  }
}
