// A parent with a real fridge and freezer, who goes only by the jobs and the cells on show. They
// count the keeping times for themselves, so this shares no rule with the code that it checks.
import ./agenda { Agenda, agenda_for }
import ./calendar { Day, is_school_day }
import ./dish { DishId }
import ./household { Household, Lot }
import ./journey { Journey, journeys_in }
import ./keeping { Place }
import ./planner { plan }
import ./rollover { caught_up }

pub data Portion { dish_id: DishId, made_on: Day, place: Place }
pub data Parent { home: Household, house: List<Portion> = [] }

fn Parent.is_good(self, portion: Portion, day: Day) -> Bool {
  keeping = @home.dishes[portion.dish_id].keeping
  age = day - portion.made_on
  if portion.place is :fridge { return 0 <= age <= keeping.fridge_days }
  if portion.place is :thawed(on) and (day - on > 1 or day - on > keeping.fridge_days) {
    return false
  }

  keeping.freezer_days is some(days) and 0 <= age <= days
}

fn Parent.take_out(edit self, portion: Portion) {
  _ = @house.remove(@house.find(portion) else panic("the house has no such portion"))
}

fn Parent.pack(edit self, portion: Portion) {
  expect @is_good(portion, @home.now.day)
  @take_out(portion)
}

// What each of that day's cells holds, and what it says about where that comes from.
fn Parent.cells_on(self, day: Day) -> List<(DishId, Journey)> {
  journeys = journeys_in(plan(@home))
  @home.menu.keys()
    .filter(cell => cell.box.day == day)
    .map(cell => (@home.menu[cell], journeys[cell]))
}

// Returns a dish for each portion that the jobs say to take out of the freezer.
fn Parent.cook(edit self, agenda: Agenda) -> List<DishId> {
  var to_unfreeze = List<DishId>()
  for job in agenda.jobs {
    match job.work {
      :cook(shares) => {
        expect shares.frozen == 0 or @home.dishes[job.dish_id].keeping.freezer_days is not none
        made = Portion { dish_id: job.dish_id, made_on: @home.now.day, place: :fridge }
        @house.grow_by(shares.packed + shares.chilled + shares.left_over, made)
        @house.grow_by(shares.frozen, Portion { ..made, place: :freezer })
      }
      :thaw(portions) | :defrost(portions) => {
        expect (job.work is :thaw(_)) == @home.now.is_evening
        to_unfreeze.grow_by(portions, job.dish_id)
      }
    }
  }

  to_unfreeze
}

// Crosses one portion of the dish off the list, if it's there.
fn cross_off(edit to_unfreeze: List<DishId>, dish_id: DishId) -> Bool {
  _ = to_unfreeze.remove(to_unfreeze.find(dish_id) else return false)
  true
}

// A job names only the dish, so it's tomorrow's cells that say which day's portions to thaw.
fn Parent.thaw_for_tomorrow(edit self, edit to_unfreeze: List<DishId>) {
  today = @home.now.day
  for (dish_id, journey) in @cells_on(today + 1) {
    if journey.route is not :frozen or not cross_off(edit to_unfreeze, dish_id) { continue }
    frozen = Portion { dish_id, made_on: journey.cooked_on, place: :freezer }
    thawed = Portion { ..frozen, place: :thawed(today) }
    expect @is_good(thawed, today + 1)
    @take_out(frozen)
    @house.push(thawed)
  }
}

fn Parent.pack_the_boxes(edit self, edit to_unfreeze: List<DishId>) {
  today = @home.now.day
  for (dish_id, journey) in @cells_on(today) {
    shown = Portion { dish_id, made_on: journey.cooked_on, place: :fridge }
    thawed = Portion { ..shown, place: :thawed(today - 1) }
    if journey.route is not :frozen {
      expect journey.route is :chilled or journey.cooked_on == today
      @pack(shown)
    } else if @house.has(thawed) and @is_good(thawed, today) {
      @pack(thawed)
    } else {
      expect cross_off(edit to_unfreeze, dish_id)
      @pack(Portion { ..shown, place: :freezer })
    }
  }
}

pub fn Parent.live_a_session(edit self) {
  agenda = agenda_for(@home, plan(@home), @home.now)
  expect agenda.minutes == agenda.jobs.sum(job => job.minutes) + agenda.boxes * @home.limits.packing

  var to_unfreeze = @cook(agenda)
  if @home.now.is_evening {
    @thaw_for_tomorrow(edit to_unfreeze)
  } else {
    @pack_the_boxes(edit to_unfreeze)
  }

  expect to_unfreeze == []

  @home = caught_up(@home, @home.now.next())
  @check_the_stock()
}

fn portion_of(lot: Lot) -> Portion {
  Portion { dish_id: lot.dish_id, made_on: lot.cooked_on, place: lot.place }
}

fn counted(portions: [Portion]) -> Map<Portion, Int> {
  var counts = Map<Portion, Int>()
  for portion in portions { counts.get_or_insert(portion, 0) += 1 }
  counts
}

// The page's stock has the same dishes, dates and places as the house, and as many of each.
pub fn Parent.check_the_stock(self) {
  expect counted(@home.stock.flat_map(lot => List.filled(lot.portions, portion_of(lot))))
    == counted(@house)
}

pub fn Parent.add_leftovers(edit self, lot: Lot) {
  @house.grow_by(lot.portions, portion_of(lot))
  @home.add_lot(lot)
}

pub fn Parent.eat_from_lot(edit self, position: Int) {
  lot = copy (@home.stock.get(position) else return)
  @take_out(portion_of(lot))
  @home.take_from(lot, 1)
}

// Throws out what won't be good for the next boxes.
pub fn Parent.throw_out(edit self) {
  var day = if @home.now.is_evening { @home.now.day + 1 } else { @home.now.day }
  while not is_school_day(day) { day += 1 }
  @house = @house.filter(portion => @is_good(portion, day))
  @home.discard_expired()
}
