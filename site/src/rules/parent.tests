// A parent with a real fridge and freezer, who goes only by the jobs and the cells on show. They
// count the keeping times for themselves, so this shares no rule with the code that it checks.
import ./agenda { Agenda, agenda_for }
import ./calendar { Day, is_school_day }
import ./dish { DishId }
import ./household { Household, Lot }
import ./journey { Journey, journeys_in }
import ./keeping { Place }
import ./planner { plan }
import ./rollover { caught_up }

pub data Portion { dish_id: DishId, made_on: Day, place: Place }
pub data Parent { home: Household, house: List<Portion> = [] }

fn Parent.is_good(self, portion: Portion, day: Day) -> Bool {
  keeping = @home.dishes[portion.dish_id].keeping
  age = day - portion.made_on
  if portion.place is :fridge { return 0 <= age <= keeping.fridge_days }
  if portion.place is :thawed(on) and (day - on > 1 or day - on > keeping.fridge_days) {
    return false
  }

  keeping.freezer_days is some(days) and 0 <= age <= days
}

fn Parent.take_out(edit self, portion: Portion) {
  _ = @house.remove(@house.find(portion) else panic("the house has no such portion"))
}

fn Parent.pack(edit self, portion: Portion) {
  expect @is_good(portion, @home.now.day)
  @take_out(portion)
}

// What each of that day's cells holds, and what it says about where that comes from.
fn Parent.cells_on(self, day: Day) -> List<(DishId, Journey)> {
  journeys = journeys_in(plan(@home), @home.made)
  @home.menu.keys()
    .filter(cell => cell.box.day == day)
    .map(cell => (@home.menu[cell], journeys[cell]))
}

// Returns the portions that the jobs say to defrost. Those to thaw are moved to the fridge, going
// by the job alone.
fn Parent.do_the_jobs(edit self, agenda: Agenda) -> List<Portion> {
  today = @home.now.day
  var to_defrost = List<Portion>()
  for job in agenda.jobs {
    frozen = Portion { dish_id: job.batch.dish_id, made_on: job.batch.cooked.day, place: :freezer }
    match job.work {
      :cook(shares) => {
        expect job.batch.cooked.day == today
        expect shares.frozen == 0
          or @home.dishes[job.batch.dish_id].keeping.freezer_days is not none
        chilled = Portion { ..frozen, place: :fridge }
        @house.grow_by(shares.packed + shares.chilled + shares.left_over, chilled)
        @house.grow_by(shares.frozen, frozen)
      }
      :thaw(portions) => {
        thawed = Portion { ..frozen, place: :thawed(today) }
        expect @home.now.is_evening and @is_good(thawed, today + 1)
        expect portions <= @cells_on(today + 1).count(((dish_id, journey)) => {
          dish_id == job.batch.dish_id
            and journey == Journey { cooked_on: job.batch.cooked.day, route: :frozen }
        })

        for _ in 0..portions { @take_out(frozen) }
        @house.grow_by(portions, thawed)
      }
      :defrost(portions) => {
        expect not @home.now.is_evening
        to_defrost.grow_by(portions, frozen)
      }
    }
  }

  to_defrost
}

fn Parent.pack_the_boxes(edit self, edit to_defrost: List<Portion>) {
  today = @home.now.day
  for (dish_id, journey) in @cells_on(today) {
    shown = Portion { dish_id, made_on: journey.cooked_on, place: :fridge }
    thawed = Portion { ..shown, place: :thawed(today - 1) }
    if journey.route is not :frozen {
      expect journey.route is :chilled or journey.cooked_on == today
      @pack(shown)
    } else if @house.has(thawed) and @is_good(thawed, today) {
      @pack(thawed)
    } else {
      frozen = Portion { ..shown, place: :freezer }
      _ = to_defrost.remove(to_defrost.find(frozen) else panic("no job defrosts it"))
      @pack(frozen)
    }
  }
}

pub fn Parent.live_a_session(edit self) {
  agenda = agenda_for(@home, plan(@home), @home.now)
  expect agenda.minutes == agenda.jobs.sum(job => job.minutes) + agenda.boxes * @home.limits.packing

  var to_defrost = @do_the_jobs(agenda)
  if not @home.now.is_evening { @pack_the_boxes(edit to_defrost) }
  expect to_defrost == []

  @home = caught_up(@home, @home.now.next())
  @check_the_stock()
}

fn portion_of(lot: Lot) -> Portion {
  Portion { dish_id: lot.dish_id, made_on: lot.cooked_on, place: lot.place }
}

fn counted(portions: [Portion]) -> Map<Portion, Int> {
  var counts = Map<Portion, Int>()
  for portion in portions { counts.get_or_insert(portion, 0) += 1 }
  counts
}

// The page's stock has the same dishes, dates and places as the house, and as many of each.
pub fn Parent.check_the_stock(self) {
  expect counted(@home.stock.flat_map(lot => List.filled(lot.portions, portion_of(lot))))
    == counted(@house)
}

pub fn Parent.add_leftovers(edit self, lot: Lot) {
  @house.grow_by(lot.portions, portion_of(lot))
  @home.add_lot(lot)
}

pub fn Parent.eat_from_lot(edit self, position: Int) {
  lot = copy (@home.stock.get(position) else return)
  @take_out(portion_of(lot))
  @home.take_from(lot, 1)
}

// Throws out what won't be good for the next boxes.
pub fn Parent.throw_out(edit self) {
  var day = if @home.now.is_evening { @home.now.day + 1 } else { @home.now.day }
  while not is_school_day(day) { day += 1 }
  @house = @house.filter(portion => @is_good(portion, day))
  @home.discard_expired()
}
