// A parent with a real fridge and freezer, who goes only by the jobs and the cells on show. They
// count the keeping times for themselves, so this shares no rule with the code that it checks.
import ./agenda { Agenda, Work, agenda_for }
import ./batch { Batch }
import ./calendar { Day, Session, is_school_day }
import ./dish { BatchSize, DishId }
import ./freezing { freeze_spare }
import ./household { Household, Lot, Pin }
import ./journey { Journey, journeys_in }
import ./keeping { Place }
import ./made { Shares }
import ./pinning { moves_for, pin_batch, unpin_batch }
import ./planner { plan }
import ./rollover { caught_up }
import ./ticking { tick_job }

pub data Portion { dish_id: DishId, made_on: Day, place: Place }

// `promised` has the batches that they've pinned, and have yet to cook.
pub data Parent { home: Household, house: List<Portion> = [], promised: List<Pin> = [] }

fn Parent.is_good(self, portion: Portion, day: Day) -> Bool {
  keeping = @home.dishes[portion.dish_id].keeping
  age = day - portion.made_on
  if portion.place is :fridge { return 0 <= age <= keeping.fridge_days }
  if portion.place is :thawed(on) and (day - on > 1 or day - on > keeping.fridge_days) {
    return false
  }

  keeping.freezer_days is some(days) and 0 <= age <= days
}

fn Parent.take_out(edit self, portion: Portion) {
  _ = @house.remove(@house.find(portion) else panic("the house has no such portion"))
}

fn Parent.pack(edit self, portion: Portion) {
  expect @is_good(portion, @home.now.day)
  @take_out(portion)
}

// What each of that day's cells holds, and what it says about where that comes from.
fn Parent.cells_on(self, day: Day) -> List<(DishId, Journey)> {
  journeys = journeys_in(plan(@home), @home.made)
  @home.menu.keys()
    .filter(cell => cell.box.day == day)
    .map(cell => (@home.menu[cell], journeys[cell]))
}

// A job that's shown as pinned has to be one that they pinned, in that session and at that size.
fn Parent.cross_off(edit self, batch: Batch) {
  if not batch.is_pinned() { return }
  pin = Pin { dish_id: batch.dish_id, session: batch.cooked, portions: batch.size }
  _ = @promised.remove(@promised.find(pin) else panic("no such batch was pinned"))
}

fn Parent.cook(edit self, batch: Batch, shares: Shares) {
  dish = @home.dishes[batch.dish_id]
  chilled = shares.packed + shares.chilled + shares.left_over
  expect batch.cooked.day == @home.now.day
  expect shares.frozen == 0 or dish.keeping.freezer_days is not none
  expect chilled + shares.frozen == if batch.is_pinned() { batch.size } else { dish.batch_size }

  portion = Portion { dish_id: batch.dish_id, made_on: @home.now.day, place: :fridge }
  @house.grow_by(chilled, portion)
  @house.grow_by(shares.frozen, Portion { ..portion, place: :freezer })
  @cross_off(batch)
}

// Returns the portions that the jobs say to defrost. Those to thaw are moved to the fridge, going
// by the job alone.
fn Parent.do_the_jobs(edit self, agenda: Agenda) -> List<Portion> {
  today = @home.now.day
  var to_defrost = List<Portion>()
  for job in agenda.jobs {
    frozen = Portion { dish_id: job.batch.dish_id, made_on: job.batch.cooked.day, place: :freezer }
    match job.work {
      :cook(shares) => @cook(job.batch, shares)
      :thaw(portions) => {
        thawed = Portion { ..frozen, place: :thawed(today) }
        expect @home.now.is_evening and @is_good(thawed, today + 1)
        expect portions <= @cells_on(today + 1).count(((dish_id, journey)) => {
          dish_id == job.batch.dish_id
            and journey == Journey { cooked_on: job.batch.cooked.day, route: :frozen }
        })

        for _ in 0..portions { @take_out(frozen) }
        @house.grow_by(portions, thawed)
      }
      :defrost(portions) => {
        expect not @home.now.is_evening
        to_defrost.grow_by(portions, frozen)
      }
    }
  }

  to_defrost
}

fn Parent.pack_the_boxes(edit self, edit to_defrost: List<Portion>) {
  today = @home.now.day
  for (dish_id, journey) in @cells_on(today) {
    shown = Portion { dish_id, made_on: journey.cooked_on, place: :fridge }
    thawed = Portion { ..shown, place: :thawed(today - 1) }
    if journey.route is not :frozen {
      expect journey.route is :chilled or journey.cooked_on == today
      @pack(shown)
    } else if @house.has(thawed) and @is_good(thawed, today) {
      @pack(thawed)
    } else {
      frozen = Portion { ..shown, place: :freezer }
      _ = to_defrost.remove(to_defrost.find(frozen) else panic("no job defrosts it"))
      @pack(frozen)
    }
  }
}

pub fn Parent.live_a_session(edit self) {
  agenda = agenda_for(@home, plan(@home), @home.now)
  expect agenda.minutes
    == agenda.jobs.sum(job => job.minutes)
      + agenda.made.sum(job => job.minutes())
      + agenda.boxes * @home.limits.packing

  var to_defrost = @do_the_jobs(agenda)
  if not @home.now.is_evening { @pack_the_boxes(edit to_defrost) }
  expect to_defrost == []
  expect @promised.all(pin => pin.session > @home.now)

  @home = caught_up(@home, @home.now.next())
  @check_the_stock()
}

fn portion_of(lot: Lot) -> Portion {
  Portion { dish_id: lot.dish_id, made_on: lot.cooked_on, place: lot.place }
}

fn counted<T: Key + Copy + Owned>(items: [T]) -> Map<T, Int> {
  var counts = Map<T, Int>()
  for item in items { counts.get_or_insert(item, 0) += 1 }
  counts
}

// The page's stock has the same dishes, dates and places as the house, and as many of each.
pub fn Parent.check_the_stock(self) { expect stock_at(@home, @home.now) == counted(@house) }

pub fn Parent.add_leftovers(edit self, lot: Lot) {
  @house.grow_by(lot.portions, portion_of(lot))
  @home.add_lot(lot)
}

pub fn Parent.eat_from_lot(edit self, position: Int) {
  lot = copy (@home.stock.get(position) else return)
  @take_out(portion_of(lot))
  @home.take_from(lot, 1)
}

fn Parent.batch_of_lot(self, position: Size) -> Batch {
  plan(@home).first_where(batch => batch.source == :lot(position)) else panic("it has no batch")
}

// Tries to freeze one of the rows, whatever it is. In the house, they move only portions with no
// box, that are still good in the fridge and that keep at least as long in the freezer.
pub fn Parent.freeze_a_row(edit self, choice: Int) {
  if @home.stock.is_empty() { return }
  position = choice % @home.stock.size
  lot = copy @home.stock[position]
  batch = @batch_of_lot(position)
  freeze_spare(edit @home, batch)

  portion = portion_of(lot)
  freezer_days = batch.dish.keeping.freezer_days else return
  if freezer_days < batch.dish.keeping.fridge_days { return }
  if portion.place is not :fridge or not @is_good(portion, @home.now.day) { return }
  spare = lot.portions - batch.servings.size
  for _ in 0..spare { @take_out(portion) }
  @house.grow_by(spare, Portion { ..portion, place: :freezer })

  // Those that stay keep their boxes.
  if spare < lot.portions { expect @batch_of_lot(position).servings == batch.servings }
}

// Throws out what won't be good for the next boxes.
pub fn Parent.throw_out(edit self) {
  var day = if @home.now.is_evening { @home.now.day + 1 } else { @home.now.day }
  while not is_school_day(day) { day += 1 }
  @house = @house.filter(portion => @is_good(portion, day))
  @home.discard_expired()
}

// A `choice` picks one of those on offer, going round again if there are fewer.
fn Parent.batch_to_cook(self, choice: Int) -> Batch? {
  batches = plan(@home).filter(batch => batch.is_to_cook())
  if batches.is_empty() { none } else { batches[choice % batches.size] }
}

pub fn Parent.pin_a_job(edit self, choice: Int, move: Int, portions: BatchSize) {
  batch = @batch_to_cook(choice) else return
  sessions: List<Session> = [batch.cooked] + moves_for(batch, @home.now)
  session = sessions[move % sessions.size]
  @cross_off(batch)
  @promised.push(Pin { dish_id: batch.dish_id, session, portions })
  pin_batch(edit @home, batch, session, portions)
}

pub fn Parent.unpin_a_job(edit self, choice: Int) {
  batch = @batch_to_cook(choice) else return
  @cross_off(batch)
  unpin_batch(edit @home, batch)
}

// Does one of the current session's cooking jobs, and ticks it.
pub fn Parent.tick_a_job(edit self, choice: Int) {
  session = max(@home.now, @home.now.week().prep_session())
  jobs = agenda_for(@home, plan(@home), session).jobs.filter(job => job.work is :cook(_))
  if jobs.is_empty() or session.day != @home.now.day { return }
  job = jobs[choice % jobs.size]
  if job.work is :cook(shares) { @cook(job.batch, shares) }

  // The card's other jobs are now as good as pinned.
  for other in jobs.map(it => it.batch).filter(it => not it.is_pinned() and it != job.batch) {
    @promised.push(Pin { dish_id: other.dish_id, session, portions: other.size })
  }

  // The card says all that it did, and the session's end will record the same as with no tick.
  before = copy @home
  tick_job(edit @home, job.batch, 0)
  expect @home.made.size == before.made.size + 1
  expect card_of(@home, session) == card_of(before, session)
  expect stock_at(@home, session.next()) == stock_at(before, session.next())
  expect plan(@home).count(it => it.is_to_cook()) < plan(before).count(it => it.is_to_cook())
}

// How often each line is on a session's card, ticked or not.
fn card_of(home: Household, session: Session) -> Map<(DishId, Day, Work), Int> {
  agenda = agenda_for(home, plan(home), session)
  lines = agenda.jobs.map(job => (job.batch.dish_id, job.batch.cooked.day, job.work))
    + agenda.made.map(job => (job.dish_id, job.session.day, Work.cook(job.shares)))
  counted(lines)
}

fn stock_at(home: Household, session: Session) -> Map<Portion, Int> {
  counted(
    caught_up(home, session).stock.flat_map(lot => List.filled(lot.portions, portion_of(lot)))
  )
}
