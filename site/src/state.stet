// The household and the purchases as they're saved in this browser, the week that's on show, and
// what follows from them.
import storage
import extra/undo
import ./dates { current_session }
import ./rules/agenda { agendas_for }
import ./rules/batch { Batch }
import ./rules/calendar { Week, week_of }
import ./rules/child { ChildId }
import ./rules/dish { BatchSize }
import ./rules/household { Household, Lot }
import ./rules/planner { plan }
import ./rules/rollover { caught_up }
import ./rules/journey { journeys_in }
import ./rules/lunchbox { Cell }
import ./rules/saved_data { read_household }
import ./rules/shopping { Purchase }
import ./rules/suggestions { Suggestion, suggest }
import ./rules/tally { tally_for }
import ./sample { sample_household }

var now = current_session()
var first_visit = sample_household(@now)

// All that Undo takes back.
data Entries { home: Household, purchases: List<Purchase> }

var history = undo.History<Entries>.new(max_steps: 100)

// An undo would erase what another tab has saved.
live saved = storage.slot(
  "household",
  @first_visit,
  from_text: read_household,
  on.outside_change: @history.clear(),
)

// What's been bought stays in this browser, and isn't in a copy. The key can't change, or the lines
// that are saved under it would be lost.
live saved_purchases = storage.slot("ticks", List<Purchase>(), on.outside_change: @history.clear())

pub live purchases = @saved_purchases.value
pub live is_unreadable = @saved.is_unreadable
pub live home = caught_up(@saved.value, @now)
pub live batches = plan(@home)
pub live journeys = journeys_in(@batches, @home.made)

pub fn is_untouched_sample() -> Bool { @saved.found is none }

var chosen_week: Week? = none

pub live week = @chosen_week else first_week_to_show(@home)
pub live agendas = agendas_for(@home, @batches, @week)
pub live tally = tally_for(@batches, @home.now, @week)
pub live suggestions = suggest(@home, @week)

pub fn suggestion_for(cell: Cell) -> Suggestion? { @suggestions.first_where(it => it.cell == cell) }

// That's the current week, unless planning has only begun for the next.
fn first_week_to_show(home: Household) -> Week {
  current = home.now.week()
  weeks = home.menu.keys().map(cell => week_of(cell.box.day))
    + home.pins.map(it => it.session.week())
    + home.made.map(it => it.session.week())
  if not weeks.has(current) and weeks.has(current.plus(1)) { current.plus(1) } else { current }
}

// Which of the style sheet's four colors a child's boxes have.
pub fn lacquer_of(child: ChildId) -> Int { (@home.children.position(child) else 0) % 4 }

pub fn show_week(week: Week) { @chosen_week = week }

pub live can_undo = @history.can_undo()
pub live can_redo = @history.can_redo()

// Saves a change to the household as one step that can be undone. Returns false if it made no
// difference.
pub fn change(make_change: pure fn(edit Household)) -> ignorable Bool {
  read_the_clock()
  @chosen_week = @week
  session = copy @now
  before = @saved.change(household => {
    household = caught_up(household, session)
    apply(edit household, make_change)
  }) else return false

  @history.record(Entries { home: before, purchases: @purchases })
  true
}

// This leaves the household unsaved, so that shopping for the sample doesn't count as touching it.
pub fn change_purchases(make_change: pure fn(edit List<Purchase>)) {
  read_the_clock()
  before = @saved_purchases.change(bought => apply(edit bought, make_change)) else return
  @history.record(Entries { home: @home, purchases: before })
}

// Returns the value as it was before, or none if the change made no difference.
fn apply<T: Equal + Copy>(edit value: T, make_change: pure fn(edit T)) -> T? {
  before = copy value
  make_change(edit value)
  if value == before { none } else { before }
}

// Another tab may have filled one of the cells since the suggestions were drawn.
pub fn take_suggestions(taken: [Suggestion]) {
  change(
    home => for it in taken {
      if not home.menu.has(it.cell) { home.put(it.cell, it.dish_id) }
    }
  )
}

// A job can stay on show for a minute after its session has ended.
pub fn is_still_planned(batch: Batch) -> Bool {
  read_the_clock()
  @batches.has(batch)
}

pub fn take_from_stock(lot: Lot, portions: BatchSize) {
  change(home => home.take_from(lot, portions))
}

pub fn undo() {
  read_the_clock()
  var entries = Entries { home: @home, purchases: @purchases }
  if @history.undo(edit entries) { restore(entries) }
}

pub fn redo() {
  read_the_clock()
  var entries = Entries { home: @home, purchases: @purchases }
  if @history.redo(edit entries) { restore(entries) }
}

// Saving a household that hasn't changed would make the sample count as touched.
fn restore(entries: Entries) {
  if entries.home != @home { @saved.set(entries.home) }
  if entries.purchases != @purchases { @saved_purchases.set(entries.purchases) }
}

// Once a session is over its work has been done, so there's no going back to before it.
fn read_the_clock() {
  session = current_session()
  if session == @now { return }
  if session.week() != @now.week() { @chosen_week = none }
  @now = session
  @history.clear()
}

task follow_the_clock {
  loop {
    await sleep(1m)
    read_the_clock()
  }
}

// A phone stops the timer while the page is out of sight.
task catch_up_on_return {
  loop {
    await Window.wait_for(["visibilitychange"])
    read_the_clock()
  }
}
