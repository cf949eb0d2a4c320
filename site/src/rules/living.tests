// Generated households live through two weeks, changing their minds as they go. A parent does just
// what the page says, and keeps their own list of the portions in the house.
import random
import ./calendar { Day, Session, evening, morning }
import ./dish { Dish, DishId }
import ./household { Household, Limits, Lot, Pin }
import ./keeping { Place }
import ./kitchen { cell_on, family, hana, monday, recipe, ren, sunday, week }
import ./lunchbox { Cell, Compartment }
import ./parent { Parent }
import ./planner { plan }
import ./rollover { caught_up }
import ./suggestions { suggest }
import ./tally { tally_for }

type Few = Int where 0 <= it <= 3
type Portions = Int where 1 <= it <= 6
type DaysAhead = Int where 0 <= it <= 11

data Recipe { makes: Portions, minutes: Few, fridge: Few, freezer: Portions?, has_egg: Bool }
data Entry { dish: Few, day: DaysAhead, is_for_hana: Bool, compartment: Compartment }
data Leftovers { dish: Few, days_old: Few, is_frozen: Bool, portions: Portions }
data Pinning { job: DaysAhead, move: DaysAhead, portions: Portions }
data OwnMinutes { days_ahead: Few, is_evening: Bool, quarters: Few? }

type Choice = pin(Pinning) | unpin(Few) | tick(Few) | set_minutes(OwnMinutes)

type Step =
  | put(Entry)
  | clear(Entry)
  | wait(Few)
  | change_dish(Few, Recipe)
  | add_leftovers(Leftovers)
  | eat_from_lot(Few)
  | freeze_a_row(DaysAhead)
  | throw_out
  | take_suggestions
  | choose(Choice)

fn dish_for(it: Recipe) -> Dish {
  recipe(
    "Dish",
    makes: it.makes,
    minutes: it.minutes * 15,
    fridge: it.fridge,
    freezer: it.freezer,
    course: :side,
    from: if it.has_egg { "egg" } else { "carrot" },
  )
}

fn family_with(recipes: [Recipe; 4], entries: [Entry]) -> Household {
  var home = family()
  for it in recipes { home.add_dish(dish_for(it)) }
  for entry in entries { apply(edit home, entry, true) }
  home
}

fn apply(edit home: Household, entry: Entry, is_put: Bool) {
  cell = cell_on(monday + entry.day, if entry.is_for_hana { hana } else { ren }, entry.compartment)
  if is_put { home.put(cell, home.dishes.keys()[entry.dish]) } else { home.clear(cell) }
}

fn lot_of(home: Household, it: Leftovers) -> Lot {
  Lot {
    dish_id: home.dishes.keys()[it.dish],
    cooked_on: home.now.day - it.days_old,
    place: if it.is_frozen { :freezer } else { :fridge },
    portions: it.portions,
  }
}

fn choose(edit parent: Parent, choice: Choice) {
  match choice {
    :pin(it) => parent.pin_a_job(it.job, it.move, it.portions)
    :unpin(job) => parent.unpin_a_job(job)
    :tick(job) => parent.tick_a_job(job)
    :set_minutes(it) => {
      session = Session { day: parent.home.now.day + it.days_ahead, is_evening: it.is_evening }
      parent.home.set_minutes(session, it.quarters.map(quarters => quarters * 15))
    }
  }
}

fn after_choices(take home: Household, choices: [Choice]) -> Household {
  var parent = Parent { home, promised: home.pins.map(pin => Pin { ..pin, held_for: [] }) }
  for choice in choices { choose(edit parent, choice) }
  parent.home
}

fn take_step(edit parent: Parent, step: Step) {
  dish_ids = parent.home.dishes.keys()
  match step {
    :put(entry) => apply(edit parent.home, entry, true)
    :clear(entry) => apply(edit parent.home, entry, false)
    :wait(sessions) => for _ in 0..sessions { parent.live_a_session() }
    :change_dish(dish, it) => parent.home.replace_dish(dish_ids[dish], dish_for(it))
    :add_leftovers(it) => parent.add_leftovers(lot_of(parent.home, it))
    :eat_from_lot(position) => parent.eat_from_lot(position)
    :freeze_a_row(row) => parent.freeze_a_row(row)
    :throw_out => parent.throw_out()
    :choose(choice) => choose(edit parent, choice)
    :take_suggestions => for it in suggest(parent.home, parent.home.now.week()) {
      expect parent.home.put(it.cell, it.dish_id)
    }
  }

  parent.check_the_stock()
}

fn live_two_weeks(recipes: [Recipe; 4], entries: [Entry], steps: [Step]) {
  var parent = Parent { home: family_with(recipes, entries) }
  for step in steps { take_step(edit parent, step) }
  while parent.home.now < morning(monday + 12) { parent.live_a_session() }
}

test "a parent who follows the page finds the very portion that each cell shows, and it's good" (
  recipes: [Recipe; 4],
  entries: List<Entry>,
  steps: List<Step>,
) {
  live_two_weeks(recipes, entries, steps)
}

// Generated menus are often sparse, so this one has a dish every day, and tries each kind of step.
test "a daily dish is followed from its leftovers and its batches, whatever its keeping times" {
  daily = Recipe {
    makes: 3,
    minutes: 1,
    fridge: each(0, 1, 2),
    freezer: each(none, 2, 3, 6),
    has_egg: false,
  }

  entries =
    List.filled_by(12, day => Entry { dish: 0, day, is_for_hana: false, compartment: :first_side })
  live_two_weeks([daily; 4], entries, [
    :add_leftovers(Leftovers { dish: 0, days_old: 1, is_frozen: each(false, true), portions: 4 }),
    :wait(3),
    :eat_from_lot(0),
    :wait(3),
    :clear(entries[3]),
    :take_suggestions,
    :wait(2),
    :change_dish(0, Recipe { ..daily, fridge: each(0, 1) }),
    :wait(3),
    :throw_out,
  ])
}

test "a parent who overrules the plan in every session cooks each pin once, and fills each cell" (
  recipes: [Recipe; 4],
  entries: List<Entry>,
  choices: [Choice; 24],
) {
  live_two_weeks(recipes, entries, choices.flat_map(it => [Step.choose(it), Step.wait(1)]))
}

// A tick has most to upset in a full week with little time. `tick_a_job` compares the cards.
test "a parent who ticks jobs in every session of a crowded week finds each card as it was" (
  recipes: [Recipe; 4],
  entries: [Entry; 30],
  stock: [Leftovers; 3],
  limits: (Few, Few, Few),
  sessions: [(Step, [Few; 3]); 10],
) {
  set_time_limit(120s)
  var parent = Parent {
    home: family_with(recipes, entries.map(it => Entry { ..it, day: it.day % 5 })),
  }

  parent.home.limits = Limits {
    morning: limits.0 * 20,
    evening: limits.1 * 20,
    sunday: limits.2 * 40,
  }

  for it in stock { take_step(edit parent, :add_leftovers(it)) }
  for (step, jobs) in sessions {
    for job in jobs {
      take_step(edit parent, :choose(:tick(job)))
      if job == 0 { take_step(edit parent, step) }
    }

    parent.live_a_session()
  }
}

// Generated values lean toward the small and the alike, and so miss the rarer ways to upset a card.
// This draws a family's week evenly. It fills some cells, and then ticks a job after each change.
fn tick_through_a_week(seed: Int) {
  var rng = random.new(u64(seed))
  start = if seed % 4 == 0 { morning(sunday) } else { evening(sunday) }
  var parent = Parent { home: draw_family(edit rng, start) }
  dishes = 1 + rng.below(4)
  days = if seed % 3 == 0 { 12 } else { 5 }

  cells_to_fill = rng.below(36)
  for _ in 0..cells_to_fill {
    take_step(edit parent, :put(draw_details(edit rng, dishes, days).entry))
  }

  for _ in week.sessions() {
    for _ in 0..ticks_per_session {
      details = draw_details(edit rng, dishes, days)
      take_step(edit parent, draw_change(edit rng, details))
      take_step(edit parent, :choose(:tick(rng.below(4))))
    }

    parent.live_a_session()
  }
}

const ticks_per_session = 4

// It has four dishes, and nothing planned.
fn draw_family(edit rng: random.Rng, now: Session) -> Household {
  var home = family(now)
  for _ in 0..4 {
    home.add_dish(
      recipe(
        "Dish",
        makes: 1 + rng.below(6),
        minutes: rng.below(7) * 5,
        fridge: rng.below(5),
        freezer: if rng.below(4) == 0 { none } else { 1 + rng.below(12) },
      )
    )
  }

  home.limits = Limits {
    morning: rng.below(5) * 10,
    evening: rng.below(5) * 10,
    sunday: rng.below(5) * 20,
  }

  home
}

// Each kind of change takes what it needs from these.
data Details { entry: Entry, few: Few, portions: Portions, either: Bool }

// The entry is for one of the first so many dishes and days.
fn draw_details(edit rng: random.Rng, dishes: Int, days: Int) -> Details {
  entry = Entry {
    dish: rng.below(dishes),
    day: rng.below(days),
    is_for_hana: rng.below(2) == 0,
    compartment: Compartment.all[rng.below(5)],
  }

  Details { entry, few: rng.below(4), portions: 1 + rng.below(6), either: rng.below(2) == 0 }
}

// Every tick pins the rest of its card, so unpinning is the likeliest.
table Change    | weight: Int {
  put           | 2
  clear         | 1
  add_leftovers | 1
  eat           | 1
  freeze        | 1
  pin           | 1
  take_time_off | 1
  unpin         | 4
}

const weighted_changes = Change.all.flat_map(change => List.filled(change.weight, change))

fn draw_change(edit rng: random.Rng, details: Details) -> Step {
  Details { entry, few, portions, either } = details
  match weighted_changes[rng.below(weighted_changes.size)] {
    :put => :put(entry)
    :clear => :clear(entry)
    :add_leftovers =>
      :add_leftovers(Leftovers { dish: entry.dish, days_old: few, is_frozen: either, portions })
    :eat => :eat_from_lot(few)
    :freeze => :freeze_a_row(few)
    :pin => :choose(:pin(Pinning { job: few, move: rng.below(12), portions }))
    :take_time_off =>
      :choose(:set_minutes(OwnMinutes { days_ahead: few, is_evening: either, quarters: 0 }))
    :unpin => :choose(:unpin(few))
  }
}

test "a parent who changes the plan between ticks finds each card as it was before the tick" {
  set_time_limit(120s)
  for seed in 0..8000 { expect tick_through_a_week(seed) succeeds }
}

test "a parent who adds leftovers and freezes a row in every session still packs only good portions" (
  recipes: [Recipe; 4],
  entries: List<Entry>,
  sessions: [(Leftovers, DaysAhead); 12],
) {
  live_two_weeks(recipes, entries, sessions.flat_map(((leftovers, row)) => [
    Step.add_leftovers(leftovers),
    Step.freeze_a_row(row),
    Step.wait(1),
  ]))
}

// The old portions are all from before Sunday, and no others are, so the parent can tell them.
test "once egg is taken out of a dish, it's kept from Hana for just as long as an old portion lasts" (
  recipes: [Recipe; 4],
  entries: List<Entry>,
  old_portions: [Leftovers; 2],
  steps: [Step; 12],
) {
  var parent = Parent { home: family_with(recipes, entries) }
  dish_id = copy parent.home.dishes.keys()[0]
  take_step(edit parent, :change_dish(0, Recipe { ..recipes[0], has_egg: true }))
  for it in old_portions {
    take_step(edit parent, :add_leftovers(Leftovers {
      ..it,
      dish: 0,
      days_old: max(it.days_old, 1),
    }))
  }

  for step in steps.flat_map(it => [Step.change_dish(0, recipes[0]), it, Step.wait(1)]) {
    take_step(edit parent, match step {
      :change_dish(dish, it) => :change_dish(dish, Recipe { ..it, has_egg: false })
      :add_leftovers(it) => :add_leftovers(Leftovers { ..it, days_old: 0 })
      else => step
    })

    has_egg = parent.house.any(it => it.dish_id == dish_id and it.made_on < sunday)
    var home = copy parent.home
    expect home.put(cell_on(home.now.next_school_day(), hana), dish_id) != has_egg
  }
}

test "the stock is the same whether or not the page was opened on the way" (
  recipes: [Recipe; 4],
  entries: List<Entry>,
  choices: List<Choice>,
  opened: DaysAhead,
) {
  home = after_choices(family_with(recipes, entries), choices)
  end = morning(monday + 12)
  expect caught_up(caught_up(home, morning(monday + opened)), end) == caught_up(home, end)
}

test "the two weeks pack every cell, and account for every portion" (
  recipes: [Recipe; 4],
  entries: List<Entry>,
  choices: List<Choice>,
) {
  home = after_choices(family_with(recipes, entries), choices)
  batches = plan(home)
  (first, second) = (tally_for(batches, home.now, week), tally_for(batches, home.now, week.plus(1)))
  expect first.packed + second.packed == home.menu.size
  expect first.packed + first.wasted + second.total() == batches.sum(batch => batch.size)
}

fn try_the_suggestions(home: Household) {
  before = plan(home)
  suggestions = suggest(home, week)
  for taken in suggestions.map(it => List.filled(1, it)) + [suggestions] {
    var changed = copy home
    for it in taken { expect changed.put(it.cell, it.dish_id) }
    after = plan(changed)
    expect after.size <= before.size
    for dish_id, _ in home.dishes {
      expect after.count(it => it.dish_id == dish_id) <= before.count(it => it.dish_id == dish_id)
    }

    // A dish with nothing to waste next week has to cut this week's waste. Any other mustn't add to
    // it, and has to cut one of the two.
    urgent = taken.count(
      it => tally_for(
        before.filter(batch => batch.dish_id == it.dish_id),
        home.now,
        week.plus(1),
      ).wasted == 0
    )
    saved = [week, week.plus(1)].map(
      it => tally_for(before, home.now, it).wasted - tally_for(after, home.now, it).wasted
    )
    expect saved[0] >= urgent
    if taken.size == 1 { expect saved[0] > 0 or saved[1] > 0 }
  }
}

test "a suggestion cuts the waste with no more batches, alone or with the others" (
  recipes: [Recipe; 4],
  entries: List<Entry>,
  stock: List<Leftovers>,
  choices: List<Choice>,
) {
  var home = family_with(recipes, entries)
  try_the_suggestions(home)
  for it in stock { home.add_lot(lot_of(home, it)) }
  try_the_suggestions(home)
  try_the_suggestions(after_choices(home, choices))
}

test "a suggestion that would help only along with another isn't made" {
  recipes = [
    Recipe { makes: 4, minutes: 1, fridge: 3, freezer: none, has_egg: false },
    Recipe { makes: 1, minutes: 0, fridge: 0, freezer: none, has_egg: false },
    Recipe { makes: 1, minutes: 2, fridge: 0, freezer: 1, has_egg: false },
    Recipe { makes: 2, minutes: 2, fridge: 0, freezer: 5, has_egg: false },
  ]
  entries = [
    Entry { dish: 2, day: 4, is_for_hana: false, compartment: :second_side },
    Entry { dish: 2, day: 0, is_for_hana: false, compartment: :second_side },
    Entry { dish: 3, day: 4, is_for_hana: false, compartment: :treat },
    Entry { dish: 2, day: 0, is_for_hana: false, compartment: :first_side },
    Entry { dish: 0, day: 4, is_for_hana: true, compartment: :second_side },
  ]
  try_the_suggestions(family_with(recipes, entries))
}

fn follow_the_plan(take home: Household) {
  var planned = plan(home).map(batch => batch.dish_id)
  while home.now < morning(monday + 12) {
    for batch in plan(home).filter(it => it.is_cooked_at(home.now)) {
      _ = planned.remove(planned.find(batch.dish_id) else panic("one batch too many"))
    }

    home = caught_up(home, home.now.next())
  }
}

test "following the plan never brings a batch that wasn't shopped for" (
  recipes: [Recipe; 4],
  entries: List<Entry>,
  limits: (Few, Few, Few),
  choices: List<Choice>,
) {
  var home = family_with(recipes, entries)
  home.limits = Limits { morning: limits.0 * 15, evening: limits.1 * 15, sunday: limits.2 * 30 }
  expect follow_the_plan(home) succeeds
  expect follow_the_plan(after_choices(home, choices)) succeeds
}

test "a crowded week needs no extra batch when its cooking is shuffled" {
  recipes = [
    Recipe { makes: 1, minutes: 3, fridge: 0, freezer: 5, has_egg: false },
    Recipe { makes: 4, minutes: 2, fridge: 0, freezer: none, has_egg: false },
    Recipe { makes: 1, minutes: 2, fridge: 3, freezer: none, has_egg: false },
    Recipe { makes: 4, minutes: 1, fridge: 1, freezer: 2, has_egg: false },
  ]
  entries = [
    Entry { dish: 0, day: 4, is_for_hana: true, compartment: :main },
    Entry { dish: 2, day: 11, is_for_hana: true, compartment: :treat },
    Entry { dish: 1, day: 10, is_for_hana: false, compartment: :main },
    Entry { dish: 0, day: 1, is_for_hana: true, compartment: :treat },
    Entry { dish: 2, day: 1, is_for_hana: true, compartment: :second_side },
    Entry { dish: 3, day: 3, is_for_hana: true, compartment: :treat },
    Entry { dish: 3, day: 2, is_for_hana: true, compartment: :second_side },
    Entry { dish: 2, day: 10, is_for_hana: true, compartment: :main },
    Entry { dish: 0, day: 2, is_for_hana: true, compartment: :treat },
    Entry { dish: 0, day: 7, is_for_hana: true, compartment: :rice },
    Entry { dish: 2, day: 0, is_for_hana: true, compartment: :treat },
    Entry { dish: 3, day: 4, is_for_hana: true, compartment: :treat },
    Entry { dish: 3, day: 8, is_for_hana: true, compartment: :second_side },
    Entry { dish: 1, day: 1, is_for_hana: true, compartment: :second_side },
    Entry { dish: 2, day: 3, is_for_hana: false, compartment: :treat },
    Entry { dish: 0, day: 4, is_for_hana: false, compartment: :rice },
    Entry { dish: 2, day: 10, is_for_hana: false, compartment: :main },
  ]
  var home = family_with(recipes, entries)
  home.limits = Limits { morning: 12, evening: 29, sunday: 15 }
  expect follow_the_plan(home) succeeds
}
