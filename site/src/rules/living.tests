// Generated households live through two weeks, changing their minds as they go. A parent does just
// what each session's agenda says, and these tests keep their own list of the portions in the
// house.
import ./agenda { Agenda, Shares, agenda_for }
import ./calendar { Session, morning }
import ./dish { DishId }
import ./household { Household, Limits }
import ./kitchen { cell_on, family, hana, monday, recipe, ren, week }
import ./lunchbox { Compartment }
import ./planner { plan }
import ./rollover { caught_up }
import ./suggestions { suggest }
import ./tally { tally_for }

type Few = Int where 0 <= it <= 3
type Portions = Int where 1 <= it <= 6
type DaysAhead = Int where 0 <= it <= 11

data Recipe { makes: Portions, minutes: Few, fridge: Few, freezer: Portions?, has_egg: Bool }
data Entry { dish: Few, day: DaysAhead, is_for_hana: Bool, compartment: Compartment }
type Step = put(Entry) | clear(Entry) | wait(Few)

fn family_with(recipes: [Recipe; 4], entries: [Entry]) -> Household {
  var home = family()
  for it in recipes {
    from = if it.has_egg { "egg" } else { "carrot" }
    home.add_dish(
      recipe(
        "Dish",
        makes: it.makes,
        minutes: it.minutes * 15,
        fridge: it.fridge,
        freezer: it.freezer,
        course: :side,
        from: from,
      )
    )
  }

  for entry in entries { apply(edit home, entry, true) }
  home
}

fn apply(edit home: Household, entry: Entry, is_put: Bool) {
  cell = cell_on(monday + entry.day, if entry.is_for_hana { hana } else { ren }, entry.compartment)
  if is_put { home.put(cell, home.dishes.keys()[entry.dish]) } else { home.clear(cell) }
}

// A real portion. It may be packed until `good_until`.
data Portion { dish_id: DishId, is_frozen: Bool, good_until: Int }

fn do_jobs(edit house: List<Portion>, agenda: Agenda) {
  today = agenda.session.day
  for job in agenda.jobs {
    match job.work {
      :cook(shares) => {
        keeping = job.dish.keeping
        chilled = Portion {
          dish_id: job.dish_id,
          is_frozen: false,
          good_until: today + keeping.fridge_days,
        }

        house.grow_by(shares.packed + shares.chilled + shares.left_over, chilled)
        for _ in 0..shares.frozen {
          days = keeping.freezer_days else panic("told to freeze a dish that's unsuitable")
          house.push(Portion { ..chilled, is_frozen: true, good_until: today + days })
        }
      }
      :thaw(portions) => for _ in 0..portions { thaw(edit house, job.dish_id, today + 1) }
      :defrost(portions) => for _ in 0..portions { thaw(edit house, job.dish_id, today) }
    }
  }
}

fn thaw(edit house: List<Portion>, dish_id: DishId, for_day: Int) {
  take_oldest(edit house, dish_id, true, for_day)
  house.push(Portion { dish_id, is_frozen: false, good_until: for_day })
}

fn take_oldest(edit house: List<Portion>, dish_id: DishId, is_frozen: Bool, day: Int) {
  house.sort_by(it => it.good_until)
  found = house.find_where(
    it => it.dish_id == dish_id and it.is_frozen == is_frozen and it.good_until >= day
  )
  _ = house.remove(found else panic("there's no good portion to take"))
}

fn live_a_session(edit home: Household, edit house: List<Portion>) {
  agenda = agenda_for(home, plan(home), home.now)
  expect agenda.minutes == agenda.jobs.sum(job => job.minutes) + agenda.boxes * home.limits.packing
  do_jobs(edit house, agenda)
  for cell, dish_id in home.menu {
    if morning(cell.box.day) == home.now { take_oldest(edit house, dish_id, false, cell.box.day) }
  }

  home = caught_up(home, home.now.next())
  expect home.stock.sum(lot => Int(lot.portions)) == house.size
}

test "a parent who follows the agenda always has a good portion to pack" (
  recipes: [Recipe; 4],
  entries: List<Entry>,
  steps: List<Step>,
) {
  var home = family_with(recipes, entries), house = List<Portion>()
  for step in steps {
    match step {
      :put(entry) => apply(edit home, entry, true)
      :clear(entry) => apply(edit home, entry, false)
      :wait(sessions) => for _ in 0..sessions { live_a_session(edit home, edit house) }
    }
  }

  while home.now < morning(monday + 12) { live_a_session(edit home, edit house) }
}

test "the stock is the same whether or not the page was opened on the way" (
  recipes: [Recipe; 4],
  entries: List<Entry>,
  opened: DaysAhead,
) {
  home = family_with(recipes, entries)
  end = morning(monday + 12)
  expect caught_up(caught_up(home, morning(monday + opened)), end) == caught_up(home, end)
}

test "the two weeks pack every cell, and account for every portion" (
  recipes: [Recipe; 4],
  entries: List<Entry>,
) {
  home = family_with(recipes, entries)
  batches = plan(home)
  (first, second) = (tally_for(batches, home.now, week), tally_for(batches, home.now, week.plus(1)))
  expect first.packed + second.packed == home.menu.size
  expect first.packed + first.wasted + second.total() == batches.sum(batch => batch.size)
}

test "a suggestion cuts the waste with no more batches, alone or with the others" (
  recipes: [Recipe; 4],
  entries: List<Entry>,
) {
  home = family_with(recipes, entries)
  before = plan(home)
  suggestions = suggest(home, week)
  for taken in suggestions.map(it => List.filled(1, it)) + [suggestions] {
    var changed = copy home
    for it in taken { expect changed.put(it.cell, it.dish_id) }
    after = plan(changed)
    expect after.size <= before.size
    expect tally_for(after, home.now, week).wasted
      <= tally_for(before, home.now, week).wasted - taken.size
  }
}

fn follow_the_plan(take home: Household) {
  var planned = plan(home).map(batch => batch.dish_id)
  while home.now < morning(monday + 12) {
    for batch in plan(home).filter(it => it.is_cooked_at(home.now)) {
      _ = planned.remove(planned.find(batch.dish_id) else panic("one batch too many"))
    }

    home = caught_up(home, home.now.next())
  }
}

test "following the plan never brings a batch that wasn't shopped for" (
  recipes: [Recipe; 4],
  entries: List<Entry>,
  limits: (Few, Few, Few),
) {
  var home = family_with(recipes, entries)
  home.limits = Limits { morning: limits.0 * 15, evening: limits.1 * 15, sunday: limits.2 * 30 }
  expect follow_the_plan(home) succeeds
}

test "a crowded week needs no extra batch when its cooking is shuffled" {
  recipes = [
    Recipe { makes: 1, minutes: 3, fridge: 0, freezer: 5, has_egg: false },
    Recipe { makes: 4, minutes: 2, fridge: 0, freezer: none, has_egg: false },
    Recipe { makes: 1, minutes: 2, fridge: 3, freezer: none, has_egg: false },
    Recipe { makes: 4, minutes: 1, fridge: 1, freezer: 2, has_egg: false },
  ]
  entries = [
    Entry { dish: 0, day: 4, is_for_hana: true, compartment: :main },
    Entry { dish: 2, day: 11, is_for_hana: true, compartment: :treat },
    Entry { dish: 1, day: 10, is_for_hana: false, compartment: :main },
    Entry { dish: 0, day: 1, is_for_hana: true, compartment: :treat },
    Entry { dish: 2, day: 1, is_for_hana: true, compartment: :second_side },
    Entry { dish: 3, day: 3, is_for_hana: true, compartment: :treat },
    Entry { dish: 3, day: 2, is_for_hana: true, compartment: :second_side },
    Entry { dish: 2, day: 10, is_for_hana: true, compartment: :main },
    Entry { dish: 0, day: 2, is_for_hana: true, compartment: :treat },
    Entry { dish: 0, day: 7, is_for_hana: true, compartment: :rice },
    Entry { dish: 2, day: 0, is_for_hana: true, compartment: :treat },
    Entry { dish: 3, day: 4, is_for_hana: true, compartment: :treat },
    Entry { dish: 3, day: 8, is_for_hana: true, compartment: :second_side },
    Entry { dish: 1, day: 1, is_for_hana: true, compartment: :second_side },
    Entry { dish: 2, day: 3, is_for_hana: false, compartment: :treat },
    Entry { dish: 0, day: 4, is_for_hana: false, compartment: :rice },
    Entry { dish: 2, day: 10, is_for_hana: false, compartment: :main },
  ]
  var home = family_with(recipes, entries)
  home.limits = Limits { morning: 12, evening: 29, sunday: 15 }
  expect follow_the_plan(home) succeeds
}
