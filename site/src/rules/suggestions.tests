import ./calendar { Day }
import ./child { ChildId }
import ./dish { Dish }
import ./household { Lot }
import ./kitchen {
  cell_on, family, friday, hana, monday, recipe, ren, serve, sunday, thursday, tuesday, week,
}

fn suggested(home: Household) -> List<(Day, ChildId)> {
  suggest(home, week).map(it => (it.cell.box.day, it.cell.box.child))
}

test "spare portions are offered for the earliest cells that they last until" {
  var home = family()
  serve(edit home, recipe("Stew", makes: 3), [monday])
  expect suggested(home) == [(monday, hana), (tuesday, ren)]
}

test "nothing is offered after its keeping time, even if it's then wasted" {
  var home = family()
  serve(edit home, recipe("Stew", makes: 9), [monday])
  expect suggested(home) == [(monday, hana), (tuesday, ren), (tuesday, hana)]
}

test "a child is never offered what's excluded for them" {
  var home = family()
  serve(edit home, recipe("Quiche", from: "Eggs"), [monday])
  expect suggested(home) == [(tuesday, ren)]
}

test "a dish with no ingredients isn't offered to a child who has exclusions" {
  var home = family()
  serve(edit home, Dish { ..recipe("Croquette"), ingredients: [] }, [monday])
  expect suggested(home) == [(tuesday, ren)]
}

test "a dish goes in its own kind of compartment, once to a box, and not on a day off" {
  var home = family()
  serve(edit home, recipe("Salad", course: :side), [monday], :first_side)
  home.set_day_off(cell_on(monday, hana).box, true)
  cells = suggest(home, week).map(it => it.cell)
  expect cells == [cell_on(tuesday, ren, :first_side), cell_on(tuesday, hana, :first_side)]
}

test "frozen portions are offered only from a week before they'd be wasted" {
  var home = family()
  dish_id = home.add_dish(recipe("Hamburg", freezer: 14))
  home.add_lot(Lot { dish_id, cooked_on: thursday - 14, place: :freezer, portions: 1 })
  home.add_lot(Lot { dish_id, cooked_on: friday - 7, place: :freezer, portions: 3 })
  expect suggest(home, week)
    == [cell_on(monday), cell_on(friday), cell_on(friday, hana)].map(cell => Suggestion {
      cell,
      dish_id,
      place: :freezer,
    })
}

test "nothing is offered from the freezer if its dish is unsuitable for freezing" {
  var home = family()
  dish_id = home.add_dish(recipe("Potato salad"))
  home.add_lot(Lot { dish_id, cooked_on: sunday, place: :freezer, portions: 2 })
  expect suggested(home) == []
}

test "an exclusion stops a suggestion though the ingredient is written another way" {
  (excluded, ingredient) = each(("soy beans", "Soybeans"), ("leaves", "Shiso leaf"))
  var home = family()
  home.change_child(hana, child => child.excluded = [excluded])
  serve(edit home, recipe("Stew", from: ingredient), [monday])
  expect suggested(home) == [(tuesday, ren)]
}

type Few = Int where 1 <= it <= 3
type Age = Int where 0 <= it <= 15

data Spare { dish: Few, portions: Few, age: Age, is_frozen: Bool }

// Each dish keeps for 9 days in the fridge and 14 in the freezer.
fn Spare.last_day(self) -> Int {
  sunday - @age + if @is_frozen { 14 } else { 9 }
}

fn expect_the_plain_answer(spares: [Spare]) {
  var home = family()
  dish_ids =
    ["Stew", "Fry", "Hamburg"].map(name => home.add_dish(recipe(name, fridge: 9, freezer: 14)))
  var free = week.school_days().flat_map(day => [cell_on(day, ren), cell_on(day, hana)])
  var expected = List<Suggestion>()
  for spare in spares {
    place: Place = if spare.is_frozen { :freezer } else { :fridge }
    home.add_lot(Lot {
      dish_id: dish_ids[spare.dish - 1],
      cooked_on: sunday - spare.age,
      place,
      portions: spare.portions,
    })
  }

  for spare in spares.sorted_by(it => it.last_day()) {
    place: Place = if spare.is_frozen { :freezer } else { :fridge }
    for _ in 0..spare.portions {
      position = free.find_where(cell => 0 <= spare.last_day() - cell.box.day <= 7) else continue
      expected.push(Suggestion {
        cell: free.remove(position),
        dish_id: dish_ids[spare.dish - 1],
        place,
      })
    }
  }

  expect suggest(home, week) == expected
}

test "each spare portion, from the first to go off, gets the earliest cell in its last eight days" (
  spares: List<Spare>,
) {
  expect_the_plain_answer(spares)
}

test "a lot doesn't take more cells than it has portions, for a later lot of its dish to fill" {
  age = each(0..=13)
  expect_the_plain_answer([
    Spare { dish: 1, portions: 1, age: age + 2, is_frozen: true },
    Spare { dish: 2, portions: 3, age: age + 1, is_frozen: true },
    Spare { dish: 1, portions: 3, age, is_frozen: true },
  ])
}
