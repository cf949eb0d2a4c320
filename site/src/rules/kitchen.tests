// A small household for the tests of the rules.
import ./calendar { Day, Session, Week, evening, week_of }
import ./child { Child, ChildId }
import ./dish { BatchSize, Course, Dish, DishId, Ingredient, Minutes }
import ./household { Household }
import ./keeping { FreezerDays, FridgeDays, Keeping }
import ./lunchbox { Cell, Compartment, Lunchbox }

// March 1, 2027, and the days round it.
pub const monday: Day = 20_878
pub const sunday = monday - 1
pub const tuesday = monday + 1
pub const wednesday = monday + 2
pub const thursday = monday + 3
pub const friday = monday + 4
pub const week: Week = week_of(monday)

pub const ren = ChildId(1)
pub const hana = ChildId(2)

// Ren eats everything, and Hana can't have egg.
pub fn family(now: Session = evening(sunday)) -> Household {
  var home = Household(now)
  home.add_child(Child { name: "Ren" })
  home.add_child(Child { name: "Hana", excluded: ["egg"] })
  home
}

pub fn recipe(
  name: Str,
  makes: BatchSize = 4,
  minutes: Minutes = 10,
  fridge: FridgeDays = 2,
  freezer: FreezerDays? = none,
  course: Course = :main,
  from: Str = "carrot",
) -> Dish {
  Dish {
    name,
    course,
    batch_size: makes,
    prep_minutes: minutes,
    keeping: Keeping { fridge_days: fridge, freezer_days: freezer },
    ingredients: [Ingredient { name: from, amount: 1 }],
  }
}

pub fn made_of(dish: Dish, foods: [Str]) -> Dish {
  Dish { ..dish, ingredients: foods.map(name => Ingredient { name, amount: 1 }) }
}

pub fn cell_on(day: Day, child: ChildId = ren, compartment: Compartment = :main) -> Cell {
  Cell { box: Lunchbox { day, child }, compartment }
}

// Adds the dish to the family's list, and to Ren's box on each of the days.
pub fn serve(
  edit home: Household,
  dish: Dish,
  days: [Day],
  compartment: Compartment = :main,
) -> ignorable DishId {
  id = home.add_dish(dish)
  for day in days { expect home.put(cell_on(day, compartment: compartment), id) }
  id
}
