// A household for the tests of the sessions' cards: one child, Ren, and three dishes.
import ../rules/calendar { Day, Session, evening }
import ../rules/dish { Dish, Ingredient }
import ../rules/household { Household }
import ../rules/kitchen { family, hana, recipe, serve, sunday }

// Each list has the days on which that dish is in Ren's box.
pub fn rens_week(
  karaage: [Day] = [],
  salad: [Day] = [],
  omelette: [Day] = [],
  now: Session = evening(sunday),
) -> Household {
  var home = family(now)
  home.remove_child(hana)
  fried = Dish {
    ..recipe("Karaage", makes: 6, minutes: 20, freezer: 14),
    ingredients: [
      Ingredient { name: "Chicken", amount: 300, unit: :gram },
      Ingredient { name: "Lemon", amount: 1 },
    ],
  }

  boiled = Dish {
    ..recipe("Salad", makes: 2, minutes: 15, course: :side),
    ingredients: [Ingredient { name: "Potatoes", amount: 200, unit: :gram }],
  }

  rolled = recipe("Omelette", makes: 1, minutes: 5, fridge: 0, course: :side, from: "Egg")
  serve(edit home, fried, karaage)
  serve(edit home, boiled, salad, :first_side)
  serve(edit home, rolled, omelette, :second_side)
  home
}
