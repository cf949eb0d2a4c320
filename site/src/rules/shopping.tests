import json
import ./calendar { evening, morning }
import ./dish { Dish, Ingredient }
import ./household { Lot, Pin }
import ./kitchen { cell_on, family, friday, monday, recipe, serve, sunday, tuesday, week }
import ./planner { plan }
import ./rollover { caught_up }

test "the list adds up every batch of the week, by aisle, and keeps units apart" {
  var home = family()
  omelet = Dish {
    ..recipe("Omelet", fridge: 0),
    ingredients: [
      Ingredient { name: "Eggs", amount: 2, aisle: :chilled },
      Ingredient { name: "Carrot", amount: 0.25 },
    ],
  }

  salad = Dish {
    ..recipe("Salad"),
    ingredients: [
      Ingredient { name: "carrot ", amount: 1 },
      Ingredient { name: "Carrot", amount: 50, unit: :gram },
    ],
  }

  serve(edit home, omelet, [monday, tuesday, monday + 7])
  serve(edit home, salad, [monday, tuesday], :first_side)

  lines = shopping_list(plan(home), week)
  expect as_text(lines) == "Carrot: 1.5\nCarrot: 50 g\nEggs: 4"
  expect lines[0].dishes == ["Omelet", "Salad"]
  expect as_text(shopping_list(plan(home), week.plus(1))) == "Carrot: 0.25\nEggs: 2"
}

test "a dish that's in stock needs no shopping" {
  var home = family()
  dish_id = serve(edit home, recipe("Stew"), [monday])
  home.add_lot(Lot { dish_id, cooked_on: sunday, place: :fridge, portions: 1 })
  expect shopping_list(plan(home), week) == []
}

test "what's been used counts every batch that was cooked, and only in its own week" {
  var home = family()
  serve(edit home, recipe("Stew"), [monday])
  serve(edit home, recipe("Salad"), [monday, friday, monday + 7], :first_side)
  carrot = Item { name_key: "carrot", unit: :piece }

  home = caught_up(home, morning(monday))
  expect amount_used(home, week, carrot) == 2 and amount_used(home, week.plus(1), carrot) == 0
  home = caught_up(home, morning(friday))
  expect amount_used(home, week, carrot) == 3
  home = caught_up(home, morning(monday + 7))
  expect amount_used(home, week, carrot) == 0 and amount_used(home, week.plus(1), carrot) == 1
}

test "what's left to buy is the list less what was bought for that week and isn't cooked yet" {
  var home = family()
  dish_id = serve(edit home, recipe("Stew", makes: 1, fridge: 0), [monday, tuesday])
  var purchases = List<Purchase>()
  bought = purchase_of(home, week, shopping_list(plan(home), week)[0])
  for it in [Purchase { ..bought, week: week.plus(-1) }, bought, bought] {
    set_bought(edit purchases, it, true, week)
  }

  expect purchases == [bought] and bought.amount == 2

  home = caught_up(home, evening(monday))
  home.put(cell_on(friday), dish_id)
  lines = shopping_list(plan(home), week)
  expect as_text(left_to_buy(home, purchases, week, lines)) == "carrot: 1"
  set_bought(edit purchases, bought, false, week)
  expect as_text(left_to_buy(home, purchases, week, lines)) == "carrot: 2"
}

expect amount_text(100, :gram) == "100 g" and amount_text(0.05, :pack) == "0.05 pack"
expect amount_text(1, :bunch) == "1 bunch" and amount_text(1.5, :bunch) == "1.5 bunches"

test "what's been used stays as it was, whatever becomes of the dish" (changed: Dish?) {
  var home = family()
  stew = serve(edit home, recipe("Stew"), [monday])
  home = caught_up(home, morning(monday))
  if changed is some(dish) { home.replace_dish(stew, dish) } else { home.remove_dish(stew) }
  carrot = Item { name_key: "carrot", unit: :piece }
  expect amount_used(home, week, carrot) == 1
  expect amount_used(home.afresh(home.now), week, carrot) == 1
}

test "each pinned batch is rounded up by itself, on the list and once it's been cooked" {
  var home = family()
  dish_id = home.add_dish(recipe("Stew", makes: 3))
  for _ in 0..3 {
    home.add_pin(Pin { dish_id, session: evening(sunday), portions: 1 })
  }

  expect as_text(shopping_list(plan(home), week)) == "carrot: 1.02"
  carrot = Item { name_key: "carrot", unit: :piece }
  expect amount_used(caught_up(home, morning(monday)), week, carrot) == 1.02
}

test "the largest batch can need more of an ingredient than a dish can list" {
  var home = family()
  ingredients: List<Ingredient> = [Ingredient { name: "carrot", amount: 99_999 }]
  dish_id = home.add_dish(Dish { ..recipe("Stew", makes: 1), ingredients })
  home.add_pin(Pin { dish_id, session: evening(sunday), portions: 99 })
  expect as_text(shopping_list(plan(home), week)) == "carrot: 9899901"
  saved = json.try_decode<Household>(json.encode(caught_up(home, morning(monday))))
  carrot = Item { name_key: "carrot", unit: :piece }
  expect saved is some(later) and amount_used(later, week, carrot) == 9_899_901
}
