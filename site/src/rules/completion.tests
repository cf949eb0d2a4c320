import ./kitchen { cell_on, family, friday, hana, monday, recipe, serve, tuesday }
import ./planner { plan }

fn names(home: Household, cell: Cell, typed: Str) -> List<Text> {
  complete(home, plan(home), cell, typed).map(choice => home.dishes[choice.dish_id].name)
}

test "a whole name comes before the start of a word, and that before the middle of one" {
  var home = family()
  for name in ["Chamomile jelly", "Mini hamburg", "Ham", "Rice"] { home.add_dish(recipe(name)) }
  expect names(home, cell_on(monday), " HAM") == ["Ham", "Mini hamburg", "Chamomile jelly"]
}

test "a dish is found by its Japanese name, in either kana" {
  var home = family()
  dish_id = home.add_dish(Dish { ..recipe("Hamburg"), other_name: "ハンバーグ" })
  expect names(home, cell_on(monday), "はんば") == ["Hamburg"]
  expect dish_named(home, "はんばーぐ") == dish_id and dish_named(home, "はんば") is none
}

test "with nothing typed, the compartment's own course comes first, led by spare portions" {
  var home = family()
  home.add_dish(recipe("Apple", course: :fruit))
  home.add_dish(recipe("Karaage"))
  serve(edit home, recipe("Stew"), [monday])
  expect names(home, cell_on(tuesday), "") == ["Stew", "Karaage", "Apple"]
  expect names(home, cell_on(friday), "") == ["Karaage", "Stew", "Apple"]
}

test "an excluded dish is listed only when it's asked for" {
  var home = family()
  home.add_dish(recipe("Quiche", from: "egg"))
  expect names(home, cell_on(monday, hana), "") == []
  expect complete(home, [], cell_on(monday, hana), "qui")[0].objection == "egg"
}

test "a dish with no ingredients isn't volunteered to a child who has exclusions" {
  var home = family()
  croquette = serve(edit home, Dish { ..recipe("Croquette"), ingredients: [] }, [monday])
  expect names(home, cell_on(tuesday), "") == ["Croquette"]
  expect names(home, cell_on(tuesday, hana), "") == []

  // The parent can still ask for it, and then it's listed as what the cell has.
  expect names(home, cell_on(tuesday, hana), "cro") == ["Croquette"]
  home.put(cell_on(tuesday, hana), croquette)
  expect names(home, cell_on(tuesday, hana), "") == ["Croquette"]
}
