import ../child { Mark }
import ../dish { Ingredient }
import ../keeping { Keeping }
import ../kitchen { family }
import ../matching { exclusions_from, foods_in, separators, synonyms }

fn dish_with(name: Str, ingredients: [Str]) -> Dish {
  Dish {
    name,
    batch_size: 4,
    prep_minutes: 10,
    keeping: Keeping { fridge_days: 2 },
    ingredients: ingredients.map(it => Ingredient { name: it, amount: 1 }),
  }
}

// The dish is new, so it has only the one recipe.
fn objection(child: Child, dish: Dish) -> Text? {
  var home = family()
  id = home.add_dish(dish)
  home.objection_to(id, child)
}

test "a dish is ruled out by its name or by any ingredient" {
  hana = Child { name: "Hana", excluded: ["shrimp", "egg"] }
  expect objection(hana, dish_with("Potato salad", ["potato", "mayonnaise (egg)"])) == "egg"
  expect objection(hana, dish_with("Fried shrimp", [])) == "shrimp"
  expect objection(hana, Dish { ..dish_with("Ebi fry", []), other_name: "Shrimp" }) == "shrimp"
  expect objection(hana, dish_with("Kinpira", ["burdock", "carrot"])) is none
}

test "a dish with no ingredients is offered only to a child with no exclusions" {
  var home = family()
  mystery = home.add_dish(dish_with("Croquette", []))
  expect home.may_offer(mystery, Child { name: "Ren" })
  expect not home.may_offer(mystery, Child { name: "Hana", excluded: ["egg"] })
}

test "a child's list rules out the same, whether it was kept whole or parted" {
  mark = each(separators + [" ", "\u{3000}", "、 "])
  listed: List<Text> = ["いか", "タコ", "鯖"]
  child = Child { name: "Hana", excluded: [listed.join(mark)] }
  expect exclusions_from(child.excluded) == listed
  for food in listed {
    expect objection(child, dish_with("Fry", [food])) is not none
  }

  expect objection(child, dish_with("Fry", ["あじ"])) is none
}

fn child_with_mark(name: Str, excluded: Str) -> Child {
  var child = Child { name: "Hana", excluded: [excluded] }
  child.set_mark(name, excluded, true)
  child
}

fn may_have(child: Child, food: Str) -> Bool { objection(child, dish_with("Fry", [food])) is none }

test "a mark is for the whole name, whatever its case, width or kana" {
  child = child_with_mark("Eggplant", "egg")
  expect ["EGGPLANT", "ｅｇｇｐｌａｎｔ"].all(food => may_have(child, food))
  expect not ["Eggplants", "Egg plant", "Fried eggplant", "Eggplant (egg)"].any(
    food => may_have(child, food)
  )
  expect ["ちーず", "ﾁｰｽﾞ"].all(food => may_have(child_with_mark("チーズ", "乳"), food))
}

test "a name is unmarked however it's written" {
  var child = child_with_mark("Eggplant", "egg")
  child.set_mark("EGGPLANT", "egg", false)
  expect child.marks == []
}

test "no name of an allergen can be marked under another, but its foods can" {
  allergen = each(synonyms)
  for excluded in allergen {
    for name in allergen { expect not may_have(child_with_mark(name, excluded), name) }
    for food in foods_in(allergen) { expect may_have(child_with_mark(food, excluded), food) }
  }
}

test "a mark on the exclusion itself doesn't count, though it's in a copy" {
  mark = Mark { exclusion: "egg", name: "Eggs" }
  expect not may_have(Child { name: "Hana", excluded: ["egg"], marks: [mark] }, "Eggs")
}

// Each name that the model below uses, and the exclusions that catch it.
table Food  | label: Str  | caught_by: List<Text> | can_be_fine: Bool {
  eggplant  | "Eggplant"  | ["egg"]               | true
  eggs      | "Eggs"      | ["egg"]               | false
  soy_sauce | "Soy sauce" | ["wheat", "soy"]      | true
  egg_pasta | "Egg pasta" | ["egg", "wheat"]      | true
  carrot    | "Carrot"    | []                    | true
}

type Exclusion = egg | wheat | soy
type Edit = add(Exclusion) | remove(Exclusion) | mark(Exclusion, Food) | unmark(Exclusion, Food)

test "a dish gets past just when each name that's caught has a mark that still stands" (
  edits: List<Edit>,
  served: (Food, Food),
) {
  var child = Child { name: "Hana", excluded: ["egg", "wheat", "soy"] }
  var fine = Map.of(Exclusion.all, it => (it, Set<Food>()))
  for change in edits {
    match change {
      :add(it) => {
        child.set_excluded(exclusions_from(child.excluded + [it.name]))
        _ = fine.get_or_insert(it, Set())
      }
      :remove(it) => {
        child.set_excluded(child.excluded.filter(word => word != it.name))
        fine.swap_remove(it)
      }
      :mark(it, food) => {
        child.set_mark(food.label, it.name, true)
        if fine.has(it) and food.can_be_fine { fine[it].add(food) }
      }
      :unmark(it, food) => {
        child.set_mark(food.label, it.name, false)
        if fine.has(it) { fine[it].swap_remove(food) }
      }
    }

    is_caught = [served.0, served.1].any(food => {
      fine.any((it, marked) => food.caught_by.has(it.name) and not marked.has(food))
    })

    expect (objection(child, dish_with(served.0.label, [served.1.label])) is not none) == is_caught
  }
}
