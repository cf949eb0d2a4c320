import ./dish { Ingredient }
import ./keeping { Keeping }

fn dish_with(name: Str, ingredients: [Str]) -> Dish {
  Dish {
    name,
    batch_size: 4,
    prep_minutes: 10,
    keeping: Keeping { fridge_days: 2 },
    ingredients: ingredients.map(it => Ingredient { name: it, amount: 1 }),
  }
}

test "an exclusion is found however it's spelled" {
  for (name, excluded) in [
    ("Eggs", "egg"),
    ("egg yolk", "EGGS"),
    ("Mayonnaise (egg)", "eggs"),
    ("walnut", "nuts"),
    ("cherry tomato", "tomatoes"),
    ("strawberries", "strawberry"),
    ("strawberry jam", "strawberries"),
    ("peach", "peaches"),
    ("Octopus", "octopuses"),
    ("Pancake mix", "mixes"),
    ("Cream cheese", "cheeses"),
    ("すりごま", "ゴマ"),
    ("うずらの卵", "卵"),
  ] {
    expect mentions(name, excluded)
  }
}

// Each food's first word, and then its last in the singular and the plural.
const foods: List<(Text, Text, Text)> = [
  ("soy", "bean", "beans"),
  ("bay", "leaf", "leaves"),
  ("meat", "loaf", "loaves"),
  ("black", "olive", "olives"),
  ("blue", "berry", "berries"),
  ("sweet", "potato", "potatoes"),
  ("horse", "radish", "radishes"),
  ("ピーナッツ", "バター", "バター"),
]

fn ways_to_write(first: Str, one: Str, many: Str) -> List<Text> {
  ["", " ", "\u{3000}", "-"].flat_map(gap => ["{first}{gap}{one}", "{first}{gap}{many}"])
}

test "any way of writing a food rules out every other, whatever is round them" {
  (first, one, many) = each(foods)
  for name in ways_to_write(first, one, many) {
    for excluded in ways_to_write(first, one, many) {
      for (before, after) in [("", ""), ("", "."), ("「", "」"), ("(", ")")] {
        expect mentions("Sauce {before}{name}{after} mix", excluded)
        expect mentions(name, "{before}{excluded}{after}")
      }
    }
  }
}

test "an exclusion isn't pieced together from other words, or from nothing" {
  expect not mentions("Veg gyoza", "egg") and not mentions("Broccoli", "olives")
  expect not mentions("Lean pork", "leaves") and not mentions("Rice", "?")
}

test "a short exclusion isn't cut down to something that other foods have" {
  expect not mentions("Soup", "soy") and not mentions("carrot", "egg")
}

test "a dish is ruled out by its name or by any ingredient" {
  hana = Child { name: "Hana", excluded: ["shrimp", "egg"] }
  expect hana.objection_to(dish_with("Potato salad", ["potato", "mayonnaise (egg)"])) == "egg"
  expect hana.objection_to(dish_with("Fried shrimp", [])) == "shrimp"
  expect hana.objection_to(Dish { ..dish_with("Ebi fry", []), other_name: "Shrimp" }) == "shrimp"
  expect hana.objection_to(dish_with("Kinpira", ["burdock", "carrot"])) is none
}

test "a dish with no ingredients is offered only to a child with no exclusions" {
  mystery = dish_with("Croquette", [])
  expect Child { name: "Ren" }.may_be_offered(mystery)
  expect not Child { name: "Hana", excluded: ["egg"] }.may_be_offered(mystery)
}

expect exclusions_from(["卵、 えび、", "Egg", "egg ", "エビ"]) == ["卵", "えび", "Egg"]

test "each exclusion in a list counts, whichever mark parts them" {
  mark = each(",", "，", "、", "､", "・", "･", ";", "；", "/", "\u{ff0f}")
  expect exclusions_from(["卵{mark}乳{mark} nuts"]) == ["卵", "乳", "nuts"]
}

test "a child's list rules out the same, whether it was kept whole or parted" {
  mark = each(list_marks + [",", " ", "\u{3000}", "、 "])
  listed: List<Text> = ["いか", "タコ", "鯖"]
  child = Child { name: "Hana", excluded: [listed.join(mark)] }
  expect exclusions_from(child.excluded) == listed
  for food in listed {
    expect child.objection_to(dish_with("Fry", [food])) is not none
  }

  expect child.objection_to(dish_with("Fry", ["あじ"])) is none
}

test "an English name isn't parted at its spaces" {
  expect exclusions_from(["soy sauce", "ｆｉｓｈ\u{3000}ｃａｋｅ"]).size == 2
  expect not mentions("Tomato sauce", "soy sauce")
}

// The eight allergens that Japan's food labels have long had to name, and two more from the sample.
const synonyms: List<List<Text>> = [
  ["Eggs", "卵", "たまご", "タマゴ", "玉子", "鶏卵"],
  ["Milk", "dairy", "乳", "牛乳", "ミルク", "乳製品"],
  ["Wheat", "小麦", "こむぎ"],
  ["Shrimp", "prawns", "えび", "エビ", "海老"],
  ["Crab", "かに", "ｶﾆ", "蟹"],
  ["Buckwheat", "soba", "そば", "蕎麦"],
  ["Peanuts", "落花生", "ピーナッツ", "ピーナツ"],
  ["Walnuts", "くるみ", "胡桃"],
  ["Sesame", "ごま", "胡麻"],
  ["Soy", "soy beans", "大豆", "だいず"],
]

test "each name of a common allergen rules out all the others" {
  names = each(synonyms)
  for name in names {
    for excluded in names { expect mentions("Sauce ({name})", excluded) }
  }
}

test "an allergen's other names don't widen an exclusion of something else" {
  expect not mentions("Eggs", "うずらの卵") and not mentions("卵", "eggplant")
  expect not mentions("海老", "egg") and not mentions("大豆", "soy sauce")
}

// The owner's list: one name of each allergen, and the foods that it's in.
const foods_with: List<(Text, Text)> = [
  ("Milk", "cheese, butter, yogurt, cream, チーズ, バター, ヨーグルト, クリーム"),
  ("Eggs", "mayonnaise, マヨネーズ"),
  (
    "Wheat",
    "flour, panko, bread, udon, pasta, soy sauce, 薄力粉, パン粉, 食パン, うどん, パスタ, しょうゆ, 醤油",
  ),
  (
    "Soy",
    "tofu, miso, edamame, natto, とうふ, 豆腐, みそ, 味噌, えだまめ, 枝豆, 納豆, 豆乳, しょうゆ, 醤油",
  ),
]

fn foods_in(allergen: [Text]) -> List<Text> {
  (_, listed) = foods_with.first_where(((name, _)) => allergen.has(name)) else return []
  listed.split_text(", ").list().map(food => Text(food))
}

test "each name of an allergen rules out the foods that it's in, however they're written" {
  allergen = each(synonyms)
  for food in foods_in(allergen) {
    for name in [food, key_of(food), "{food.upper_ascii()}S", "Sauce ({food.replace(" ", "-")})"] {
      for excluded in allergen { expect mentions(name, excluded) }
    }
  }
}

test "a food doesn't rule out its allergen, or the other foods that have it" {
  allergen = each(synonyms)
  listed = foods_in(allergen)
  for excluded in listed {
    for name in allergen + listed { expect mentions(name, excluded) == name.contains(excluded) }
  }
}

test "an allergen rules out no other allergen's foods, except by how they're written" {
  allergen = each(synonyms)
  for food in synonyms.flat_map(other => foods_in(other)) {
    is_written_in = allergen.any(name => key_of(food).contains(key_of(name)))
    expect mentions(food, allergen[0]) == (foods_in(allergen).has(food) or is_written_in)
  }
}

test "an allergen rules out no food that isn't on the list" {
  for name in ["Whey", "Ghee", "Meringue", "Spaghetti", "Aburaage", "パン", "油揚げ"] {
    expect synonyms.all(allergen => not mentions(name, allergen[0]))
  }
}

fn child_with_mark(name: Str, excluded: Str) -> Child {
  var child = Child { name: "Hana", excluded: [excluded] }
  child.set_mark(name, excluded, true)
  child
}

fn may_have(child: Child, food: Str) -> Bool {
  child.objection_to(dish_with("Fry", [food])) is none
}

test "a mark is for the whole name, whatever its case, width or kana" {
  child = child_with_mark("Eggplant", "egg")
  expect ["EGGPLANT", "ｅｇｇｐｌａｎｔ"].all(food => may_have(child, food))
  expect not ["Eggplants", "Egg plant", "Fried eggplant", "Eggplant (egg)"].any(
    food => may_have(child, food)
  )
  expect ["ちーず", "ﾁｰｽﾞ"].all(food => may_have(child_with_mark("チーズ", "乳"), food))
}

test "a name is unmarked however it's written" {
  var child = child_with_mark("Eggplant", "egg")
  child.set_mark("EGGPLANT", "egg", false)
  expect child.marks == []
}

test "no name of an allergen can be marked under another, but its foods can" {
  allergen = each(synonyms)
  for excluded in allergen {
    for name in allergen { expect not may_have(child_with_mark(name, excluded), name) }
    for food in foods_in(allergen) { expect may_have(child_with_mark(food, excluded), food) }
  }
}

test "no way of writing an exclusion can be marked under another" {
  (first, one, many) = each(
    foods + [
      ("cream", "cheese", "cheeses"), ("oat", "cookie", "cookies"),
      ("baby", "octopus", "octopuses"),
    ]
  )
  for name in ways_to_write(first, one, many) {
    for excluded in ways_to_write(first, one, many) {
      expect not can_be_marked(name, excluded) and not can_be_marked("({name})", excluded)
    }

    expect can_be_marked(name, one)
  }
}

test "a mark on the exclusion itself doesn't count, though it's in a copy" {
  mark = Mark { exclusion: "egg", name: "Eggs" }
  expect not may_have(Child { name: "Hana", excluded: ["egg"], marks: [mark] }, "Eggs")
}

// Each name that the model below uses, and the exclusions that catch it.
table Food  | label: Str  | caught_by: List<Text> | can_be_fine: Bool {
  eggplant  | "Eggplant"  | ["egg"]               | true
  eggs      | "Eggs"      | ["egg"]               | false
  soy_sauce | "Soy sauce" | ["wheat", "soy"]      | true
  egg_pasta | "Egg pasta" | ["egg", "wheat"]      | true
  carrot    | "Carrot"    | []                    | true
}

type Exclusion = egg | wheat | soy
type Edit = add(Exclusion) | remove(Exclusion) | mark(Exclusion, Food) | unmark(Exclusion, Food)

test "a dish gets past just when each name that's caught has a mark that still stands" (
  edits: List<Edit>,
  served: (Food, Food),
) {
  var child = Child { name: "Hana", excluded: ["egg", "wheat", "soy"] }
  var fine = Map.of(Exclusion.all, it => (it, Set<Food>()))
  for change in edits {
    match change {
      :add(it) => {
        child.set_excluded(exclusions_from(child.excluded + [it.name]))
        _ = fine.get_or_insert(it, Set())
      }
      :remove(it) => {
        child.set_excluded(child.excluded.filter(word => word != it.name))
        fine.swap_remove(it)
      }
      :mark(it, food) => {
        child.set_mark(food.label, it.name, true)
        if fine.has(it) and food.can_be_fine { fine[it].add(food) }
      }
      :unmark(it, food) => {
        child.set_mark(food.label, it.name, false)
        if fine.has(it) { fine[it].swap_remove(food) }
      }
    }

    is_caught = [served.0, served.1].any(food => {
      fine.any((it, marked) => food.caught_by.has(it.name) and not marked.has(food))
    })

    expect (child.objection_to(dish_with(served.0.label, [served.1.label])) is not none)
      == is_caught
  }
}
