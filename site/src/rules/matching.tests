test "an exclusion is found however it's spelled" {
  for (name, excluded) in [
    ("Eggs", "egg"),
    ("egg yolk", "EGGS"),
    ("Mayonnaise (egg)", "eggs"),
    ("walnut", "nuts"),
    ("cherry tomato", "tomatoes"),
    ("strawberries", "strawberry"),
    ("strawberry jam", "strawberries"),
    ("peach", "peaches"),
    ("Octopus", "octopuses"),
    ("Pancake mix", "mixes"),
    ("Cream cheese", "cheeses"),
    ("すりごま", "ゴマ"),
    ("うずらの卵", "卵"),
  ] {
    expect mentions(name, excluded)
  }
}

// Each food's first word, and then its last in the singular and the plural.
const foods: List<(Text, Text, Text)> = [
  ("soy", "bean", "beans"),
  ("bay", "leaf", "leaves"),
  ("meat", "loaf", "loaves"),
  ("black", "olive", "olives"),
  ("blue", "berry", "berries"),
  ("sweet", "potato", "potatoes"),
  ("horse", "radish", "radishes"),
  ("ピーナッツ", "バター", "バター"),
]

fn ways_to_write(first: Str, one: Str, many: Str) -> List<Text> {
  ["", " ", "\u{3000}", "-"].flat_map(gap => ["{first}{gap}{one}", "{first}{gap}{many}"])
}

test "any way of writing a food rules out every other, whatever is round them" {
  (first, one, many) = each(foods)
  for name in ways_to_write(first, one, many) {
    for excluded in ways_to_write(first, one, many) {
      for (before, after) in [("", ""), ("", "."), ("「", "」"), ("(", ")")] {
        expect mentions("Sauce {before}{name}{after} mix", excluded)
        expect mentions(name, "{before}{excluded}{after}")
      }
    }
  }
}

test "an exclusion isn't pieced together from other words, or from nothing" {
  expect not mentions("Veg gyoza", "egg") and not mentions("Broccoli", "olives")
  expect not mentions("Lean pork", "leaves") and not mentions("Rice", "?")
}

test "a short exclusion isn't cut down to something that other foods have" {
  expect not mentions("Soup", "soy") and not mentions("carrot", "egg")
}

expect exclusions_from(["卵、 えび、", "Egg", "egg ", "エビ"]) == ["卵", "えび", "Egg"]

pub const separators: List<Text> = [",", "，", "、", "､", "・", "･", ";", "；", "/", "\u{ff0f}"]

test "each exclusion in a list counts, whichever mark parts them" {
  mark = each(separators)
  expect exclusions_from(["卵{mark}乳{mark} nuts"]) == ["卵", "乳", "nuts"]
}

test "an English name isn't parted at its spaces" {
  expect exclusions_from(["soy sauce", "ｆｉｓｈ\u{3000}ｃａｋｅ"]).size == 2
  expect not mentions("Tomato sauce", "soy sauce")
}

// The eight allergens that Japan's food labels have long had to name, and two more from the sample.
pub const synonyms: List<List<Text>> = [
  ["Eggs", "卵", "たまご", "タマゴ", "玉子", "鶏卵"],
  ["Milk", "dairy", "乳", "牛乳", "ミルク", "乳製品"],
  ["Wheat", "小麦", "こむぎ"],
  ["Shrimp", "prawns", "えび", "エビ", "海老"],
  ["Crab", "かに", "ｶﾆ", "蟹"],
  ["Buckwheat", "soba", "そば", "蕎麦"],
  ["Peanuts", "落花生", "ピーナッツ", "ピーナツ"],
  ["Walnuts", "くるみ", "胡桃"],
  ["Sesame", "ごま", "胡麻"],
  ["Soy", "soy beans", "大豆", "だいず"],
]

test "each name of a common allergen rules out all the others" {
  names = each(synonyms)
  for name in names {
    for excluded in names { expect mentions("Sauce ({name})", excluded) }
  }
}

test "an allergen's other names don't widen an exclusion of something else" {
  expect not mentions("Eggs", "うずらの卵") and not mentions("卵", "eggplant")
  expect not mentions("海老", "egg") and not mentions("大豆", "soy sauce")
}

// The owner's list: one name of each allergen, and the foods that it's in.
const foods_with: List<(Text, Text)> = [
  ("Milk", "cheese, butter, yogurt, cream, チーズ, バター, ヨーグルト, クリーム"),
  ("Eggs", "mayonnaise, マヨネーズ"),
  (
    "Wheat",
    "flour, panko, bread, udon, pasta, soy sauce, 薄力粉, パン粉, 食パン, うどん, パスタ, しょうゆ, 醤油",
  ),
  (
    "Soy",
    "tofu, miso, edamame, natto, とうふ, 豆腐, みそ, 味噌, えだまめ, 枝豆, 納豆, 豆乳, しょうゆ, 醤油",
  ),
]

pub fn foods_in(allergen: [Text]) -> List<Text> {
  (_, listed) = foods_with.first_where(((name, _)) => allergen.has(name)) else return []
  listed.split_text(", ").list().map(food => Text(food))
}

test "each name of an allergen rules out the foods that it's in, however they're written" {
  allergen = each(synonyms)
  for food in foods_in(allergen) {
    for name in [food, key_of(food), "{food.upper_ascii()}S", "Sauce ({food.replace(" ", "-")})"] {
      for excluded in allergen { expect mentions(name, excluded) }
    }
  }
}

test "a food doesn't rule out its allergen, or the other foods that have it" {
  allergen = each(synonyms)
  listed = foods_in(allergen)
  for excluded in listed {
    for name in allergen + listed { expect mentions(name, excluded) == name.contains(excluded) }
  }
}

test "an allergen rules out no other allergen's foods, except by how they're written" {
  allergen = each(synonyms)
  for food in synonyms.flat_map(other => foods_in(other)) {
    is_written_in = allergen.any(name => key_of(food).contains(key_of(name)))
    expect mentions(food, allergen[0]) == (foods_in(allergen).has(food) or is_written_in)
  }
}

test "an allergen rules out no food that isn't on the list" {
  for name in ["Whey", "Ghee", "Meringue", "Spaghetti", "Aburaage", "パン", "油揚げ"] {
    expect synonyms.all(allergen => not mentions(name, allergen[0]))
  }
}

test "no way of writing an exclusion can be marked under another" {
  (first, one, many) = each(
    foods + [
      ("cream", "cheese", "cheeses"), ("oat", "cookie", "cookies"),
      ("baby", "octopus", "octopuses"),
    ]
  )
  for name in ways_to_write(first, one, many) {
    for excluded in ways_to_write(first, one, many) {
      expect not can_be_marked(name, excluded) and not can_be_marked("({name})", excluded)
    }

    expect can_be_marked(name, one)
  }
}
