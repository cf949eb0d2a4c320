// The list of dishes that a new visitor starts with. Their keeping times are only examples.
import ./rules/dish {
  Aisle, Amount, BatchSize, Color, Course, Dish, Ingredient, Minutes, Shape, Unit,
}
import ./rules/keeping { FreezerDays, FridgeDays, Keeping }

pub table Sample | title: Str | japanese: Str | course: Course | makes: BatchSize | minutes: Minutes
    | fridge: FridgeDays | freezer: FreezerDays? {
  rice         | "Rice"           | "ごはん"             | :staple | 2 | 3  | 0 | none
  onigiri      | "Onigiri"        | "おにぎり"           | :staple | 4 | 12 | 0 | 21
  yakisoba     | "Yakisoba"       | "やきそば"           | :staple | 2 | 12 | 1 | 14
  karaage      | "Karaage"        | "からあげ"           | :main   | 6 | 25 | 2 | 14
  hamburg      | "Mini hamburg"   | "ハンバーグ"         | :main   | 4 | 20 | 2 | 21
  salmon       | "Grilled salmon" | "しゃけ"             | :main   | 2 | 10 | 2 | 14
  ginger_pork  | "Ginger pork"    | "しょうがやき"       | :main   | 4 | 15 | 2 | 14
  wieners      | "Tako wieners"   | "たこさんウインナー" | :main   | 2 | 6  | 0 | none
  tamagoyaki   | "Tamagoyaki"     | "たまごやき"         | :side   | 1 | 9  | 0 | none
  kinpira      | "Kinpira"        | "きんぴら"           | :side   | 6 | 15 | 3 | 21
  broccoli     | "Broccoli"       | "ブロッコリー"       | :side   | 4 | 5  | 2 | none
  spinach      | "Sesame spinach" | "ごまあえ"           | :side   | 4 | 8  | 2 | 14
  potato_salad | "Potato salad"   | "ポテトサラダ"       | :side   | 3 | 15 | 2 | none
  kabocha      | "Kabocha"        | "かぼちゃ"           | :side   | 4 | 12 | 3 | 14
  edamame      | "Edamame"        | "えだまめ"           | :side   | 4 | 3  | 2 | none
  tomatoes     | "Mini tomatoes"  | "ミニトマト"         | :side   | 4 | 1  | 3 | none
  strawberries | "Strawberries"   | "いちご"             | :fruit  | 4 | 2  | 2 | none
  apple        | "Apple rabbits"  | "りんご"             | :fruit  | 2 | 5  | 0 | none
  mikan        | "Mikan"          | "みかん"             | :fruit  | 4 | 1  | 4 | none
}

pub fn Sample.dish(self) -> Dish {
  (shape, color) = picture_of(self)
  Dish {
    name: @title,
    other_name: @japanese,
    course: @course,
    batch_size: @makes,
    prep_minutes: @minutes,
    keeping: Keeping { fridge_days: @fridge, freezer_days: @freezer },
    ingredients: ingredients_of(self).map(((food, amount)) => food.ingredient(amount)),
    shape,
    color,
  }
}

table picture_of(sample: Sample) -> (Shape, Color) {
  :rice         => (:rice, :white)
  :onigiri      => (:onigiri, :white)
  :yakisoba     => (:noodles, :brown)
  :karaage      => (:nuggets, :brown)
  :hamburg      => (:patty, :brown)
  :salmon       => (:fillet, :pink)
  :ginger_pork  => (:strips, :brown)
  :wieners      => (:sausage, :red)
  :tamagoyaki   => (:roll, :yellow)
  :kinpira      => (:strips, :orange)
  :broccoli     => (:florets, :green)
  :spinach      => (:strips, :green)
  :potato_salad => (:scoop, :yellow)
  :kabocha      => (:nuggets, :orange)
  :edamame      => (:beans, :green)
  :strawberries => (:strawberry, :red)
  :tomatoes     => (:berries, :red)
  :apple        => (:wedges, :red)
  :mikan        => (:wedges, :orange)
}

table ingredients_of(sample: Sample) -> List<(Food, Amount)> {
  :rice         => [(:rice, 150)]
  :onigiri      => [(:rice, 300), (:nori, 2)]
  :yakisoba     => [(:noodles, 2), (:cabbage, 100), (:carrot, 0.5)]
  :karaage      => [(:chicken, 350), (:soy_sauce, 2), (:ginger, 10), (:starch, 4)]
  :hamburg      => [(:mince, 200), (:onion, 0.5), (:eggs, 1), (:panko, 3)]
  :salmon       => [(:salmon, 1)]
  :ginger_pork  => [(:pork, 200), (:onion, 0.5), (:ginger, 15), (:soy_sauce, 2)]
  :wieners      => [(:wieners, 4)]
  :tamagoyaki   => [(:eggs, 1)]
  :kinpira      => [(:burdock, 1), (:carrot, 1), (:soy_sauce, 1.5), (:sesame, 1)]
  :broccoli     => [(:broccoli, 0.5)]
  :spinach      => [(:spinach, 1), (:sesame, 2), (:soy_sauce, 1)]
  :potato_salad => [(:potatoes, 2), (:carrot, 0.5), (:mayonnaise, 2)]
  :kabocha      => [(:kabocha, 250), (:soy_sauce, 1)]
  :edamame      => [(:edamame, 120)]
  :tomatoes     => [(:tomatoes, 8)]
  :strawberries => [(:strawberries, 8)]
  :apple        => [(:apple, 0.5)]
  :mikan        => [(:mikan, 2)]
}

// An allergen that a food's name hides is given in brackets, where an exclusion will find it.
table Food     | label: Str                 | unit: Unit  | aisle: Aisle {
  apple        | "Apple"                    | :piece      | :produce
  broccoli     | "Broccoli"                 | :piece      | :produce
  burdock      | "Burdock root"             | :piece      | :produce
  cabbage      | "Cabbage"                  | :gram       | :produce
  carrot       | "Carrot"                   | :piece      | :produce
  ginger       | "Ginger"                   | :gram       | :produce
  kabocha      | "Kabocha"                  | :gram       | :produce
  mikan        | "Mikan"                    | :piece      | :produce
  onion        | "Onion"                    | :piece      | :produce
  potatoes     | "Potatoes"                 | :piece      | :produce
  spinach      | "Spinach"                  | :bunch      | :produce
  strawberries | "Strawberries"             | :piece      | :produce
  tomatoes     | "Mini tomatoes"            | :piece      | :produce
  chicken      | "Chicken thigh"            | :gram       | :meat
  mince        | "Beef and pork mince"      | :gram       | :meat
  pork         | "Sliced pork"              | :gram       | :meat
  salmon       | "Salmon fillet (fish)"     | :piece      | :meat
  wieners      | "Wieners (pork)"           | :piece      | :meat
  edamame      | "Edamame (soy)"            | :gram       | :chilled
  eggs         | "Eggs"                     | :piece      | :chilled
  noodles      | "Yakisoba noodles (wheat)" | :pack       | :chilled
  mayonnaise   | "Mayonnaise (egg)"         | :tablespoon | :pantry
  nori         | "Nori"                     | :sheet      | :pantry
  panko        | "Panko (wheat)"            | :tablespoon | :pantry
  rice         | "Rice"                     | :gram       | :pantry
  sesame       | "Sesame seeds"             | :tablespoon | :pantry
  soy_sauce    | "Soy sauce (wheat)"        | :tablespoon | :pantry
  starch       | "Potato starch"            | :tablespoon | :pantry
}

fn Food.ingredient(self, amount: Amount) -> Ingredient {
  Ingredient { name: @label, amount, unit: @unit, aisle: @aisle }
}
