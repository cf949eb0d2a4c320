// A dish on the family's list, and what goes into one batch of it.
import json { Json }
import unicode
import ./keeping { Keeping }

pub type DishId = distinct Int
pub type BatchSize = Int where 1 <= it <= 99, "Enter a whole number of portions, from 1 to 99."
pub type Minutes = Int where 0 <= it <= 720, "Enter a whole number of minutes, from 0 to 720."

pub table Course | label: Str {
  staple         | "Rice or noodles"
  main           | "Main"
  side           | "Side"
  fruit          | "Fruit or treat"
}

// `other_name` is a second name to find it by, such as its Japanese one.
pub data Dish {
  name: Text,
  other_name: Text = "",
  course: Course = :side,
  batch_size: BatchSize,
  prep_minutes: Minutes,
  keeping: Keeping,
  ingredients: List<Ingredient> = [],
  shape: Shape = :strips,
  color: Color = :green,
}

// How a dish is drawn.
pub type Shape =
  | rice
  | onigiri
  | noodles
  | patty
  | nuggets
  | fillet
  | sausage
  | roll
  | strips
  | florets
  | beans
  | scoop
  | berries
  | strawberry
  | wedges

pub type Color = white | yellow | orange | red | pink | green | brown | purple

pub type Quantity = Decimal(2)
pub type Amount = Quantity where 0 < it <= 99_999, "Enter an amount from 0.01 to 99999."

pub table Unit | one: Str | many: Str {
  piece        | ""       | ""
  gram         | "g"      | "g"
  milliliter   | "ml"     | "ml"
  teaspoon     | "tsp"    | "tsp"
  tablespoon   | "tbsp"   | "tbsp"
  pack         | "pack"   | "packs"
  bunch        | "bunch"  | "bunches"
  sheet        | "sheet"  | "sheets"
}

// They're in the order of a walk round a supermarket.
pub table Aisle | label: Str {
  produce       | "Fruit and vegetables"
  meat          | "Meat and fish"
  chilled       | "Chilled and frozen"
  pantry        | "Pantry"
}

pub data Ingredient { name: Text, amount: Amount, unit: Unit = :piece, aisle: Aisle = :produce }

// How much of an ingredient goes into one batch, which can be 99 times the usual size.
pub type BatchAmount = Quantity where 0 < it <= 9_899_901
pub data Measure { name: Text, amount: BatchAmount, unit: Unit = :piece, aisle: Aisle = :produce }

pub Dish is Json

// Its own names, and those of its ingredients.
pub fn Dish.names(self) -> List<Text> {
  [@name, @other_name] + @ingredients.map(ingredient => ingredient.name)
}

pub fn Dish.has_recipe_of(self, other: Dish) -> Bool {
  @name == other.name and @other_name == other.other_name and @ingredients == other.ingredients
}

// The preparation time, once for each usual batch or part of one.
pub fn Dish.minutes_for(self, portions: BatchSize) -> Int {
  claim result == @prep_minutes * ((portions - 1) / @batch_size + 1)

  @prep_minutes * portions.ceil_div(@batch_size)
}

pub fn Dish.measures_for(self, portions: BatchSize) -> List<Measure> {
  @ingredients.map(it => Measure {
    name: it.name,
    amount: scaled(it.amount, portions, @batch_size),
    unit: it.unit,
    aisle: it.aisle,
  })
}

// It's in proportion, and rounded up to a hundredth.
fn scaled(amount: Amount, portions: BatchSize, usual: BatchSize) -> BatchAmount {
  claim (result.units - 1) * usual < amount.units * portions <= result.units * usual

  Quantity.units((amount.units * portions).ceil_div(usual))
}

expect scaled(1, 2, 6) == 0.34 and scaled(1, 7, 6) == 1.17 and scaled(300, 2, 6) == 100
expect scaled(0.01, 1, 99) == 0.01 and scaled(99_999, 99, 1) == 9_899_901

// Without the stray spaces and the blank rows that a form leaves.
pub fn Dish.tidied(self) -> Dish {
  ingredients = @ingredients.map(it => Ingredient { ..it, name: unicode.trim(it.name) })
  Dish {
    ..self,
    name: unicode.trim(@name),
    other_name: unicode.trim(@other_name),
    ingredients: ingredients.filter(it => not it.name.is_empty()),
  }
}
