// A dish on the family's list, and what goes into one batch of it.
import json { Json }
import unicode
import ./keeping { Keeping }

pub type DishId = distinct Int
pub type BatchSize = Int where 1 <= it <= 99, "Enter a whole number of portions, from 1 to 99."
pub type Minutes = Int where 0 <= it <= 720, "Enter a whole number of minutes, from 0 to 720."

pub table Course | label: Str {
  staple         | "Rice or noodles"
  main           | "Main"
  side           | "Side"
  fruit          | "Fruit or treat"
}

// `other_name` is a second name to find it by, such as its Japanese one.
pub data Dish {
  name: Text,
  other_name: Text = "",
  course: Course = :side,
  batch_size: BatchSize,
  prep_minutes: Minutes,
  keeping: Keeping,
  ingredients: List<Ingredient> = [],
  shape: Shape = :strips,
  color: Color = :green,
}

// How a dish is drawn.
pub type Shape =
  | rice
  | onigiri
  | noodles
  | patty
  | nuggets
  | fillet
  | sausage
  | roll
  | strips
  | florets
  | beans
  | scoop
  | berries
  | strawberry
  | wedges

pub type Color = white | yellow | orange | red | pink | green | brown | purple

pub type Quantity = Decimal(2)
pub type Amount = Quantity where 0 < it <= 99_999, "Enter an amount from 0.01 to 99999."

pub table Unit | one: Str | many: Str {
  piece        | ""       | ""
  gram         | "g"      | "g"
  milliliter   | "ml"     | "ml"
  teaspoon     | "tsp"    | "tsp"
  tablespoon   | "tbsp"   | "tbsp"
  pack         | "pack"   | "packs"
  bunch        | "bunch"  | "bunches"
  sheet        | "sheet"  | "sheets"
}

// They're in the order of a walk round a supermarket.
pub table Aisle | label: Str {
  produce       | "Fruit and vegetables"
  meat          | "Meat and fish"
  chilled       | "Chilled and frozen"
  pantry        | "Pantry"
}

pub data Ingredient { name: Text, amount: Amount, unit: Unit = :piece, aisle: Aisle = :produce }

pub Dish is Json

// Without the stray spaces and the blank rows that a form leaves.
pub fn Dish.tidied(self) -> Dish {
  ingredients = @ingredients.map(it => Ingredient { ..it, name: unicode.trim(it.name) })
  Dish {
    ..self,
    name: unicode.trim(@name),
    other_name: unicode.trim(@other_name),
    ingredients: ingredients.filter(it => not it.name.is_empty()),
  }
}
