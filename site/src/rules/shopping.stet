// One list of all that a week's cooking needs.
import json { Json }
import ./batch { Batch }
import ./calendar { Week }
import ./dish { Aisle, Ingredient, Quantity, Unit }
import ./household { Household }
import ./names { key_of }

// Amounts are added together when they have the same name and the same unit.
pub data Item { name_key: Text, unit: Unit }

pub Item is Json

fn item_for(ingredient: Ingredient) -> Item {
  Item { name_key: key_of(ingredient.name), unit: ingredient.unit }
}

pub data Line { item: Item, name: Text, aisle: Aisle, amount: Quantity, dishes: List<Text> }

// Stock has been bought already, so only the batches that are still to cook count.
pub fn shopping_list(batches: [Batch], week: Week) -> List<Line> {
  var lines = Map<Item, Line>()
  for batch in batches {
    if not batch.is_to_cook() or batch.cooked.week() != week { continue }
    for ingredient in batch.dish.ingredients {
      item = item_for(ingredient)
      blank = Line { item, name: ingredient.name, aisle: ingredient.aisle, amount: 0, dishes: [] }
      edit line = lines.get_or_insert(item, blank)
      line.amount += ingredient.amount
      if not line.dishes.has(batch.dish.name) { line.dishes.push(batch.dish.name) }
    }
  }

  lines.values().sorted_by(line => (Int(line.aisle), line.item.name_key[..]))
}

// How much of an item has gone into the week's cooking so far, and so has left the list.
pub fn amount_used(home: Household, week: Week, item: Item) -> Quantity {
  var used: Quantity = 0
  if week != home.now.week() { return used }
  for dish_id in home.cooked_this_week {
    dish = home.dishes.get(dish_id) else continue
    for ingredient in dish.ingredients {
      if item_for(ingredient) == item { used += ingredient.amount }
    }
  }

  used
}

// Such as "150 g", "1.5 packs" or "3".
pub fn amount_text(amount: Quantity, unit: Unit) -> Text {
  "{number_text(amount)} {if amount > 1 { unit.many } else { unit.one }}".trim()
}

pub fn number_text(amount: Quantity) -> Text {
  written = amount.text()
  written.strip_suffix(".00") else (written.strip_suffix("0") else written)
}

// The list as plain text, to paste into a message.
pub fn as_text(lines: [Line]) -> Text {
  lines.map(line => "{line.name}: {amount_text(line.amount, line.item.unit)}").join("\n")
}
