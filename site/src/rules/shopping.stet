// One list of all that a week's cooking needs, and how much of it is left to buy.
import json { Json }
import ./batch { Batch }
import ./calendar { Week }
import ./dish { Aisle, Measure, Quantity, Unit }
import ./household { Household }
import ./names { key_of }

// Amounts are added together when they have the same name and the same unit.
pub data Item { name_key: Text, unit: Unit }

pub Item is Json

fn item_for(ingredient: Measure) -> Item {
  Item { name_key: key_of(ingredient.name), unit: ingredient.unit }
}

pub data Line { item: Item, name: Text, aisle: Aisle, amount: Quantity, dishes: List<Text> }

// A line that has been ticked as bought. It remembers the amount for the whole week, so it no
// longer covers the line if the plan comes to need more.
pub data Purchase { week: Week, item: Item, amount: Quantity }

pub Purchase is Json

// Stock has been bought already, so only the batches that are still to cook count.
pub fn shopping_list(batches: [Batch], week: Week) -> List<Line> {
  // The list asks for just as much of each item as the week's batches need.
  claim every item: Item {
    units_listed(result, item) == batches.sum(it => units_needed(it, week, item))
  }

  var lines = Map<Item, Line>()
  for i, batch in batches {
    invariant every item: Item {
      units_listed(lines.values(), item) == batches[..i].sum(it => units_needed(it, week, item))
    }

    if batch.is_to_cook() and batch.cooked.week() == week {
      add_ingredients(edit lines, batch.dish.name, batch.dish.measures_for(batch.size))
    }
  }

  lines.values().sorted_by(line => (Int(line.aisle), line.item.name_key[..]))
}

fn add_ingredients(edit lines: Map<Item, Line>, dish_name: Str, ingredients: [Measure]) {
  proved require every item, line in lines { line.item == item }
  claim every item, line in lines { line.item == item }
  claim every item: Item {
    units_listed(lines.values(), item)
      == units_listed((old lines).values(), item) + units_in(ingredients, item)
  }

  for i, ingredient in ingredients {
    invariant every other, line in lines { line.item == other }
    invariant every other: Item {
      units_listed(lines.values(), other)
        == units_listed((old lines).values(), other) + units_in(ingredients[..i], other)
    }

    item = item_for(ingredient)
    blank = Line { item, name: ingredient.name, aisle: ingredient.aisle, amount: 0, dishes: [] }
    edit line = lines.get_or_insert(item, blank)
    line.amount += ingredient.amount
    if not line.dishes.has(dish_name) { line.dishes.push(dish_name) }
  }
}

// These three count in hundredths, as a Quantity does.
spec fn units_listed(lines: [Line], item: Item) -> Int {
  lines.sum(line => if line.item == item { line.amount.units } else { 0 })
}

spec fn units_needed(batch: Batch, week: Week, item: Item) -> Int {
  if batch.stocked_in is not none or batch.cooked.week() != week { return 0 }
  usual = batch.dish.batch_size
  batch.dish.ingredients.sum(it => if key_of(it.name) == item.name_key and it.unit == item.unit {
    (it.amount.units * batch.size + usual - 1) / usual
  } else {
    0
  })
}

spec fn units_in(ingredients: [Measure], item: Item) -> Int {
  ingredients.sum(it => if key_of(it.name) == item.name_key and it.unit == item.unit {
    it.amount.units
  } else {
    0
  })
}

// How much of an item has gone into the week's cooking so far, and so has left the list.
pub fn amount_used(home: Household, week: Week, item: Item) -> Quantity {
  var used: Quantity = 0
  if week != home.now.week() { return used }
  for ingredient in home.used_this_week {
    if item_for(ingredient) == item { used += ingredient.amount }
  }

  used
}

// Buying a line counts what has been cooked already too, since that was bought for the same week.
pub fn purchase_of(home: Household, week: Week, line: Line) -> Purchase {
  Purchase { week, item: line.item, amount: line.amount + amount_used(home, week, line.item) }
}

// It takes the place of any other for its week and item, and those of past weeks are forgotten.
pub fn set_bought(
  edit purchases: List<Purchase>,
  purchase: Purchase,
  is_bought: Bool,
  current_week: Week,
) {
  purchases.retain(
    it => it.week >= current_week and (it.week != purchase.week or it.item != purchase.item)
  )
  if is_bought { purchases.push(purchase) }
}

// What's left of the amount that was bought. More than that may have been cooked since.
pub fn amount_in_hand(home: Household, purchases: [Purchase], week: Week, item: Item) -> Quantity {
  purchase = purchases.first_where(it => it.week == week and it.item == item) else return 0
  max(purchase.amount - amount_used(home, week, item), 0)
}

// The week's lines, less what's in hand.
pub fn left_to_buy(
  home: Household,
  purchases: [Purchase],
  week: Week,
  lines: [Line],
) -> List<Line> {
  lines
    .map(it => Line { ..it, amount: it.amount - amount_in_hand(home, purchases, week, it.item) })
    .filter(line => line.amount > 0)
}

// Such as "150 g", "1.5 packs" or "3".
pub fn amount_text(amount: Quantity, unit: Unit) -> Text {
  "{number_text(amount)} {if amount > 1 { unit.many } else { unit.one }}".trim()
}

pub fn number_text(amount: Quantity) -> Text {
  written = amount.text()
  written.strip_suffix(".00") else (written.strip_suffix("0") else written)
}

// The list as plain text, to paste into a message.
pub fn as_text(lines: [Line]) -> Text {
  lines.map(line => "{line.name}: {amount_text(line.amount, line.item.unit)}").join("\n")
}
