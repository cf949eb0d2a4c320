// Completing what's typed in a cell from the family's list of dishes.
import ./batch { Batch }
import ./dish { Dish, DishId, Ingredient }
import ./household { Household, is_fit_for, is_known_fit_for }
import ./lunchbox { Cell }
import ./names { key_of }

// `spare` counts the portions with no box that would keep for this one. A choice that has an
// `objection` can't be picked, and is only listed to say why.
pub data Choice { dish_id: DishId, spare: Int, objection: Text? }

pub fn complete(home: Household, batches: [Batch], cell: Cell, typed: Str) -> List<Choice> {
  claim every choice in result {
    home.dishes.has(choice.dish_id)
      and home.children.get(cell.box.child) is some(child)
      and (choice.objection is none) == is_fit_for(home, choice.dish_id, child)
  }

  // Until the parent types, the list is the page's own idea, and is held to the same rule as a
  // suggestion. Only the dish that the cell already has is let off.
  claim every choice in result {
    if key_of(typed).is_empty() and home.menu.get(cell) != choice.dish_id {
      is_known_fit_for(home, choice.dish_id, home.children[cell.box.child])
    }
  }

  child = home.children.get(cell.box.child) else return []
  query = key_of(typed)
  var choices = List<Choice>()
  for dish_id, dish in home.dishes {
    // The proof can find this by itself, but only with a long search.
    invariant every choice in choices {
      home.dishes.has(choice.dish_id)
        and (choice.objection is none) == is_fit_for(home, choice.dish_id, child)
        and (not query.is_empty()
          or home.menu.get(cell) == choice.dish_id
          or is_known_fit_for(home, choice.dish_id, child))
    }

    is_volunteered = query.is_empty() and home.menu.get(cell) != dish_id
    if fit_of(dish, query) is :nowhere { continue }
    if is_volunteered and not home.may_offer(dish_id, child) { continue }
    objection = home.objection_to(dish_id, child)
    choices.push(Choice { dish_id, spare: spare_for(batches, dish_id, cell), objection })
  }

  choices.sorted_by(choice => rank_of(home, cell, query, choice))
}

// The dish that has just this name, or this other name.
pub fn dish_named(home: Household, name: Str) -> DishId? {
  query = key_of(name)
  if query.is_empty() { return none }
  home.dishes.keys().first_where(id => fit_of(home.dishes[id], query) is :whole)
}

// The ingredients of the family's dishes that have the typed text in their names, once each.
pub fn known_ingredients(home: Household, typed: Str) -> List<Ingredient> {
  query = key_of(typed)
  all = home.dishes.values().flat_map(dish => dish.ingredients)
  by_name = Map.of(all, it => (key_of(it.name), it))
  by_name.filter((name, _) => name.contains(query)).values().sorted_by(it => key_of(it.name))
}

fn spare_for(batches: [Batch], dish_id: DishId, cell: Cell) -> Int {
  batches.sum(batch => {
    if batch.dish_id == dish_id and batch.place_for(cell.box.day) is not none {
      batch.spare()
    } else {
      0
    }
  })
}

// Where in a name the typed text is, from the best fit to the worst.
type Fit = whole | start | inside | nowhere

fn fit_of(dish: Dish, query: Str) -> Fit {
  if query.is_empty() { return :start }
  names = [key_of(dish.name), key_of(dish.other_name)]
  if names.any(name => name == query) { return :whole }
  if names.any(name => " {name}".contains(" {query}")) { return :start }
  if names.any(name => name.contains(query)) { :inside } else { :nowhere }
}

data Rank {
  fit: Int,
  is_excluded: Bool,
  is_a_change: Bool,
  is_other_course: Bool,
  needs_cooking: Bool,
  name: Text,
}

Rank is Ordered

// A dish that's named in full comes first even if it's excluded, so that the parent sees why.
fn rank_of(home: Household, cell: Cell, query: Str, choice: Choice) -> Rank {
  dish = home.dishes[choice.dish_id]
  Rank {
    fit: Int(fit_of(dish, query)),
    is_excluded: choice.objection is not none,
    is_a_change: not query.is_empty() or home.menu.get(cell) != choice.dish_id,
    is_other_course: dish.course != cell.compartment.course,
    needs_cooking: choice.spare == 0,
    name: key_of(dish.name),
  }
}
