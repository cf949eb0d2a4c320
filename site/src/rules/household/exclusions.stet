// Which dishes a child's exclusions keep out of their box, and out of their suggestions.
//
// A dish counts as its listed recipe, and also as the former recipes of its portions in stock. So
// every public function here goes by a dish's id. Those that look at one recipe are private, since
// their answer alone could give a child an old portion with egg in it.
part of household

// Returns the exclusion that rules the dish out for this child, if there is one.
pub fn Household.objection_to(self, id: DishId, child: Child) -> Text? {
  claim if @dishes.has(id) { (result is none) == is_fit_for(self, id, child) }

  for recipe in @recipes_of(id) {
    if first_caught_in(recipe, child) is some(excluded) { return excluded }
  }

  none
}

// Whether the page may volunteer the dish. A recipe with no ingredients listed can't be checked, so
// it never does that for a child who has exclusions.
pub fn Household.may_offer(self, id: DishId, child: Child) -> Bool {
  claim if @dishes.has(id) { result == is_known_fit_for(self, id, child) }

  @recipes_of(id).all(recipe => {
    first_caught_in(recipe, child) is none
      and (child.excluded.is_empty() or not recipe.ingredients.is_empty())
  })
}

fn Household.may_eat(self, child_id: ChildId, dish_id: DishId) -> Bool {
  claim result == (@children.get(child_id) is some(child) and is_fit_for(self, dish_id, child))

  child = @children.get(child_id) else return false
  @dishes.has(dish_id) and @objection_to(dish_id, child) is none
}

// The cells still to be packed whose dish has something that's excluded for their child.
pub fn Household.conflicts(self) -> List<Cell> {
  claim every cell: Cell {
    result.has(cell)
      == (@menu.get(cell) is some(dish_id)
        and not @is_past(cell.box.day)
        and not @may_eat(cell.box.child, dish_id))
  }

  cells = @menu.keys()
    .filter(cell => not @is_past(cell.box.day) and not @may_eat(cell.box.child, @menu[cell]))
  cells.sorted_by(cell => cell.box.day)
}

// The dishes that one of a child's exclusions rules out.
pub fn Household.dishes_ruled_out(self, child: Child, excluded: Str) -> List<DishId> {
  @dishes.keys().filter(id => @recipes_of(id).any(recipe => is_caught_in(recipe, child, excluded)))
}

// The names that an exclusion catches, marked or not, once each. One that's marked stays here when
// no dish has it any more, so that no mark is out of sight.
pub fn Household.names_caught_by(self, child: Child, excluded: Str) -> List<Text> {
  var names = child.marks.filter(mark => mark.exclusion == excluded).map(mark => mark.name)
  for id, _ in @dishes {
    for recipe in @recipes_of(id) { names.append(recipe.names()) }
  }

  by_key = Map.of(names, name => (key_of(name), name))
  by_key.values().filter(name => mentions(name, excluded)).sorted_by(name => key_of(name))
}

// The names in a dish's former recipes that keep it from a child who could have it as it's listed.
pub fn Household.lingering_names(self, id: DishId) -> List<Text> {
  listed = @dishes.get(id) else return []
  children = @children.values().filter(child => first_caught_in(listed, child) is none)
  names = @recipes_of(id)
    .flat_map(recipe => recipe.names())
    .filter(name => children.any(child => child.excluded.any(word => child.bars(name, word))))
  Map.of(names, name => (key_of(name), name)).values()
}

// All that exclusions go by: the dish as it's listed, and then as it was for its portions in stock.
fn Household.recipes_of(self, id: DishId) -> List<Dish> {
  claim if @dishes.get(id) is some(dish) {
    result.has(dish) and every lot in @stock {
      lot.dish_id != id or every former in lot.former_recipes { result.has(former) }
    }
  }

  claim every dish in result {
    @dishes.get(id) == dish
      or any lot in @stock { lot.dish_id == id and lot.former_recipes.has(dish) }
  }

  listed = @dishes.get(id) else return []
  [listed] + @stock.filter(lot => lot.dish_id == id).flat_map(lot => lot.former_recipes)
}

fn first_caught_in(recipe: Dish, child: Child) -> Text? {
  claim (result is none) == recipe_gets_past(recipe, child)

  child.excluded.first_where(excluded => is_caught_in(recipe, child, excluded))
}

fn is_caught_in(recipe: Dish, child: Child, excluded: Str) -> Bool {
  child.bars(recipe.name, excluded)
    or child.bars(recipe.other_name, excluded)
    or recipe.ingredients.any(ingredient => child.bars(ingredient.name, excluded))
}

// Nothing that's excluded is in the dish as it's listed, or was in it for any portion in stock.
pub spec fn is_fit_for(home: Household, id: DishId, child: Child) -> Bool {
  home.dishes.get(id) is some(dish) and recipe_gets_past(dish, child) and every lot in home.stock {
    lot.dish_id != id or every former in lot.former_recipes { recipe_gets_past(former, child) }
  }
}

// That's known as well, which it can't be of a recipe with no ingredients.
pub spec fn is_known_fit_for(home: Household, id: DishId, child: Child) -> Bool {
  home.dishes.get(id) is some(dish) and recipe_is_cleared(dish, child) and every lot in home.stock {
    lot.dish_id != id or every former in lot.former_recipes { recipe_is_cleared(former, child) }
  }
}

spec fn recipe_is_cleared(recipe: Dish, child: Child) -> Bool {
  recipe_gets_past(recipe, child) and (child.excluded.size == 0 or recipe.ingredients.size > 0)
}

spec fn recipe_gets_past(recipe: Dish, child: Child) -> Bool {
  every word in child.excluded {
    name_gets_past(child, recipe.name, word)
      and name_gets_past(child, recipe.other_name, word)
      and every ingredient in recipe.ingredients { name_gets_past(child, ingredient.name, word) }
  }
}

// The exclusion doesn't catch the name, or else that very name is marked for that very exclusion.
spec fn name_gets_past(child: Child, name: Str, word: Str) -> Bool {
  not mentions(name, word)
    or (can_be_marked(name, word)
      and any mark in child.marks { mark.exclusion == word and key_of(mark.name) == key_of(name) })
}
