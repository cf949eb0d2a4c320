// A child, and the dishes that their excluded ingredients rule out.
import json { Json }
import ./dish { Dish }
import ./matching { can_be_marked, mentions }
import ./names { key_of }

pub type ChildId = distinct Int

// A name that one exclusion catches, and that the parent has said is fine.
pub data Mark { exclusion: Text, name: Text }

// No mark outlives its exclusion.
pub data Child { name: Text, excluded: List<Text> = [], marks: List<Mark> = [] }
  where marks.all(mark => excluded.has(mark.exclusion))

pub Child is Json

// Returns the exclusion that rules the dish out for this child, if there is one.
pub fn Child.objection_to(self, dish: Dish) -> Text? {
  claim (result is none) == is_free_of(dish, self)

  @excluded.first_where(word => @rules_out(dish, word))
}

pub fn Child.rules_out(self, dish: Dish, excluded: Str) -> Bool {
  @bars(dish.name, excluded)
    or @bars(dish.other_name, excluded)
    or dish.ingredients.any(ingredient => @bars(ingredient.name, excluded))
}

pub fn Child.bars(self, name: Str, excluded: Str) -> Bool {
  mentions(name, excluded) and not @is_marked(name, excluded)
}

pub spec fn is_free_of(dish: Dish, child: Child) -> Bool {
  every word in child.excluded {
    gets_past(child, dish.name, word)
      and gets_past(child, dish.other_name, word)
      and every ingredient in dish.ingredients { gets_past(child, ingredient.name, word) }
  }
}

// The exclusion doesn't catch the name, or else that very name is marked for that very exclusion.
spec fn gets_past(child: Child, name: Str, word: Str) -> Bool {
  not mentions(name, word)
    or (can_be_marked(name, word)
      and any mark in child.marks { mark.exclusion == word and key_of(mark.name) == key_of(name) })
}

// It has nothing that's excluded, which can't be known of a dish with no ingredients.
pub spec fn is_known_safe(dish: Dish, child: Child) -> Bool {
  is_free_of(dish, child) and (child.excluded.size == 0 or dish.ingredients.size > 0)
}

// A dish with no ingredients listed can't be checked, so the page never volunteers it to a child
// who has exclusions.
pub fn Child.may_be_offered(self, dish: Dish) -> Bool {
  @objection_to(dish) is none and (@excluded.is_empty() or not dish.ingredients.is_empty())
}

fn Mark.is_for(self, name: Str, excluded: Str) -> Bool {
  @exclusion == excluded and key_of(@name) == key_of(name)
}

// A copy may have been edited by hand, so a mark on the exclusion itself doesn't count.
pub fn Child.is_marked(self, name: Str, excluded: Str) -> Bool {
  @marks.any(mark => mark.is_for(name, excluded)) and can_be_marked(name, excluded)
}

pub fn Child.set_mark(edit self, name: Str, excluded: Str, is_fine: Bool) {
  claim @is_marked(name, excluded)
    == (is_fine and @excluded.has(excluded) and can_be_marked(name, excluded))

  // Every other name and exclusion still counts as it did.
  claim identical(self, Child { ..old self, marks: @marks })
  claim every mark: Mark {
    if mark.exclusion != excluded or key_of(mark.name) != key_of(name) {
      @marks.has(mark) == (old @marks).has(mark)
    }
  }

  @marks.retain(mark => not mark.is_for(name, excluded))
  if is_fine and @excluded.has(excluded) and can_be_marked(name, excluded) {
    @marks.push(Mark { exclusion: excluded, name })
  }
}

pub fn Child.set_excluded(edit self, take excluded: List<Text>) {
  claim @excluded == old excluded
  claim @marks == (old @marks).filter(mark => @excluded.has(mark.exclusion))

  @marks.retain(mark => excluded.has(mark.exclusion))
  @excluded = excluded
}

// The names that an exclusion catches, marked or not, once each. One that's marked stays here when
// no dish has it any more, so that no mark is out of sight.
pub fn Child.names_caught_by(self, excluded: Str, dishes: [Dish]) -> List<Text> {
  var names = @marks.filter(mark => mark.exclusion == excluded).map(mark => mark.name)
  for dish in dishes { names.append(dish.names()) }

  by_key = Map.of(names, name => (key_of(name), name))
  by_key.values().filter(name => mentions(name, excluded)).sorted_by(name => key_of(name))
}
