// All that the plan is worked out from, which is also what a copy has. The plan itself is never
// saved, and what has been bought is kept apart from this (shopping.stet).
//
// This file has the record, its dishes and its children. Its parts in household/ have the rest.
import json { Json }
import ./calendar { Day, Session, Week, is_school_day, morning, weekday }
import ./child { Child, ChildId }
import ./dish { BatchSize, Dish, DishId, Measure, Minutes }
import ./keeping { Place, is_good_on }
import ./lunchbox { Cell, Lunchbox }
import ./made { MadeJob }
import ./matching { can_be_marked, mentions }
import ./names { key_of }
import ./source { Source }

part household/exclusions, household/menu, household/sessions, household/stock

// Portions that have been cooked already, and are together in the fridge or the freezer.
// `former_recipes` has their dish as it was before each change to its names or its ingredients
// since they joined the stock. holds.stet explains `held_for`.
pub data Lot {
  dish_id: DishId,
  cooked_on: Day,
  place: Place,
  portions: BatchSize,
  former_recipes: List<Dish> = [],
  held_for: List<Cell> = [],
}

// A batch whose session and size the parent has chosen, or has settled by ticking another job on
// its card. It's cooked whether or not a box uses it. holds.stet explains `held_for`.
pub data Pin { dish_id: DishId, session: Session, portions: BatchSize, held_for: List<Cell> = [] }
  where session.is_for_school()

// The minutes that the parent has in each kind of session, and those that packing a box takes.
pub data Limits {
  morning: Minutes = 25,
  evening: Minutes = 20,
  sunday: Minutes = 75,
  packing: Minutes = 4,
}

// `stock` is what's in the kitchen as the session `now` begins, and what has been ticked as made
// since. A session that's in `own_minutes` has those in place of its usual limit.
pub type Household {
  pub readonly now: Session,
  pub readonly children: Map<ChildId, Child> = Map(),
  pub readonly dishes: Map<DishId, Dish> = Map(),
  pub readonly menu: Map<Cell, DishId> = Map(),
  pub readonly days_off: Set<Lunchbox> = Set(),
  pub readonly stock: List<Lot> = [],
  pub readonly used_this_week: List<Measure> = [],
  pub limits: Limits = Limits {},
  pub readonly own_minutes: Map<Session, Minutes> = Map(),
  pub readonly pins: List<Pin> = [],
  pub readonly made: List<MadeJob> = [],
  next_id: Int = 1,
}
  claim every cell, dish_id in @menu { @dishes.has(dish_id) and @children.has(cell.box.child) }
  claim every lot in @stock { @dishes.has(lot.dish_id) and lot.cooked_on <= @now.day }
  claim every pin in @pins { @dishes.has(pin.dish_id) and pin.session >= @now }
  claim every job in @made { @dishes.has(job.dish_id) and job.session >= @now }
  claim every id, _ in @dishes { Int(id) < @next_id }
  claim every id, _ in @children { Int(id) < @next_id }

pub Household is Json { removed = ["cooked_this_week"] }

pub fn Household.new(now: Session) -> Household { Household { now } }

// The same dishes and limits, for one child with nothing planned. What has been bought stays,
// so what's been used of it does too.
pub fn Household.afresh(self, now: Session) -> Household {
  used_this_week = if now.week() == @now.week() { copy @used_this_week } else { [] }
  var home = Household {
    now,
    dishes: copy @dishes,
    used_this_week,
    limits: @limits,
    own_minutes: Map(),
    pins: [],
    made: [],
    next_id: @next_id,
  }

  home.add_child(Child { name: "Child 1" })
  home
}

pub fn Household.add_dish(edit self, take dish: Dish) -> ignorable DishId {
  id = DishId(@next_id)
  @next_id += 1
  @dishes[id] = dish
  id
}

pub fn Household.replace_dish(edit self, id: DishId, take dish: Dish) {
  // It doesn't rewrite what has been cooked, or what that used.
  claim identical(self, Household { ..old self, dishes: @dishes, stock: @stock })
  claim @stock.size == old @stock.size
  claim every i, lot in old @stock {
    @stock[i] == Lot { ..lot, former_recipes: @stock[i].former_recipes }
  }

  // No portion that's in stock becomes fit for a child who couldn't have it, or one to suggest.
  claim every lot in old @stock {
    every child: Child {
      (is_fit_for(old self, lot.dish_id, child) or not is_fit_for(self, lot.dish_id, child))
        and (is_known_fit_for(old self, lot.dish_id, child)
          or not is_known_fit_for(self, lot.dish_id, child))
    }
  }

  former = copy (@dishes.get(id) else return)
  if not dish.has_recipe_of(former) {
    @stock = @stock.map(lot => if lot.dish_id == id {
      Lot { ..lot, former_recipes: lot.former_recipes + [former] }
    } else {
      lot
    })
  }

  @dishes[id] = dish
}

pub fn Household.remove_dish(edit self, id: DishId) {
  claim @stock == (old @stock).filter(lot => lot.dish_id != id)
  claim @pins == (old @pins).filter(pin => pin.dish_id != id)
  claim @made == (old @made).filter(job => job.dish_id != id)

  @menu.retain((_, dish_id) => dish_id != id)
  @stock.retain(lot => lot.dish_id != id)
  @pins.retain(pin => pin.dish_id != id)
  @made.retain(job => job.dish_id != id)
  @dishes.retain((other, _) => other != id)
}

pub fn Household.add_child(edit self, take child: Child) -> ignorable ChildId {
  id = ChildId(@next_id)
  @next_id += 1
  @children[id] = child
  id
}

// The lowest "Child N" that nobody has.
pub fn Household.name_for_new_child(self) -> Text {
  claim every _, child in @children { key_of(child.name) != key_of(result) }

  var number = 1
  while @children.any((_, child) => key_of(child.name) == key_of("Child {number}")) { number += 1 }
  "Child {number}"
}

pub fn Household.change_child(edit self, id: ChildId, change: fn(edit Child)) {
  if edit @children.get(id) is some(child) { change(edit child) }
}

pub fn Household.remove_child(edit self, id: ChildId) {
  claim @stock == old @stock
  claim @pins == old @pins and @made == old @made

  @menu.retain((cell, _) => cell.box.child != id)
  @days_off.retain(box => box.child != id)
  @children.retain((other, _) => other != id)
}
