// What a cell offers as the parent types, and what it does with the text.
import icons { Icon }
import unicode
import widgets/toasts
import ../rules/child { Child }
import ../rules/completion { Choice, complete, dish_named }
import ../rules/dish { DishId }
import ../rules/lunchbox { Cell }
import ../state
import ./dish_editor { add_dish }
import ./food { DishIcon }

pub type DishOption = known(Choice) | new(name: Text)

pub fn DishOption.is_excluded(self) -> Bool {
  self is :known(choice) and choice.objection is not none
}

pub fn options_for(cell: Cell, typed: Str) -> List<DishOption> {
  name = unicode.trim(typed)
  var options = complete(state.home, state.batches, cell, name).map(it => DishOption.known(it))
  if not name.is_empty() and dish_named(state.home, name) is none { options.push(:new(name)) }
  options
}

pub fn put(cell: Cell, dish_id: DishId) { state.change(home => home.put(cell, dish_id)) }

pub fn clear(cell: Cell) { state.change(home => home.clear(cell)) }

pub fn names_excluded_dish(child: Child, text: Str) -> Bool {
  dish_id = dish_named(state.home, text) else return false
  state.home.objection_to(dish_id, child) is not none
}

pub fn enter_text(cell: Cell, child: Child, text: Str) {
  name = unicode.trim(text)
  if name.is_empty() { return clear(cell) }
  dish_id = dish_named(state.home, name) else return offer_to_add(name, cell)

  dish = state.home.dishes[dish_id]
  if state.home.objection_to(dish_id, child) is some(excluded) {
    toasts.show("{dish.name} has {excluded}, which {child.name} can't have.", kind: :warning)
  } else {
    put(cell, dish_id)
  }
}

action offer_to_add(name: Text, cell: Cell) {
  overlap if running

  if await toasts.show_with_button("“{name}” isn't one of your dishes.", "Add it", kind: :warning) {
    add_dish(name: name, cell: cell)
  }
}

pub view OptionRow(option: DishOption) {
  match option {
    :known(choice) => <ChoiceRow choice={choice}/>
    :new(name) => {
      <Icon name={icons.plus}/>
      <span class="name">"New dish “{name}”"</span>
    }
  }
}

view ChoiceRow(choice: Choice) {
  dish = state.home.dishes.get(choice.dish_id) else return

  <DishIcon dish={dish}/>
  <span class="name">{dish.name}</span>
  if choice.objection is some(excluded) {
    <small class="danger">"has {excluded}"</small>
  } else if choice.spare > 0 {
    <small class="spare">"{choice.spare} spare"</small>
  } else {
    <small class="muted">"{dish.prep_minutes} min"</small>
  }
}
