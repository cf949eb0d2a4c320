// One compartment of a box, as a field to type a dish into.
import browser
import extra/data_table/cells
import widgets/combobox
import widgets/toasts
import ../dates { weekday_name }
import ../rules/child { Child }
import ../rules/completion { Choice, complete, dish_named }
import ../rules/dish { DishId }
import ../rules/lunchbox { Cell }
import ../rules/names { key_of }
import ../state
import ./cell_focus
import ./cell_note { CellNote }
import ./food { DishIcon }
import ./undo_buttons { press_undo_keys }

pub view CellField(cell: Cell, child: Child) {
  // This is none until the parent types, and the field shows the cell's dish meanwhile.
  var typed: Text? = none
  var has_focus = false

  live dish = state.home.dish_in(cell)
  live suggested = state.suggestion_for(cell).map(it => copy state.home.dishes[it.dish_id])
  live is_open = state.home.is_open(cell.box)
  live query = key_of(@typed else "")
  live choices = if @has_focus and @is_open {
    complete(state.home, state.batches, cell, @query)
  } else {
    []
  }

  live list = combobox.choices(
    @choices,
    disabled: @choices.filter(it => it.objection is not none),
    mode: :in_text,
    on.pick: pick(value),
  )

  fn pick(choice: Choice) {
    @typed = none
    put(cell, choice.dish_id)
    cell_focus.move_on_from(cell)
  }

  // Deals with text that wasn't picked from the list.
  fn finish_typing() {
    @list.close()
    text = replace(edit @typed, none) else return
    enter_text(cell, child, text)
  }

  fn press(key: KeyEvent) {
    // Until there's something to complete, Tab only leaves, and Enter keeps an emptied cell empty.
    is_emptied = @typed is not none and @query.is_empty()
    if key.key == "Tab" and @query.is_empty() { return }
    if key.key == "Enter" and (is_emptied or names_excluded_dish(child, @query)) { @list.close() }
    if key.key == "Escape" { @typed = none }
    if @list.press(key) { return }

    if key.key == "Enter" {
      finish_typing()
      cell_focus.move_on_from(cell)
    } else if @typed is none {
      press_at_rest(key)
    }
  }

  // With nothing typed, the keys are those of a spreadsheet.
  fn press_at_rest(key: KeyEvent) {
    if key.key == "ArrowDown" and key.alt {
      @list.open()
    } else if key.key is "Delete" | "Backspace" {
      clear(cell)
    } else if cells.move_for(key.key, key.ctrl or key.meta, false) is some(move) and not key.alt {
      cell_focus.move_from(cell, move)
    } else {
      return press_undo_keys(KeyEvent { ..key, in_text_field: false })
    }

    key.prevent_default()
  }

  <div class="cell" class.vacant={@dish is none} class.suggested={@suggested is not none}>
    <span class="picture">
      if @dish is some(dish) {
        <DishIcon dish={dish}/>
      } else if @suggested is some(spare) {
        <DishIcon dish={spare}/>
      }
    </span>
    <input
      id={cell_focus.id_of(cell)}
      role="combobox"
      aria-label="{child.name}, {weekday_name(cell.box.day)}, {cell.compartment.label}"
      aria-autocomplete="list"
      aria-expanded={@list.is_showing}
      aria-controls={@list.id}
      aria-activedescendant={@list.active_id}
      autocomplete="off"
      spellcheck="false"
      placeholder={if @suggested is some(spare) { "{spare.name}?" } else { cell.compartment.label }}
      readonly={not @is_open}
      value={@typed else (@dish?.name else "")}
      on.focus={
        @has_focus = true
        select_text(event.handle)
      }
      on.click={
        if @typed is none { select_text(event.handle) }
        @list.open()
      }
      on.input={
        @typed = value
        @list.start_over()
      }
      on.keydown={press(event)}
      on.blur={
        finish_typing()
        @has_focus = false
      }
    />
    if @typed is none { <CellNote cell={cell} child={child}/> }
    <combobox.Listbox list={@list} popup_label="Dishes" popup_class="dish-options">
      view row(choice) { <ChoiceRow choice={choice}/> }
    </combobox.Listbox>
  </div>
}

// Typing then replaces the dish that's there.
fn select_text(handle: EventHandle) {
  if event_of(handle)?.target?.as<HTMLInputElement>() is some(field) { field.select() }
}

fn put(cell: Cell, dish_id: DishId) { state.change(home => home.put(cell, dish_id)) }

fn clear(cell: Cell) { state.change(home => home.clear(cell)) }

fn names_excluded_dish(child: Child, text: Str) -> Bool {
  dish_id = dish_named(state.home, text) else return false
  child.objection_to(state.home.dishes[dish_id]) is not none
}

fn enter_text(cell: Cell, child: Child, text: Str) {
  if key_of(text).is_empty() { return clear(cell) }
  dish_id = dish_named(state.home, text)
    else return toasts.show("“{text.trim()}” isn't one of your dishes.", kind: :warning)

  dish = state.home.dishes[dish_id]
  if child.objection_to(dish) is some(excluded) {
    toasts.show("{dish.name} has {excluded}, which {child.name} can't have.", kind: :warning)
  } else {
    put(cell, dish_id)
  }
}

view ChoiceRow(choice: Choice) {
  dish = state.home.dishes.get(choice.dish_id) else return

  <DishIcon dish={dish}/>
  <span class="name">{dish.name}</span>
  if choice.objection is some(excluded) {
    <small class="danger">"has {excluded}"</small>
  } else if choice.spare > 0 {
    <small class="spare">"{choice.spare} spare"</small>
  } else {
    <small class="muted">"{dish.prep_minutes} min"</small>
  }
}
