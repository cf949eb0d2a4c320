// One compartment of a box, as a field to type a dish into.
import extra/data_table/cells
import widgets/combobox
import ../dates { weekday_name }
import ../rules/child { Child }
import ../rules/lunchbox { Cell }
import ../rules/names { key_of }
import ../state
import ./cell_entry {
  DishOption, OptionRow, clear, enter_text, names_excluded_dish, options_for, put,
}
import ./cell_focus
import ./cell_note { CellNote }
import ./dish_editor { add_dish }
import ./food { DishIcon }
import ./text_selection { select_text }
import ./undo_buttons { press_undo_keys }

pub view CellField(cell: Cell, child: Child) {
  // This is none until the parent types, and the field shows the cell's dish meanwhile.
  var typed: Text? = none
  var has_focus = false

  // The cell has just been emptied, and its list is still open.
  var is_emptied = false

  live dish = state.home.dish_in(cell)
  live suggested = state.suggestion_for(cell).map(it => copy state.home.dishes[it.dish_id])
  live is_open = state.home.is_open(cell.box)
  live query = key_of(@typed else "")
  live options = if @has_focus and @is_open { options_for(cell, @typed else "") } else { [] }
  live list = combobox.choices(
    @options,
    disabled: @options.filter(it => it.is_excluded()),
    // The next best dish mustn't stand in for an excluded one, or fill a cell that has just been
    // emptied, unless the parent moves to it.
    mode: if @is_emptied or names_excluded_dish(child, @query) { :suggest } else { :in_text },
    on.pick: pick(value),
  )

  fn forget_typing() { (@typed, @is_emptied) = (none, false) }

  fn pick(option: DishOption) {
    forget_typing()
    match option {
      :known(choice) => {
        put(cell, choice.dish_id)
        cell_focus.move_on_from(cell)
      }
      :new(name) => add_dish(name: name, cell: cell)
    }
  }

  // Deals with text that wasn't picked from the list.
  fn finish_typing() {
    @list.close()
    @is_emptied = false
    text = replace(edit @typed, none) else return
    enter_text(cell, child, text)
  }

  fn press(key: KeyEvent) {
    // Until there's something to complete, Tab only leaves.
    if key.key == "Tab" and @query.is_empty() { return }
    if key.key == "Escape" { forget_typing() }
    if @list.press(key) { return }

    if key.key == "Enter" {
      finish_typing()
      cell_focus.move_on_from(cell)
    } else if @typed is none {
      press_at_rest(key)
    }
  }

  // With nothing typed, the keys are those of a spreadsheet.
  fn press_at_rest(key: KeyEvent) {
    if key.key == "ArrowDown" and key.alt {
      @list.open()
    } else if key.key is "Delete" | "Backspace" {
      clear(cell)
      @is_emptied = @list.is_showing
      if @is_emptied { @list.start_over() }
    } else if cells.move_for(key.key, key.ctrl or key.meta, false) is some(move) and not key.alt {
      cell_focus.move_from(cell, move)
    } else {
      return press_undo_keys(KeyEvent { ..key, in_text_field: false })
    }

    key.prevent_default()
  }

  <div class="cell" class.vacant={@dish is none} class.suggested={@suggested is not none}>
    <span class="picture">
      if @dish is some(dish) {
        <DishIcon dish={dish}/>
      } else if @suggested is some(spare) {
        <DishIcon dish={spare}/>
      }
    </span>
    <input
      id={cell_focus.id_of(cell)}
      role="combobox"
      aria-label="{child.name}, {weekday_name(cell.box.day)}, {cell.compartment.label}"
      aria-autocomplete="list"
      aria-expanded={@list.is_showing}
      aria-controls={@list.id}
      aria-activedescendant={@list.active_id}
      autocomplete="off"
      spellcheck="false"
      placeholder={if @suggested is some(spare) { "{spare.name}?" } else { cell.compartment.label }}
      readonly={not @is_open}
      value={@typed else (@dish?.name else "")}
      on.focus={
        @has_focus = true
        select_text(event.handle)
      }
      on.click={
        if @typed is none { select_text(event.handle) }
        @list.open()
      }
      on.input={
        @typed = value
        @is_emptied = @query.is_empty()
        @list.start_over()
      }
      on.keydown={press(event)}
      on.blur={
        finish_typing()
        @has_focus = false
      }
    />
    if @typed is none { <CellNote cell={cell} child={child}/> }
    <combobox.Listbox list={@list} popup_label="Dishes" popup_class="dish-options">
      view row(option) { <OptionRow option={option}/> }
    </combobox.Listbox>
  </div>
}
