// The rows of ingredients in a dish's form.
import editing { Draft }
import icons { Icon }
import widgets/combobox
import ../rules/completion { known_ingredients }
import ../rules/dish { Aisle, Ingredient, Unit }
import ../rules/shopping { number_text }
import ../state

pub view IngredientFields(edit ingredients: Draft<List<Ingredient>>) {
  fn add_row() {
    @ingredients.push(Draft.of(Ingredient { name: "", amount: 1 }))
    Window.focus("ingredient-{@ingredients.size}")
  }

  <fieldset>
    <legend>"Ingredients for one batch"</legend>
    <small class="muted">
      "Exclusions are checked against these names, so spell out what's hidden, as in “Mayonnaise (egg)”."
    </small>
    for i in 0..@ingredients.size {
      <IngredientRow
        number={i + 1}
        ingredient={edit @ingredients[i]}
        on.remove={_ = @ingredients.remove(i)}
      />
    }
    <button type="button" class="add" on.click={add_row()}>
      <Icon name={icons.plus}/>"Add an ingredient"
    </button>
  </fieldset>
}

view IngredientRow(number: Int, edit ingredient: Draft<Ingredient>, on.remove) {
  live name = @ingredient.name.text()

  // A field would otherwise show 350 as "350.00".
  task tidy_amount {
    if @ingredient.amount.value() is some(amount) {
      editing.enter(edit @ingredient.amount, number_text(amount))
    }
  }

  // Sharing a name and a unit with another dish puts the two on one line of the shopping list.
  fn adopt(known: Ingredient) {
    @ingredient.name.set(known.name)
    @ingredient.unit.set(known.unit)
    @ingredient.aisle.set(known.aisle)
  }

  <div class="ingredient">
    <div class="name">
      <combobox.Combobox
        id="ingredient-{number}"
        aria-label="Ingredient {number}"
        placeholder="Ingredient"
        no_options=""
        text={@name}
        options={known_ingredients(state.home, @name)}
        on.input={@ingredient.name.set(value)}
        on.pick={adopt(value)}
      >
        view row(known) { {known.name} }
      </combobox.Combobox>
    </div>
    <input inputmode="decimal" aria-label="Amount {number}" value={edit @ingredient.amount}/>
    <select aria-label="Unit {number}" value={edit @ingredient.unit}>
      for unit in Unit.all {
        <option value={unit.name}>
          {if unit is :piece { "whole" } else { unit.many }}
        </option>
      }
    </select>
    <select aria-label="Aisle {number}" value={edit @ingredient.aisle}>
      for aisle in Aisle.all { <option value={aisle.name}>{aisle.label}</option> }
    </select>
    // The second half of a double click would land on the next row's button.
    <button
      type="button"
      class="ghost icon"
      aria-label="Remove ingredient {number}"
      on.click={if event.click_count < 2 { on.remove() }}
    >
      <Icon name={icons.x}/>
    </button>
  </div>
}
