// The family's own list of dishes.
import fields
import icons { Icon }
import extra/data_table { column }
import ../rules/dish { Dish, DishId }
import ../state
import ./dish_editor { add_dish, edit_dish }
import ./food { DishIcon }

data DishRow {
  id: Int,
  name: Text,
  other_name: Text,
  kind: Text,
  batch: Int,
  minutes: Int,
  fridge: Int,
  freezer: Int?,
  ingredients: Text,
}

DishRow is fields.Fields

fn row_for(id: DishId, dish: Dish) -> DishRow {
  DishRow {
    id: Int(id),
    name: dish.name,
    other_name: dish.other_name,
    kind: dish.course.label,
    batch: dish.batch_size,
    minutes: dish.prep_minutes,
    fridge: dish.keeping.fridge_days,
    freezer: dish.keeping.freezer_days.map(days => Int(days)),
    ingredients: dish.ingredients.map(it => it.name).join(", "),
  }
}

pub view DishesScreen() {
  live columns = [
    column("name", "Dish", width: 300, also_shows: ["other_name"]),
    column("kind", "Kind", width: 140),
    column("batch", "Batch", width: 110),
    column("minutes", "Preparation", width: 125),
    column("fridge", "Fridge", width: 130),
    column("freezer", "Freezer", width: 125),
    column("ingredients", "Ingredients", sortable: false, cell_class: "wrap"),
  ]
  live table = data_table.table(
    state.home.dishes.map(row_for),
    row => "{row.id}",
    @columns,
    default_sort: "name",
    is_paged: false,
  )

  <div class="screen-bar">
    <h2>"Your dishes"</h2>
    <div class="row">
      <data_table.Search table={@table} label="Search dishes"/>
      <button class="primary" on.click={add_dish()}><Icon name={icons.plus}/>"Add a dish"</button>
    </div>
  </div>
  <div class="sheet">
    <data_table.Table
      table={@table}
      label="Dishes"
      empty="Add a dish here, or type a new name in the grid."
    >
      view cell(row, field) {
        match field {
          "name" => {
            <DishButton dish_id={DishId(row.id)}/>
            <small class="muted other-name">{row.other_name}</small>
          }
          "batch" => "{row.batch.with_noun("portion", "portions")}"
          "minutes" => "{row.minutes} min"
          "fridge" => if row.fridge == 0 {
            "Same morning"
          } else {
            "{row.fridge.with_noun("day", "days")}"
          }
          "freezer" => if row.freezer is some(days) {
            "{days.with_noun("day", "days")}"
          } else {
            <span class="muted">"Unsuitable"</span>
          }
          else => "{@table.cell_text(row, field)}"
        }
      }
    </data_table.Table>
  </div>
}

pub view DishButton(dish_id: DishId) {
  dish = state.home.dishes.get(dish_id) else return

  <button class="plain dish" aria-label="Edit {dish.name}" on.click={edit_dish(dish_id)}>
    <DishIcon dish={dish}/>
    <b>{dish.name}</b>
  </button>
}
