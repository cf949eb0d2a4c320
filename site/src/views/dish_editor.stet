// The form for a new dish, or for changing one.
import editing { Draft }
import icons { Icon }
import widgets/dialog
import widgets/toasts
import ../rules/completion { dish_named }
import ../rules/dish { Color, Course, Dish, DishId, Shape }
import ../rules/keeping { Keeping }
import ../rules/lunchbox { Cell }
import ../rules/names { key_of }
import ../state
import ./food { Food }
import ./ingredient_fields { IngredientFields }

// A dish that was asked for from a cell goes into that cell when it's saved.
data Request { dish: Dish, dish_id: DishId? = none, cell: Cell? = none }

var request: Request? = none

pub fn edit_dish(dish_id: DishId) {
  @request = Request { dish: state.home.dishes.get(dish_id) else return, dish_id }
}

// The page doesn't guess at keeping times, so a new dish starts as one that doesn't keep.
pub fn add_dish(name: Str = "", cell: Cell? = none) {
  course = cell?.compartment.course else :side
  dish = Dish { name, course, batch_size: 4, prep_minutes: 10, keeping: Keeping { fridge_days: 0 } }
  @request = Request { dish, cell }
}

fn close() { @request = none }

pub view DishEditor() {
  if @request is some(request) { <DishDialog request={request}/> }
}

view DishDialog(request: Request) {
  // allow(unchecked-edit): `problem_with` stops a save if another tab has changed the dish.
  var draft = Draft.of(request.dish)
  var problem: Text? = none

  fn submit(dish: Dish) {
    @problem = problem_with(dish, request)
    if @problem is not none { Window.focus("dish-name") } else { save(request, dish) }
  }

  title = if request.dish_id is none { "New dish" } else { "Edit {request.dish.name}" }

  // Neither a stray click outside nor a stray Escape may throw away a half-filled form.
  <dialog.AlertDialog
    class="dish-editor"
    role="dialog"
    aria-label={title}
    on.close={if @draft.value() == request.dish { close() } else { ask_to_discard() }}
  >
    <h2>{title}</h2>
    <form edits={edit @draft} key={request.dish_id} on.submit={submit(form)}>
      <div class="fields">
        <label>
          "Name"
          <input
            id="dish-name"
            autofocus
            autocomplete="off"
            value={edit @draft.name}
            on.input={@problem = none}
          />
          if @problem is some(message) { <small class="danger" role="alert">{message}</small> }
        </label>
        <label>
          "Other name"
          <input
            autocomplete="off"
            placeholder="Such as its Japanese one"
            value={edit @draft.other_name}
          />
        </label>
        <label>
          "Kind"
          <select value={edit @draft.course}>
            for course in Course.all { <option value={course.name}>{course.label}</option> }
          </select>
        </label>
        <label>
          "Portions in a batch" <input inputmode="numeric" value={edit @draft.batch_size}/>
        </label>
        <label>
          "Minutes to prepare" <input inputmode="numeric" value={edit @draft.prep_minutes}/>
        </label>
      </div>
      <KeepingFields keeping={edit @draft.keeping}/>
      <IngredientFields ingredients={edit @draft.ingredients}/>
      <PictureFields shape={edit @draft.shape} color={edit @draft.color}/>
      <footer>
        if request.dish_id is some(dish_id) {
          <button type="button" class="ghost delete" on.click={delete(dish_id)}>
            <Icon name={icons.trash}/>"Delete"
          </button>
        }
        <button type="button" on.click={close()}>"Cancel"</button>
        <button class="primary">"Save"</button>
      </footer>
    </form>
  </dialog.AlertDialog>
}

view KeepingFields(edit keeping: Draft<Keeping>) {
  // The switch has its own var, or clearing the days to retype them would turn it off.
  var freezes = @keeping.freezer_days.is_on()

  <fieldset>
    <legend>"Keeping times, from the day it's made"</legend>
    <div class="fields">
      <label>
        "Days in the fridge"
        <input
          inputmode="numeric"
          aria-label="Days in the fridge"
          value={edit @keeping.fridge_days}
        />
        <small>"0 means the same morning."</small>
      </label>
      <label class="freezes">
        <input
          type="checkbox"
          role="switch"
          checked={edit @freezes}
          on.change={@keeping.freezer_days.switch(checked)}
        />
        "Suitable for freezing"
      </label>
      if @freezes {
        <label>
          "Days in the freezer"
          <input inputmode="numeric" required value={edit @keeping.freezer_days}/>
        </label>
      }
    </div>
  </fieldset>
}

view PictureFields(edit shape: Draft<Shape>, edit color: Draft<Color>) {
  <fieldset>
    <legend>"Picture"</legend>
    <div class="swatches" role="radiogroup" aria-label="Shape">
      for choice in Shape.all {
        <label>
          <input
            type="radio"
            class="sr-only"
            aria-label={choice.name}
            value={choice.name}
            checked={edit @shape}
          />
          <Food shape={choice} color={@color.value() else :green}/>
        </label>
      }
    </div>
    <div class="swatches" role="radiogroup" aria-label="Color">
      for choice in Color.all {
        <label>
          <input
            type="radio"
            class="sr-only"
            aria-label={choice.name}
            value={choice.name}
            checked={edit @color}
          />
          <Food shape={@shape.value() else :strips} color={choice}/>
        </label>
      }
    </div>
  </fieldset>
}

fn problem_with(dish: Dish, request: Request) -> Text? {
  if request.dish_id is some(id) and state.home.dishes.get(id) != request.dish {
    return "This dish has been changed in another tab. Cancel, and open it again."
  }

  // A name that's typed in a cell has to stand for just one dish.
  if key_of(dish.name).is_empty() { return "Give the dish a name." }
  for name in [dish.name, dish.other_name] {
    if dish_named(state.home, name) is some(other) and other != request.dish_id {
      return "You already have a dish called “{name.trim()}”."
    }
  }

  none
}

fn save(request: Request, entered: Dish) {
  dish = entered.tidied()
  state.change(home => {
    if request.dish_id is some(dish_id) {
      home.replace_dish(dish_id, dish)
    } else {
      dish_id = home.add_dish(dish)
      if request.cell is some(cell) { home.put(cell, dish_id) }
    }
  })

  // A dish that was asked for from a cell is new, and so is the last on the list.
  if request.cell is some(cell)
      and state.home.children.get(cell.box.child) is some(child)
      and state.home.dishes.keys().last() is some(added)
      and state.home.objection_to(added, child) is some(excluded) {
    toasts.show(
      "{dish.name} is saved, but it has {excluded}, which {child.name} can't have.",
      kind: :warning,
    )
  }

  if request.dish_id is some(dish_id) { warn_of_old_portions(dish_id, dish) }
  close()
}

fn warn_of_old_portions(dish_id: DishId, dish: Dish) {
  names = state.home.lingering_names(dish_id)
  if names.is_empty() { return }
  toasts.show(
    "{dish.name} still counts as having {names.join(" and ")} until the portions made with {if names.size == 1 { "it" } else { "them" }} are gone.",
    kind: :warning,
  )
}

action ask_to_discard() {
  skip if running

  if await dialog.confirm(
    "Discard your changes?",
    accept: "Discard",
    decline: "Keep editing",
    is_destructive: true,
  ) {
    close()
  }
}

action delete(dish_id: DishId) {
  skip if running

  name = copy (state.home.dishes.get(dish_id)?.name else return close())
  detail =
    "It will be taken out of every box and every session, and out of the fridge and the freezer."
  if await dialog.confirm(
    "Delete {name}?",
    detail: detail,
    accept: "Delete dish",
    is_destructive: true,
  ) {
    state.change(home => home.remove_dish(dish_id))
    close()
  }
}
