// Telling the plan about portions that it didn't cook.
import time
import widgets/toasts
import ../dates { current_session, date_of }
import ../rules/dish { BatchSize, DishId }
import ../rules/household { Lot }
import ../rules/keeping { Place }
import ../state

pub view StockForm() {
  var chosen: Int? = none
  var portions: BatchSize? = 2
  var is_frozen = false
  var made_on: time.Date? = date_of_leftovers()
  var problem: Text? = none

  fn submit() {
    @problem = none
    dish_id = DishId(@chosen else return refuse("Choose a dish."))
    count = @portions else return refuse("Say how many portions there are.")
    date = @made_on else return refuse("Say when they were made.")
    place: Place = if @is_frozen { :freezer } else { :fridge }
    lot = Lot { dish_id, cooked_on: date.day_number(), place, portions: count }
    if problem_with(lot) is some(message) { return refuse(message) }

    state.change(home => home.add_lot(lot))
    toasts.show("Added {count.with_noun("portion", "portions")} to the stock.", kind: :success)
    @chosen = none
  }

  fn refuse(message: Str) { @problem = message }

  <form class="sheet" on.submit={submit()} on.input={@problem = none}>
    <h3>"Already in the fridge or the freezer?"</h3>
    <p class="muted">
      "Add what's left from dinner, and it's used before anything new is cooked. The batches that you've planned are added by themselves, when you tick them or their sessions pass."
    </p>
    <div class="fields">
      <label>
        "Dish"
        <select aria-label="Dish in stock" value={edit @chosen}>
          <option value="">"Choose…"</option>
          for id in state.home.dishes.keys().sorted_by(id => state.home.dishes[id].name) key id {
            <option value="{Int(id)}">{state.home.dishes.get(id)?.name else ""}</option>
          }
        </select>
      </label>
      <label>"How many portions" <input inputmode="numeric" value={edit @portions}/></label>
      <label>"Made on" <input type="date" value={edit @made_on}/></label>
      <label class="frozen">
        <input type="checkbox" checked={edit @is_frozen}/>"In the freezer"
      </label>
      <button>"Add to stock"</button>
    </div>
    if @problem is some(message) { <p class="danger" role="alert">{message}</p> }
  </form>
}

// Before noon they're last night's. The household's own session can be a minute behind the clock.
fn date_of_leftovers() -> time.Date {
  now = current_session()
  date_of(if now.is_evening { now.day } else { now.day - 1 })
}

fn problem_with(lot: Lot) -> Text? {
  dish = state.home.dishes.get(lot.dish_id) else return "Choose a dish."
  if lot.cooked_on > state.home.now.day { return "That day hasn't come yet." }
  if lot.place is :freezer and not dish.keeping.can_freeze() {
    return "{dish.name} is marked unsuitable for freezing."
  }

  none
}
