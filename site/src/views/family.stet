// The children, and the time that the parent has.
import icons { Icon }
import ../rules/allergens { allergens }
import ../rules/child { Child }
import ../rules/dish { Minutes }
import ../rules/household { Limits }
import ../state
import ./backup { Backup }
import ./child_card { ChildCard }

pub view FamilyScreen() {
  <div class="screen-bar">
    <h2>"Your family"</h2>
    <button on.click={add_child()}><Icon name={icons.plus}/>"Add a child"</button>
  </div>
  <KnownFoods/>
  <div class="children">
    for id in state.home.children.keys() key id {
      child = state.home.children.get(id) else continue
      <ChildCard id={id} child={child}/>
    }
  </div>
  <section class="sheet settings">
    <h3>"Your time, in minutes"</h3>
    <p class="muted">
      "Cooking is spread out to fit these where it can be, and a session that runs over is marked in red. 0 means no cooking. To change just one date, use its card under Week."
    </p>
    <div class="limits">
      for limit in Limit.all {
        <label>
          {limit.label}
          <input
            inputmode="numeric"
            required
            value={minutes_for(state.home.limits, limit)}
            on.change={set_limit(limit, value)}
          />
        </label>
      }
    </div>
  </section>
  <Backup/>
}

view KnownFoods() {
  <div class="known muted">
    <p>
      "These are known in both English and Japanese: {allergens.map(it => it.names[0]).join(", ")}. Some also rule out the foods after them:"
    </p>
    <ul>
      for allergen in allergens.filter(it => not it.foods.is_empty()) key allergen.names[0] {
        <li><b>"{allergen.names[0]}:"</b> " {allergen.foods.join(", ")}"</li>
      }
    </ul>
    <p>
      "Any other food goes only by how it's written, so exclude it as it's written in your ingredients."
    </p>
  </div>
}

fn add_child() {
  state.change(home => home.add_child(Child { name: home.name_for_new_child() }))
  if state.home.children.keys().last() is some(id) { Window.focus("child-{Int(id)}") }
}

table Limit | label: Str {
  morning   | "Each morning"
  evening   | "Each weekday evening"
  sunday    | "Sunday prep"
  packing   | "Packing one box"
}

fn minutes_for(limits: Limits, limit: Limit) -> edit Minutes {
  match limit {
    :morning => limits.morning
    :evening => limits.evening
    :sunday => limits.sunday
    :packing => limits.packing
  }
}

fn set_limit(limit: Limit, minutes: Minutes) {
  state.change(home => minutes_for(edit home.limits, limit) = minutes)
}
