// One child's name and excluded ingredients, and the dishes that those rule out.
import icons { Icon }
import unicode
import widgets/combobox { MultiSelect, Option }
import widgets/dialog
import ../rules/child { Child, ChildId, exclusions_from }
import ../state

pub view ChildCard(id: ChildId, child: Child) {
  <section class="sheet child lacquer-{state.lacquer_of(id)}" aria-label={child.name}>
    <div class="heading">
      <input
        id="child-{Int(id)}"
        aria-label="{child.name}'s name"
        autocomplete="off"
        value={child.name}
        on.change={rename(id, value)}
      />
      <button
        class="ghost icon"
        aria-label="Remove {child.name}"
        disabled={state.home.children.size == 1}
        on.click={remove(id, child.name)}
      >
        <Icon name={icons.trash}/>
      </button>
    </div>
    <label for="excluded-{Int(id)}">"{child.name} can't have"</label>
    // Nothing is completed here, since Enter would turn "pork" into the narrower "Sliced pork".
    <MultiSelect
      id="excluded-{Int(id)}"
      placeholder="Type an ingredient"
      allows_custom={true}
      no_options=""
      chosen={child.excluded.map(it => option_for(it))}
      options={[]}
      on.change={set_exclusions(id, value.map(option => option.value))}
    />
    for i, excluded in exclusions_from(child.excluded) key i { <RuledOut excluded={excluded}/> }
  </section>
}

// Seeing what an exclusion catches is how a parent finds out that it's misspelled.
view RuledOut(excluded: Str) {
  live only_this = Child { name: "", excluded: [excluded] }
  live dishes = state.home.dishes.values().filter(dish => @only_this.objection_to(dish) is not none)

  if @dishes.is_empty() {
    <p class="ruled-out warning">
      <b>{excluded}</b>
      " isn't named in any of your dishes. Check that it's spelled as it is there."
    </p>
  } else {
    <p class="ruled-out">
      <b>{excluded}</b> " rules out {@dishes.map(dish => dish.name).join(", ")}."
    </p>
  }
}

fn option_for(name: Str) -> Option { Option { value: name, label: name } }

fn rename(id: ChildId, typed: Str) {
  name = unicode.trim(typed)
  if not name.is_empty() {
    state.change(home => home.change_child(id, child => child.name = name))
  }
}

fn set_exclusions(id: ChildId, entries: [Text]) {
  excluded = exclusions_from(entries)
  state.change(home => home.change_child(id, child => child.set_excluded(excluded)))
}

action remove(id: ChildId, name: Text) {
  skip if running

  if await dialog.confirm(
    "Remove {name}?",
    detail: "All of their boxes will go too.",
    accept: "Remove",
    is_destructive: true,
  ) {
    state.change(home => home.remove_child(id))
  }
}
