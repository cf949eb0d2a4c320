// One child's name and excluded ingredients, the dishes that those rule out, and the names that are
// fine for them after all.
import icons { Icon }
import unicode
import widgets/combobox { MultiSelect, Option }
import widgets/dialog
import ../rules/child { Child, ChildId }
import ../rules/matching { can_be_marked, exclusions_from }
import ../state

pub view ChildCard(id: ChildId, child: Child) {
  <section class="sheet child lacquer-{state.lacquer_of(id)}" aria-label={child.name}>
    <div class="heading">
      <input
        id="child-{Int(id)}"
        aria-label="{child.name}'s name"
        autocomplete="off"
        value={child.name}
        on.change={rename(id, value)}
      />
      <button
        class="ghost icon"
        aria-label="Remove {child.name}"
        disabled={state.home.children.size == 1}
        on.click={remove(id, child.name)}
      >
        <Icon name={icons.trash}/>
      </button>
    </div>
    <label for="excluded-{Int(id)}">"{child.name} can't have"</label>
    // Nothing is completed here, since Enter would turn "pork" into the narrower "Sliced pork".
    <MultiSelect
      id="excluded-{Int(id)}"
      placeholder="Type an ingredient"
      allows_custom={true}
      no_options=""
      chosen={child.excluded.map(it => option_for(it))}
      options={[]}
      on.change={set_exclusions(id, value.map(option => option.value))}
    />
    for i, excluded in exclusions_from(child.excluded) key i {
      <RuledOut id={id} child={child} excluded={excluded}/>
    }
  </section>
}

// Seeing what an exclusion catches is how a parent finds out that it's misspelled.
view RuledOut(id: ChildId, child: Child, excluded: Str) {
  live ruled_out =
    state.home.dishes_ruled_out(child, excluded).map(it => state.home.dishes[it].name)
  live caught = state.home.names_caught_by(child, excluded)

  if @caught.is_empty() {
    <p class="ruled-out warning">
      <b>{excluded}</b>
      " isn't named in any of your dishes. Check that it's spelled as it is there."
    </p>
    return
  }

  <p class="ruled-out">
    <b>{excluded}</b>
    " rules out {if @ruled_out.is_empty() { "none of your dishes" } else { @ruled_out.join(", ") }}."
  </p>
  <div class="caught" role="group" aria-label="Names that {excluded} catches for {child.name}">
    <span class="muted">"Tick any that's fine for {child.name}:"</span>
    for name in @caught key name {
      is_markable = can_be_marked(name, excluded)
      <label>
        <input
          type="checkbox"
          aria-label="{name} is fine for {child.name}, under {excluded}"
          checked={child.is_marked(name, excluded)}
          disabled={not is_markable}
          on.change={set_mark(id, name, excluded, checked)}
        />
        <span>
          {name} if not is_markable { <span class="muted">" (is {excluded} itself)"</span> }
        </span>
      </label>
    }
  </div>
}

fn option_for(name: Str) -> Option { Option { value: name, label: name } }

fn rename(id: ChildId, typed: Str) {
  name = unicode.trim(typed)
  if not name.is_empty() {
    state.change(home => home.change_child(id, child => child.name = name))
  }
}

fn set_exclusions(id: ChildId, entries: [Text]) {
  excluded = exclusions_from(entries)
  state.change(home => home.change_child(id, child => child.set_excluded(excluded)))
}

fn set_mark(id: ChildId, name: Str, excluded: Str, is_fine: Bool) {
  state.change(home => home.change_child(id, child => {
    // Saved data may have a whole list as one exclusion, and a mark is for just one of its parts.
    child.set_excluded(exclusions_from(child.excluded))
    child.set_mark(name, excluded, is_fine)
  }))
}

action remove(id: ChildId, name: Text) {
  skip if running

  if await dialog.confirm(
    "Remove {name}?",
    detail: "All of their boxes will go too.",
    accept: "Remove",
    is_destructive: true,
  ) {
    state.change(home => home.remove_child(id))
  }
}
