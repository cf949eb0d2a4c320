// The week's shopping, by aisle, with ticks that are kept in this browser.
import icons { Icon }
import widgets/toasts
import ../rules/dish { Aisle, Quantity }
import ../rules/shopping { Line, Tick, amount_text, amount_used, as_text, shopping_list }
import ../state
import ./week_picker { WeekPicker }

live lines = shopping_list(state.batches, state.week)

live still_needed = @lines
  .map(line => Line { ..line, amount: line.amount - amount_ticked(line) })
  .filter(line => line.amount > 0)

// What's left of the amount that was ticked. More than that may have been cooked since.
fn amount_ticked(line: Line) -> Quantity {
  tick = state.ticks.first_where(it => it.week == state.week and it.item == line.item) else return 0
  max(tick.amount - amount_used(state.home, state.week, line.item), 0)
}

fn set_ticked(line: Line, is_ticked: Bool) {
  (week, current_week) = (copy state.week, state.home.now.week())
  amount = line.amount + amount_used(state.home, week, line.item)
  state.change_ticks(saved => {
    saved.retain(it => it.week >= current_week and (it.week != week or it.item != line.item))
    if is_ticked { saved.push(Tick { week, item: line.item, amount }) }
  })
}

action copy_list() {
  skip if running

  if await Clipboard.write(as_text(@still_needed)) {
    toasts.show("Copied what's left to buy.", kind: :success)
  } else {
    toasts.show("This browser wouldn't copy the list.", kind: :error)
  }
}

pub view ShoppingScreen() {
  <div class="screen-bar">
    <WeekPicker/>
    if not @lines.is_empty() {
      <div class="row">
        <span class="muted" role="status">"{@still_needed.size} of {@lines.size} left to buy"</span>
        <button disabled={@still_needed.is_empty()} on.click={copy_list()}>
          <Icon name={icons.clipboard_list}/>"Copy list"
        </button>
      </div>
    }
  </div>
  if @lines.is_empty() {
    <p class="empty">
      "There's nothing to buy. The list has the ingredients of every batch that's still to be cooked this week."
    </p>
  }
  <div class="aisles">
    for aisle in Aisle.all {
      found = @lines.filter(line => line.aisle == aisle)
      if found.is_empty() { continue }
      <section class="sheet" aria-label={aisle.label}>
        <h3>{aisle.label}</h3>
        for line in found key line.item { <ShoppingLine line={line}/> }
      </section>
    }
  </div>
}

view ShoppingLine(line: Line) {
  live ticked = amount_ticked(line)

  <label class="line">
    <input
      type="checkbox"
      aria-label="{line.name}, {amount_text(line.amount, line.item.unit)}"
      checked={@ticked >= line.amount}
      on.change={set_ticked(line, checked)}
    />
    <span class="name">{line.name}</span>
    <b>{amount_text(line.amount, line.item.unit)}</b>
    <small>{line.dishes.join(", ")}</small>
    if 0 < @ticked < line.amount {
      <small class="warning">
        "Up by {amount_text(line.amount - @ticked, line.item.unit)} since you ticked it"
      </small>
    }
  </label>
}
