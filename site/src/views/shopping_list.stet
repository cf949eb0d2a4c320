// The week's shopping, by aisle, with a box to tick as each line is bought.
import icons { Icon }
import widgets/toasts
import ../rules/dish { Aisle }
import ../rules/shopping {
  Line, amount_in_hand, amount_text, as_text, left_to_buy, purchase_of, set_bought, shopping_list,
}
import ../state
import ./week_picker { WeekPicker }

live lines = shopping_list(state.batches, state.week)
live still_needed = left_to_buy(state.home, state.purchases, state.week, @lines)

fn mark_line(line: Line, is_bought: Bool) {
  purchase = purchase_of(state.home, state.week, line)
  current_week = state.home.now.week()
  state.change_purchases(purchases => set_bought(edit purchases, purchase, is_bought, current_week))
}

action copy_list() {
  skip if running

  if await Clipboard.write(as_text(@still_needed)) {
    toasts.show("Copied what's left to buy.", kind: :success)
  } else {
    toasts.show("This browser wouldn't copy the list.", kind: :error)
  }
}

pub view ShoppingScreen() {
  <div class="screen-bar">
    <WeekPicker/>
    if not @lines.is_empty() {
      <div class="row">
        <span class="muted" role="status">"{@still_needed.size} of {@lines.size} left to buy"</span>
        <button disabled={@still_needed.is_empty()} on.click={copy_list()}>
          <Icon name={icons.clipboard_list}/>"Copy list"
        </button>
      </div>
    }
  </div>
  if @lines.is_empty() {
    <p class="empty">
      "There's nothing to buy. The list has the ingredients of every batch that's still to be cooked this week."
    </p>
  }
  <div class="aisles">
    for aisle in Aisle.all {
      found = @lines.filter(line => line.aisle == aisle)
      if found.is_empty() { continue }
      <section class="sheet" aria-label={aisle.label}>
        <h3>{aisle.label}</h3>
        for line in found key line.item { <ShoppingLine line={line}/> }
      </section>
    }
  </div>
}

view ShoppingLine(line: Line) {
  live in_hand = amount_in_hand(state.home, state.purchases, state.week, line.item)

  <label class="line">
    <input
      type="checkbox"
      aria-label="{line.name}, {amount_text(line.amount, line.item.unit)}"
      checked={@in_hand >= line.amount}
      on.change={mark_line(line, checked)}
    />
    <span class="name">{line.name}</span>
    <b>{amount_text(line.amount, line.item.unit)}</b>
    <small>{line.dishes.join(", ")}</small>
    if 0 < @in_hand < line.amount {
      <small class="warning">
        "Up by {amount_text(line.amount - @in_hand, line.item.unit)} since you ticked it"
      </small>
    }
  </label>
}
