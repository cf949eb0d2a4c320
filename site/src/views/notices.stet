// Warnings that stay until the parent deals with them.
import icons { Icon }
import ../dates { short_date }
import ../rules/lunchbox { Cell }
import ../state

pub view ExpiredNotice() {
  live expired = state.home.stock.filter(lot => state.home.is_expired(lot))
  live names = @expired.map(lot => "{lot.portions} × {state.home.dishes[lot.dish_id].name}")

  if not @expired.is_empty() {
    <div class="notice expired" role="status">
      <Icon name={icons.clock_alert}/>
      <p>"These won't keep for another box, so they count as waste: {@names.join(", ")}."</p>
      <button class="small" on.click={state.change(home => home.discard_expired())}>
        "Eaten or thrown out"
      </button>
    </div>
  }
}

// An exclusion or an ingredient can be added after the dish was typed.
pub view ExclusionNotice() {
  live conflicts = state.home.conflicts()

  if not @conflicts.is_empty() {
    <div class="notice serious" role="alert">
      <Icon name={icons.triangle_alert}/>
      <p>{@conflicts.map(describe_conflict).join(" ")}</p>
      <button
        class="small"
        on.click={state.change(home => for cell in home.conflicts() { home.clear(cell) })}
      >
        "Empty those cells"
      </button>
    </div>
  }
}

fn describe_conflict(cell: Cell) -> Text {
  child = state.home.children[cell.box.child]
  "{child.name} can't have the {state.home.dish_in(cell)?.name else ""} on {short_date(cell.box.day)}."
}

pub view UnreadableNotice() {
  if state.is_unreadable {
    <div class="notice serious" role="alert">
      <Icon name={icons.triangle_alert}/>
      <p>
        "What was saved in this browser can't be read, so this is the sample. If you have a copy, open it under Family."
      </p>
    </div>
  }
}
