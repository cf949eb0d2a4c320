// Warnings that stay until the parent deals with them.
import icons { Icon }
import ../state

pub view ExpiredNotice() {
  live expired = state.home.stock.filter(lot => state.home.is_expired(lot))
  live names = @expired.map(lot => "{lot.portions} × {state.home.dishes[lot.dish_id].name}")

  if not @expired.is_empty() {
    <div class="notice expired" role="status">
      <Icon name={icons.clock_alert}/>
      <p>"These won't keep for another box, so they count as waste: {@names.join(", ")}."</p>
      <button class="small" on.click={state.change(home => home.discard_expired())}>
        "Eaten or thrown out"
      </button>
    </div>
  }
}
