// What becomes of the week's portions, and the quickest way to waste fewer.
import icons { Icon }
import ../state

pub view WeekSummary() {
  live tally = state.tally
  live count = state.suggestions.size

  if @tally.total() > 0 {
    <div class="summary">
      <div class="tally">
        <p>
          <b>{@tally.total().with_noun("portion", "portions")}</b>
          <span class="packed">"{@tally.packed} to pack"</span>
          <span class="stored">"{@tally.stored} stored"</span>
          <span class="wasted">"{@tally.wasted} wasted"</span>
        </p>
        <div class="bar" aria-hidden="true">
          <span class="packed" style.flex-grow={@tally.packed}></span>
          <span class="stored" style.flex-grow={@tally.stored}></span>
          <span class="wasted" style.flex-grow={@tally.wasted}></span>
        </div>
      </div>
      if @count > 0 {
        <button class="primary" on.click={state.take_suggestions(state.suggestions)}>
          <Icon name={icons.sparkles}/>"Use {@count.with_noun("spare portion", "spare portions")}"
        </button>
      }
    </div>
  }
}
