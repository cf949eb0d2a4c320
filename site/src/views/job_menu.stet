// Moving, sizing and unpinning a cooking job.
import icons { Icon }
import widgets/dialog
import widgets/floating { Placement }
import widgets/menus { Menu, MenuItem }
import widgets/toasts
import ../dates { session_name }
import ../rules/batch { Batch }
import ../rules/calendar { Session }
import ../rules/dish { BatchSize }
import ../rules/pinning { moves_for, pin_batch, unpin_batch }
import ../state
import ./card_ids { card_id, menu_id }
import ./text_selection { select_text }

var sizing: Batch? = none

// `name` tells the job from the others on the page.
pub view JobMenu(batch: Batch, name: Str) {
  <Menu
    id={if batch.source is :pin(position) { menu_id(position) } else { none }}
    class="ghost icon small card-button job-menu"
    aria-label="Move or size {name}"
    data-tip="Move or size this batch"
    placement={Placement { align: :end }}
  >
    view label() { <Icon name={icons.ellipsis}/> }
    <MenuItem on.click={@sizing = batch}>"Set the portions…"</MenuItem>
    if batch.is_pinned() { <MenuItem on.click={unpin(batch)}>"Unpin"</MenuItem> }
    <hr/>
    moves = moves_for(batch, state.home.now)
    for session in moves key session {
      <MenuItem on.click={pin(batch, session, batch.size)}>
        "Move to {session_name(session)}"
      </MenuItem>
    }
    if moves.is_empty() {
      <MenuItem disabled on.click={}>"Nowhere to move it to"</MenuItem>
    }
  </Menu>
}

pub view SizeDialog() {
  batch = @sizing else return
  title = "{batch.dish.name}, {session_name(batch.cooked)}"

  <dialog.Dialog aria-label={title} on.close={@sizing = none}>
    <form on.submit={save_size(form)}>
      <h2>{title}</h2>
      <label>
        "Portions to make"
        <input
          name="portions"
          aria-label="Portions to make"
          inputmode="numeric"
          autocomplete="off"
          value="{batch.size}"
          on.focus={select_text(event.handle)}
        />
        <small>
          "A usual batch is {batch.dish.batch_size}. Saving pins this one to its session."
        </small>
      </label>
      <footer>
        <button type="button" on.click={@sizing = none}>"Cancel"</button>
        <button class="primary">"Save"</button>
      </footer>
    </form>
  </dialog.Dialog>
}

fn save_size(portions: BatchSize) {
  batch = @sizing.take() else return
  pin(batch, batch.cooked, portions)
}

// The focus follows the job to its new place. A job that had no pin gets the last one.
fn pin(batch: Batch, session: Session, portions: BatchSize) {
  if not state.is_still_planned(batch) { return report_change() }
  position = if batch.source is :pin(kept) { kept } else { state.home.pins.size }
  state.change(home => pin_batch(edit home, batch, session, portions))
  Window.focus(menu_id(position))
}

fn unpin(batch: Batch) {
  if not state.is_still_planned(batch) { return report_change() }
  state.change(home => unpin_batch(edit home, batch))
  Window.focus(card_id(batch.cooked))
}

pub fn report_change() {
  toasts.show("That job has just changed, or its session has ended.", kind: :warning)
}
