// Giving one session minutes of its own, in place of Family's.
import icons { Icon }
import widgets/dialog
import ../dates { month_and_day, session_name }
import ../rules/calendar { Session }
import ../rules/dish { Minutes }
import ../rules/workload { minutes_available, usual_minutes }
import ../state
import ./text_selection { select_text }

fn set_minutes(session: Session, minutes: Minutes?) {
  state.change(home => home.set_minutes(session, minutes))
}

pub view MinutesButton(session: Session) {
  var is_open = false

  fn save(minutes: Minutes) { choose(minutes) }

  fn choose(minutes: Minutes?) {
    set_minutes(session, minutes)
    @is_open = false
  }

  title = "{session_name(session)}, {month_and_day(session.day)}"

  <button
    class="ghost icon small card-button"
    aria-label="Set the minutes for {session_name(session)}"
    data-tip="Set the minutes for this date"
    on.click={@is_open = true}
  >
    <Icon name={icons.timer}/>
  </button>
  if @is_open {
    <dialog.Dialog aria-label={title} on.close={@is_open = false}>
      <form on.submit={save(form)}>
        <h2>{title}</h2>
        <label>
          "Minutes for this date"
          <input
            name="minutes"
            aria-label="Minutes for this date"
            inputmode="numeric"
            autocomplete="off"
            value="{minutes_available(state.home, session)}"
            on.focus={select_text(event.handle)}
          />
          <small>"0 means no cooking."</small>
        </label>
        <footer>
          if state.home.own_minutes.has(session) {
            <button type="button" class="ghost" on.click={choose(none)}>
              "Back to Family's {usual_minutes(state.home, session)}"
            </button>
          }
          <button type="button" on.click={@is_open = false}>"Cancel"</button>
          <button class="primary">"Save"</button>
        </footer>
      </form>
    </dialog.Dialog>
  }
}

pub view OwnMinutesNote(session: Session) {
  minutes = state.home.own_minutes.get(session) else return

  <p class="card-note">
    <Icon name={icons.timer}/>
    if minutes == 0 { "No cooking on this date" } else { "{minutes} min on this date" }
  </p>
}
