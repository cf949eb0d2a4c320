// What to cook, freeze and thaw in each of the week's sessions.
import icons { Icon }
import ../dates { month_and_day, session_name }
import ../rules/agenda { Agenda }
import ../rules/calendar { Session, evening, morning }
import ../state
import ./card_ids { card_id }
import ./job_list { Jobs }
import ./job_menu { SizeDialog }
import ./session_minutes { MinutesButton, OwnMinutesNote }
import ./time_meter { TimeMeter }

pub view KitchenPlan() {
  <section class="kitchen" aria-label="In the kitchen">
    <h2>"In the kitchen"</h2>
    <SessionCard session={state.week.prep_session()} is_wide={true}/>
    if state.agendas.is_empty() {
      <p class="muted">"This week is over."</p>
    } else {
      <div class="sessions">
        for day in state.week.school_days() {
          <div class="day-sessions">
            for session in [morning(day), evening(day)] key session.is_evening {
              if session < state.home.now {
                <p class="gone">"{session_name(session)} has gone."</p>
              } else {
                <SessionCard session={session}/>
              }
            }
          </div>
        }
      </div>
    }
    <SizeDialog/>
  </section>
}

// On a narrow screen the cards are a long way down. A week that's over has none, so from there this
// goes back to the current one.
pub view NextSessionButton() {
  live session = max(state.home.now, max(state.week, state.home.now.week()).prep_session())

  fn go() {
    state.show_week(@session.week())
    Window.scroll_to(card_id(@session))
    Window.focus(card_id(@session))
  }

  <button class="next-session" on.click={go()}>
    <Icon name={icons.arrow_down}/>"Go to {session_name(@session)}"
  </button>
}

// Friday evening has no agenda, and nor does a session that's over.
view SessionCard(session: Session, is_wide: Bool = false) {
  agenda = state.agendas.get(session) else return

  <article
    id={card_id(session)}
    tabindex="-1"
    class="session"
    class.spread={is_wide}
    class.idle={agenda.is_idle()}
    class.over={agenda.overtime() > 0}
    aria-label={session_name(session)}
  >
    <header>
      <h3>
        <Icon
          name={
            if is_wide {
              icons.cooking_pot
            } else if session.is_evening {
              icons.moon
            } else {
              icons.sunrise
            }
          }
        />
        {session_name(session)}
        if is_wide { <small>{month_and_day(session.day)}</small> }
        if session == state.home.now { <span class="badge primary">"Now"</span> }
      </h3>
      <MinutesButton session={session} key={session.day}/>
    </header>
    <OwnMinutesNote session={session}/>
    if agenda.is_idle() {
      <p class="muted">"Nothing to do."</p>
    } else {
      <TimeMeter agenda={agenda}/>
      <Jobs agenda={agenda}/>
    }
    if agenda.overtime() > 0 { <p class="advice">{advice_for(agenda)}</p> }
  </article>
}

fn advice_for(agenda: Agenda) -> Text {
  excess = "{agenda.overtime().with_noun("minute", "minutes")} too many."
  if agenda.longest_job() is not some(job) or job.work is not :cook(_) { return excess }
  if job.batch.dish.keeping.keeps() {
    return "{excess} Try something quicker than {job.batch.dish.name}."
  }

  "{excess} Try swapping {job.batch.dish.name} for something that can be made ahead."
}
