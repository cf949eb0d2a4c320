// What to cook, freeze and thaw in each of the week's sessions.
import icons { Icon }
import ../dates { month_and_day, session_name, short_date }
import ../rules/agenda { Agenda, Job }
import ../rules/batch { Batch }
import ../rules/calendar { Session, evening, morning }
import ../rules/made { Shares }
import ../state
import ./food { DishIcon }
import ./job_menu { JobMenu, SizeDialog }
import ./session_minutes { MinutesButton, OwnMinutesNote }
import ./time_meter { TimeMeter }

pub view KitchenPlan() {
  <section class="kitchen" aria-label="In the kitchen">
    <h2>"In the kitchen"</h2>
    <SessionCard session={state.week.prep_session()} is_wide={true}/>
    if state.agendas.is_empty() {
      <p class="muted">"This week is over."</p>
    } else {
      <div class="sessions">
        for day in state.week.school_days() {
          <div class="day-sessions">
            for session in [morning(day), evening(day)] key session.is_evening {
              if session < state.home.now {
                <p class="gone">"{session_name(session)} has gone."</p>
              } else {
                <SessionCard session={session}/>
              }
            }
          </div>
        }
      </div>
    }
    <SizeDialog/>
  </section>
}

pub fn card_id(session: Session) -> HtmlName { "session-{session.day}-{Int(session.is_evening)}" }

// Friday evening has no agenda, and nor does a session that's over.
view SessionCard(session: Session, is_wide: Bool = false) {
  agenda = state.agendas.get(session) else return

  <article
    id={card_id(session)}
    tabindex="-1"
    class="session"
    class.spread={is_wide}
    class.idle={agenda.is_idle()}
    class.over={agenda.overtime() > 0}
    aria-label={session_name(session)}
  >
    <header>
      <h3>
        <Icon
          name={
            if is_wide {
              icons.cooking_pot
            } else if session.is_evening {
              icons.moon
            } else {
              icons.sunrise
            }
          }
        />
        {session_name(session)}
        if is_wide { <small>{month_and_day(session.day)}</small> }
        if session == state.home.now { <span class="badge primary">"Now"</span> }
      </h3>
      <MinutesButton session={session} key={session.day}/>
    </header>
    <OwnMinutesNote session={session}/>
    if agenda.is_idle() {
      <p class="muted">"Nothing to do."</p>
    } else {
      <TimeMeter agenda={agenda}/>
      <Jobs agenda={agenda}/>
    }
    if agenda.overtime() > 0 { <p class="advice">{advice_for(agenda)}</p> }
  </article>
}

view Jobs(agenda: Agenda) {
  <ul>
    for i, job in agenda.jobs key i {
      <li class.thawing={job.work is not :cook(_)}>
        <DishIcon dish={job.batch.dish}/>
        <b>{title_of(job)}</b>
        <small>{detail_of(job)}</small>
        if job.minutes > 0 { <span class="minutes">"{job.minutes} min"</span> }
        if job.work is :cook(_) {
          <JobMenu batch={job.batch} name={name_of(agenda, i)} key={job.batch}/>
          <PinNote batch={job.batch}/>
        }
      </li>
    }
    if agenda.boxes > 0 {
      <li>
        <span class="tool"><Icon name={icons.package}/></span>
        <b>"Pack {agenda.boxes.with_noun("box", "boxes")}"</b>
        <span class="minutes">"{agenda.boxes * state.home.limits.packing} min"</span>
      </li>
    }
  </ul>
}

view PinNote(batch: Batch) {
  if batch.pin is none { return }

  <p class="card-note">
    <Icon name={icons.pin}/>
    if batch.servings.is_empty() { "Pinned. No box uses it." } else { "Pinned" }
  </p>
}

// Such as "Salad, Sunday prep". A second job for that dish is "Salad 2, Sunday prep".
fn name_of(agenda: Agenda, position: Int) -> Text {
  title = title_of(agenda.jobs[position])
  earlier = agenda.jobs[..position].count(job => title_of(job) == title)
  "{title}{if earlier > 0 { " {earlier + 1}" } else { "" }}, {session_name(agenda.session)}"
}

fn title_of(job: Job) -> Text {
  match job.work {
    :cook(_) => job.batch.dish.name
    :thaw(_) => "Thaw {job.batch.dish.name}"
    :defrost(_) => "Defrost {job.batch.dish.name}"
  }
}

fn detail_of(job: Job) -> Text {
  which = "made on {short_date(job.batch.cooked.day)}"
  match job.work {
    :cook(shares) => "Make {job.batch.size}: {describe(shares)}"
    :thaw(portions) => "Move {portions} to the fridge, {which}"
    :defrost(portions) => "Take {portions} from the freezer, {which}"
  }
}

fn describe(shares: Shares) -> Text {
  parts = [
    (shares.packed, "pack {shares.packed}"),
    (shares.chilled, "chill {shares.chilled}"),
    (shares.frozen, "freeze {shares.frozen}"),
    (shares.left_over, "{shares.left_over} left over"),
  ]
  parts.filter(part => part.0 > 0).map(part => part.1).join(", ")
}

fn advice_for(agenda: Agenda) -> Text {
  excess = "{agenda.overtime().with_noun("minute", "minutes")} too many."
  if agenda.longest_job() is not some(job) or job.work is not :cook(_) { return excess }
  if job.batch.dish.keeping.keeps() {
    return "{excess} Try something quicker than {job.batch.dish.name}."
  }

  "{excess} Try swapping {job.batch.dish.name} for something that can be made ahead."
}
