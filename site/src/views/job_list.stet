// The jobs on a session's card, and ticking them as made.
import icons { Icon }
import widgets/toasts
import ../dates { session_name, short_date }
import ../rules/agenda { Agenda, Job }
import ../rules/batch { Batch }
import ../rules/dish { Dish }
import ../rules/made { MadeJob, Shares }
import ../rules/ticking { can_tick, tick_job }
import ../state
import ./food { DishIcon }
import ./job_menu { JobMenu, report_change }

type Stage = to_thaw | to_cook(Batch) | made

data Row { dish: Dish, title: Text, detail: Text, minutes: Int, stage: Stage }

pub view Jobs(agenda: Agenda) {
  live rows = rows_of(agenda)

  <ul>
    for i, row in @rows key i {
      name = "{name_of(@rows, i)}, {session_name(agenda.session)}"
      <li class.thawing={row.stage is :to_thaw} class.made={row.stage is :made}>
        <DishIcon dish={row.dish}/>
        <b>{row.title}</b>
        <small>{row.detail}</small>
        if row.minutes > 0 { <span class="minutes">"{row.minutes} min"</span> }
        if row.stage is :to_cook(batch) {
          <JobMenu batch={batch} name={name} key={batch}/>
          <PinNote batch={batch}/>
        }
        // A ticked box isn't disabled, so that it keeps the focus, and can say why it stays ticked.
        if row.stage is not :to_thaw and can_tick(agenda.session, state.home.now) {
          <label class="tick">
            <input
              type="checkbox"
              aria-label="Made {name}"
              checked={row.stage is :made}
              on.change={press_tick(row.stage, i)}
            />
            "Made"
          </label>
        }
      </li>
    }
    if agenda.boxes > 0 {
      <li>
        <span class="tool"><Icon name={icons.package}/></span>
        <b>"Pack {agenda.boxes.with_noun("box", "boxes")}"</b>
        <span class="minutes">"{agenda.boxes * state.home.limits.packing} min"</span>
      </li>
    }
  </ul>
}

view PinNote(batch: Batch) {
  if not batch.is_pinned() { return }

  <p class="card-note">
    <Icon name={icons.pin}/>
    if batch.servings.is_empty() { "Pinned. No box uses it." } else { "Pinned" }
  </p>
}

fn press_tick(stage: Stage, row: Size) {
  :to_cook(batch) = stage else return toasts.show(
    "Only Undo takes a tick back. After that, correct the stock under Portions."
  )
  if not state.is_still_planned(batch) { return report_change() }
  state.change(home => tick_job(edit home, batch, row))
}

fn rows_of(agenda: Agenda) -> List<Row> {
  var rows = agenda.jobs.map(row_to_do)
  for job in agenda.made.sorted_by(it => it.row) {
    rows.insert(min(job.row, rows.size), made_row(job))
  }

  rows
}

fn row_to_do(job: Job) -> Row {
  dish = job.batch.dish
  which = "made on {short_date(job.batch.cooked.day)}"
  (title, detail): (Text, Text) = match job.work {
    :cook(shares) => (dish.name, describe(job.batch.size, shares))
    :thaw(portions) => ("Thaw {dish.name}", "Move {portions} to the fridge, {which}")
    :defrost(portions) => ("Defrost {dish.name}", "Take {portions} from the freezer, {which}")
  }

  stage: Stage = if job.work is :cook(_) { :to_cook(job.batch) } else { :to_thaw }
  Row { dish, title, detail, minutes: job.minutes, stage }
}

fn made_row(job: MadeJob) -> Row {
  detail = describe(job.portions, job.shares)
  Row { dish: job.dish, title: job.dish.name, detail, minutes: job.minutes(), stage: :made }
}

fn describe(portions: Int, shares: Shares) -> Text {
  parts = [
    (shares.packed, "pack {shares.packed}"),
    (shares.chilled, "chill {shares.chilled}"),
    (shares.frozen, "freeze {shares.frozen}"),
    (shares.left_over, "{shares.left_over} left over"),
  ]
  "Make {portions}: {parts.filter(part => part.0 > 0).map(part => part.1).join(", ")}"
}

// For a screen reader, a card's second job of Salad is "Salad 2".
fn name_of(rows: [Row], position: Int) -> Text {
  title = rows[position].title
  earlier = rows[..position].count(row => row.title == title)
  if earlier == 0 { title } else { "{title} {earlier + 1}" }
}
