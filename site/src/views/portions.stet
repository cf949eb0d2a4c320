// Each batch of the week, and what becomes of its portions.
import fields
import icons { Icon }
import time
import extra/data_table { actions_column, column }
import widgets/toasts
import ../dates { date_of, session_name, short_date }
import ../rules/batch { Batch }
import ../rules/calendar { Day }
import ../rules/dish { DishId }
import ../rules/freezing { can_freeze_spare, freeze_spare }
import ../rules/keeping { Place }
import ../rules/tally { first_week, tally_of }
import ../state
import ./dish_list { DishButton }
import ./notices { ExpiredNotice }
import ./stock_form { StockForm }
import ./week_picker { WeekPicker }
import ./week_summary { WeekSummary }

// `position` is the batch's place in `state.batches`.
data BatchRow {
  position: Size,
  dish_id: Int,
  name: Text,
  made_on: time.Date,
  made: Text,
  portions: Int,
  packed: Int,
  stored: Int,
  wasted: Int,
  spare: Text,
}

BatchRow is fields.Fields

fn rows_for_week() -> List<BatchRow> {
  var rows = List<BatchRow>()
  for position, batch in state.batches {
    tally = tally_of(batch, state.home.now, state.week)
    if tally.total() == 0 { continue }
    rows.push(BatchRow {
      position,
      dish_id: Int(batch.dish_id),
      name: batch.dish.name,
      made_on: date_of(batch.cooked.day),
      made: origin_of(batch),
      portions: tally.total(),
      packed: tally.packed,
      stored: tally.stored,
      wasted: tally.wasted,
      spare: if tally.stored + tally.wasted > 0 { fate_of_spare(batch) } else { "" },
    })
  }

  // As a second sort of the table's, this would put a number in two of its headings.
  rows.sorted_by(row => row.made_on)
}

fn origin_of(batch: Batch) -> Text {
  if batch.stocked_in is some(place) {
    return "{short_date(batch.cooked.day)}, {whereabouts(place)}"
  }

  if first_week(batch, state.home.now) == state.week {
    session_name(batch.cooked)
  } else {
    short_date(batch.cooked.day)
  }
}

table whereabouts(place: Place) -> Str {
  :fridge    => "in the fridge"
  :freezer   => "in the freezer"
  :thawed(_) => "thawed"
}

fn fate_of_spare(batch: Batch) -> Text {
  if batch.spare() == 0 { return "For a later week's boxes" }
  if batch.use_by() < batch.cooked.day { return "Frozen, but unsuitable for freezing" }
  use_by = Day.of(batch.use_by()) else return "{batch.spare()} spare"
  "{batch.spare()} spare, {whereabouts(batch.spare_place())}, use by {short_date(use_by)}"
}

pub view PortionsScreen() {
  live columns = [
    column("name", "Dish", cell_class: "wrap"),
    column("made_on", "Made", cell_class: "wrap"),
    column("portions", "Portions"),
    column("packed", "To pack"),
    column("stored", "Stored"),
    column("wasted", "Wasted"),
    column("spare", "What's left", sortable: false, cell_class: "wrap"),
    actions_column("Correct the stock", width: 128),
  ]

  // The keys change when a lot goes, or the next one would inherit its buttons, and a second press.
  live table = data_table.table(
    rows_for_week(),
    row => "{row.position} of {state.home.stock.size}",
    @columns,
    default_sort: "-wasted",
    is_paged: false,
  )

  <div class="screen-bar"><WeekPicker/><WeekSummary/></div>
  <ExpiredNotice/>
  <div class="sheet">
    <data_table.Table
      table={@table}
      class="in-pane"
      label="Batches"
      empty="No portions are made or stored in this week."
    >
      view cell(row, field) {
        match field {
          "name" => <DishButton dish_id={DishId(row.dish_id)}/>
          "made_on" => "{row.made}"
          "packed" => <b class="packed" class.zero={row.packed == 0}>"{row.packed}"</b>
          "stored" => <b class="stored" class.zero={row.stored == 0}>"{row.stored}"</b>
          "wasted" => <b class="wasted" class.zero={row.wasted == 0}>"{row.wasted}"</b>
          "spare" => <span class="left">{row.spare}</span>
          "actions" => <StockButtons row={row}/>
          else => "{@table.cell_text(row, field)}"
        }
      }
    </data_table.Table>
  </div>
  <StockForm/>
}

view StockButtons(row: BatchRow) {
  batch = state.batches.get(row.position) else return
  :lot(position) = batch.source else return
  lot = state.home.stock[position]

  if can_freeze_spare(batch, state.home.now.day) {
    <button
      class="small"
      aria-label="Freeze the spare {row.name}"
      data-tip="Move those with no box to the freezer"
      on.click={freeze(batch)}
    >
      "Freeze"
    </button>
  }
  <button
    class="ghost icon small"
    aria-label="Take one {row.name} out of stock"
    data-tip="One has been eaten"
    on.click={state.take_from_stock(lot, 1)}
  >
    <Icon name={icons.minus}/>
  </button>
  <button
    class="ghost icon small"
    aria-label="Take all the {row.name} out of stock"
    data-tip="It's all gone, or was never made"
    on.click={state.take_from_stock(lot, lot.portions)}
  >
    <Icon name={icons.trash}/>
  </button>
}

fn freeze(batch: Batch) {
  if not state.change(home => freeze_spare(edit home, batch)) {
    return toasts.show(
      "Nothing was frozen. Those portions have just changed, or passed their time.",
      kind: :warning,
    )
  }

  use_by = batch.dish.keeping.last_day(batch.cooked.day, :freezer)
    else panic("an unsuitable dish was frozen")
  toasts.show(
    "Froze {batch.spare()} {batch.dish.name}. Use by {short_date(use_by)}.",
    kind: :success,
  )
}
