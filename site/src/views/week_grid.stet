// The grid: a column for each school day, with a box in it for each child.
import ../dates { month_and_day, weekday_name }
import ../rules/calendar { Day, morning }
import ../rules/child { Child }
import ../rules/lunchbox { Lunchbox }
import ../state
import ./cell_field { CellField }
import ./food { Tray }
import ./time_meter { TimeMeter }

pub view WeekGrid() {
  <div class="days">
    for day in state.week.school_days() { <DayColumn day={day}/> }
  </div>
}

view DayColumn(day: Day) {
  <section class="day" class.past={state.home.is_past(day)} aria-label={weekday_name(day)}>
    <header>
      <h3>{weekday_name(day)} " " <small>{month_and_day(day)}</small></h3>
      if state.agendas.get(morning(day)) is some(agenda) {
        <TimeMeter agenda={agenda} data-tip="The morning's cooking and packing"/>
      } else {
        <p class="gone">"This morning has gone"</p>
      }
    </header>
    for id in state.home.children.keys() key id {
      child = state.home.children.get(id) else continue
      <BoxCard box={Lunchbox { day, child: id }} child={child}/>
    }
  </section>
}

view BoxCard(box: Lunchbox, child: Child) {
  <div class="box lacquer-{state.lacquer_of(box.child)}">
    <h4>{child.name}</h4>
    <Tray box={box}/>
    for cell in box.cells() key cell.compartment {
      <CellField cell={cell} child={child}/>
    }
  </div>
}
