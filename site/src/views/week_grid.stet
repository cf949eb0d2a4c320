// The grid: a column for each school day, with a box in it for each child.
import ../dates { month_and_day, weekday_name }
import ../rules/calendar { Day, morning }
import ../rules/child { Child }
import ../rules/lunchbox { Lunchbox }
import ../state
import ./box_menu { BoxMenu }
import ./cell_field { CellField }
import ./food { Tray }
import ./time_meter { TimeMeter }

pub view WeekGrid() {
  <div class="days">
    for day in state.week.school_days() { <DayColumn day={day}/> }
  </div>
}

view DayColumn(day: Day) {
  <section class="day" class.past={state.home.is_past(day)} aria-label={weekday_name(day)}>
    <header>
      <h3>{weekday_name(day)} " " <small>{month_and_day(day)}</small></h3>
      if state.agendas.get(morning(day)) is some(agenda) {
        <TimeMeter agenda={agenda} data-tip="The morning's cooking and packing"/>
      } else {
        <p class="gone">"This morning has gone"</p>
      }
    </header>
    for id in state.home.children.keys() key id {
      child = state.home.children.get(id) else continue
      <BoxCard box={Lunchbox { day, child: id }} child={child}/>
    }
  </section>
}

view BoxCard(box: Lunchbox, child: Child) {
  live is_off = state.home.days_off.has(box)

  <div class="box lacquer-{state.lacquer_of(box.child)}" class.off={@is_off}>
    <header>
      <h4>{child.name}</h4>
      if @is_off { <small>"No box this day"</small> }
      if not state.home.is_past(box.day) { <BoxMenu box={box} child={child}/> }
    </header>
    <Tray box={box}/>
    for cell in box.cells() key cell.compartment {
      <CellField cell={cell} child={child}/>
    }
  </div>
}
