import icons { Icon }
import ../dates { week_name }
import ../state

pub view WeekPicker(children: view()) {
  live current = state.home.now.week()

  <div class="week-picker">
    <button
      class="ghost icon"
      aria-label="Previous week"
      on.click={state.show_week(state.week.plus(-1))}
    >
      <Icon name={icons.chevron_left}/>
    </button>
    <h2>{week_name(state.week)}</h2>
    <button
      class="ghost icon"
      aria-label="Next week"
      on.click={state.show_week(state.week.plus(1))}
    >
      <Icon name={icons.chevron_right}/>
    </button>
    children()
    if state.week != @current {
      <button class="ghost small" on.click={state.show_week(@current)}>"Back to now"</button>
    }
  </div>
}
