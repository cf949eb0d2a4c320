// The end of a cell: where its portion comes from, a suggestion to take, or a warning.
import icons { Icon }
import ../dates { month_and_day, short_date, short_weekday, weekday_name }
import ../rules/calendar { Day }
import ../rules/child { Child }
import ../rules/journey { Journey, Route }
import ../rules/lunchbox { Cell }
import ../rules/suggestions { Suggestion }
import ../state

pub view CellNote(cell: Cell, child: Child) {
  if state.home.menu.get(cell) is some(dish_id) {
    journey = state.journeys.get(cell) else return
    if state.home.objection_to(dish_id, child) is some(excluded) {
      <span class="note excluded">"has {excluded}"</span>
    } else {
      <span class="note route-{journey.route.name}" data-tip={story_of(journey)}>
        <RouteIcon route={journey.route}/>
        <span class="sr-only">{story_of(journey)}</span>
        if journey.route is not :fresh {
          <span class="cooked" aria-hidden="true">
            {day_label(journey.cooked_on, cell.box.day)}
          </span>
        }
      </span>
    }
  } else if state.suggestion_for(cell) is some(suggestion) {
    dish = state.home.dishes.get(suggestion.dish_id) else return
    <button
      class="use"
      aria-label="Use spare {dish.name} for {child.name} on {weekday_name(cell.box.day)}"
      data-tip="This portion, from the {if suggestion.place is :freezer { "freezer" } else { "fridge" }}, would otherwise be wasted"
      on.click={state.take_suggestions([suggestion])}
    >
      "Use"
    </button>
  }
}

// A weekday's name is only clear for a few days back.
fn day_label(cooked_on: Day, packed_on: Day) -> Text {
  if packed_on - cooked_on < 7 { short_weekday(cooked_on) } else { month_and_day(cooked_on) }
}

fn story_of(journey: Journey) -> Text {
  match journey.route {
    :fresh => "Made that morning"
    :chilled => "Made on {short_date(journey.cooked_on)}, and kept in the fridge"
    :frozen => "Made on {short_date(journey.cooked_on)}, and frozen"
  }
}

view RouteIcon(route: Route) {
  match route {
    :fresh => <Icon name={icons.sunrise}/>
    :chilled => <Icon name={icons.refrigerator}/>
    :frozen => <Icon name={icons.snowflake}/>
  }
}

pub view Legend() {
  <p class="legend">
    <span class="note route-fresh"><RouteIcon route={:fresh}/>"Made that morning"</span>
    <span class="note route-chilled"><RouteIcon route={:chilled}/>"From the fridge"</span>
    <span class="note route-frozen"><RouteIcon route={:frozen}/>"From the freezer"</span>
    <span class="note">"The day beside each is when it's made."</span>
    <span class="note keys">
      "Type a few letters, then Enter. The arrows move, and Delete clears."
    </span>
  </p>
}
