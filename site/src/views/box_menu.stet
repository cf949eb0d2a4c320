// Changes to a whole box, and to a whole week.
import icons { Icon }
import widgets/floating { Placement }
import widgets/menus { Menu, MenuItem }
import ../dates { weekday_name }
import ../rules/calendar { weekday }
import ../rules/child { Child }
import ../rules/lunchbox { Lunchbox }
import ../state

pub view BoxMenu(box: Lunchbox, child: Child) {
  <Menu
    class="ghost icon small box-menu"
    aria-label="{child.name}'s box on {weekday_name(box.day)}"
    placement={Placement { align: :end }}
  >
    view label() { <Icon name={icons.ellipsis}/> }
    if state.home.days_off.has(box) {
      <MenuItem on.click={set_day_off(box, false)}>"Pack a box after all"</MenuItem>
    } else {
      for id in state.home.children.keys() key id {
        sibling = state.home.children.get(id) else continue
        if id != box.child {
          <FillItem
            box={box}
            source={Lunchbox { ..box, child: id }}
            label="Fill from {sibling.name}'s box"
          />
        }
      }
      if weekday(box.day) > 0 {
        <FillItem
          box={box}
          source={Lunchbox { ..box, day: box.day - 1 }}
          label="Fill from {weekday_name(box.day - 1)}'s box"
        />
      }
      <MenuItem disabled={not state.home.has_food(box)} on.click={empty([box])}>
        "Empty this box"
      </MenuItem>
      <MenuItem on.click={set_day_off(box, true)}>"No box this day"</MenuItem>
    }
  </Menu>
}

view FillItem(box: Lunchbox, source: Lunchbox, label: Str) {
  <MenuItem disabled={not state.home.has_food(source)} on.click={fill(box, source)}>
    {label}
  </MenuItem>
}

pub view WeekMenu() {
  live open_boxes = state.home.boxes(state.week).filter(box => state.home.is_open(box))

  <Menu class="ghost icon" aria-label="This week's actions">
    view label() { <Icon name={icons.ellipsis}/> }
    <MenuItem
      disabled={not @open_boxes.any(box => state.home.has_food(week_before(box)))}
      on.click={repeat_last_week(@open_boxes)}
    >
      "Fill from the week before"
    </MenuItem>
    <MenuItem
      disabled={not @open_boxes.any(box => state.home.has_food(box))}
      on.click={empty(@open_boxes)}
    >
      "Empty this week"
    </MenuItem>
    <MenuItem on.click={Window.print()}>"Print"</MenuItem>
  </Menu>
}

fn week_before(box: Lunchbox) -> Lunchbox { Lunchbox { ..box, day: box.day - 7 } }

fn fill(box: Lunchbox, source: Lunchbox) { state.change(home => home.fill_from(box, source)) }

fn repeat_last_week(boxes: [Lunchbox]) {
  state.change(home => for box in boxes { home.fill_from(box, week_before(box)) })
}

fn empty(boxes: [Lunchbox]) {
  state.change(home => for box in boxes { home.empty_box(box) })
}

fn set_day_off(box: Lunchbox, is_off: Bool) { state.change(home => home.set_day_off(box, is_off)) }
