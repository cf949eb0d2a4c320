import icons { Icon }
import ../rules/agenda { Agenda }

// How much of a session's time its jobs take.
pub view TimeMeter(agenda: Agenda, ...div) {
  live percent = min(agenda.minutes * 100 / max(agenda.limit, 1), 100)

  <div class="time-meter" class.over={agenda.overtime() > 0} ...>
    <span class="track"><span class="used" style.width="{@percent}%"></span></span>
    if agenda.overtime() > 0 { <Icon name={icons.triangle_alert}/> }
    <span class="reading">"{agenda.minutes} of {agenda.limit} min"</span>
  </div>
}
