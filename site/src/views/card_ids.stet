// The ids by which the focus is sent to a session's card, or to a pinned job's menu.
import ../rules/calendar { Session }

pub fn card_id(session: Session) -> HtmlName { "session-{session.day}-{Int(session.is_evening)}" }

pub fn menu_id(position: Size) -> HtmlName { "pin-{position}" }
