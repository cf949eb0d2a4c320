// The device's clock as a session, and days as people read them.
import locale
import time
import ./rules/calendar { Day, Session, Week, is_sunday }

pub fn current_session() -> Session {
  now = Clock.now()
  local = now + (locale.utc_offset(now) else 0s)
  Session { day: time.date(local).day_number(), is_evening: time.time_of_day(local).hour >= 12 }
}

pub fn date_of(day: Day) -> time.Date { time.Date.from_day_number(day) }

pub fn weekday_name(day: Day) -> Text { locale.date(date_of(day), :weekday) }

pub fn short_weekday(day: Day) -> Text { locale.date(date_of(day), :short_weekday) }

pub fn month_and_day(day: Day) -> Text { locale.date(date_of(day), :month_and_day) }

pub fn short_date(day: Day) -> Text { "{short_weekday(day)}, {month_and_day(day)}" }

pub fn week_name(week: Week) -> Text {
  "{month_and_day(week.monday())} – {month_and_day(week.monday() + 4)}"
}

pub fn session_name(session: Session) -> Text {
  if not session.is_evening { return "{weekday_name(session.day)} morning" }
  if is_sunday(session.day) { "Sunday prep" } else { "{weekday_name(session.day)} evening" }
}
