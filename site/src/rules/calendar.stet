// Days, the two times of each day when a parent is in the kitchen, and school weeks.
import json { Json }
import time

// A count of days from January 1, 1970, which was a Thursday.
pub type Day = time.DayNumber

pub const school_days_per_week = 5

// Monday is 0 and Sunday is 6.
pub fn weekday(day: Day) -> Int { (day + 3).floor_mod(7) }

pub fn is_sunday(day: Day) -> Bool { weekday(day) == 6 }

pub fn is_school_day(day: Day) -> Bool { weekday(day) < school_days_per_week }

// A morning lasts until noon, and the boxes are packed at the end of its work. The rest of the day
// counts as its evening.
pub data Session { day: Day, is_evening: Bool }

pub Session is Ordered
pub Session is Json

pub fn morning(day: Day) -> Session { Session { day, is_evening: false } }

pub fn evening(day: Day) -> Session { Session { day, is_evening: true } }

pub fn Session.next(self) -> Session {
  claim result > self
  claim every other: Session { other <= self or other >= result }

  if @is_evening { morning(@day + 1) } else { evening(@day) }
}

// Whether it's one of a week's sessions, from Sunday prep to Friday's morning.
pub fn Session.is_for_school(self) -> Bool {
  if @is_evening { weekday(@day) is 0..=3 | 6 } else { is_school_day(@day) }
}

// The school week that this session works toward. From Friday's noon on, that's the next one.
pub fn Session.week(self) -> Week {
  spec friday = result.number * 7 + 1
  claim friday - 7 < @day < friday
    or (@day == friday and not @is_evening)
    or (@day == friday - 7 and @is_evening)

  next_packing = if @is_evening { @day + 1 } else { @day }
  if is_school_day(next_packing) { week_of(next_packing) } else { week_of(next_packing).plus(1) }
}

// The day of the next boxes that have yet to be packed.
pub fn Session.next_school_day(self) -> Day {
  claim is_school_day(result) and morning(result) >= self
  claim every day: Day {
    if is_school_day(day) and morning(day) >= self { result <= day }
  }

  max(if @is_evening { @day + 1 } else { @day }, @week().monday())
}

// A week from Monday to Sunday, counted from the one that January 1, 1970 was in.
pub data Week { number: Int }

pub Week is Ordered
pub Week is Json

pub fn week_of(day: Int) -> Week { Week { number: (day + 3).floor_div(7) } }

pub fn Week.plus(self, weeks: Int) -> Week { Week { number: @number + weeks } }

pub fn Week.monday(self) -> Day {
  claim weekday(result) == 0 and week_of(result) == self

  @number * 7 - 3
}

pub fn Week.school_days(self) -> List<Day> {
  List.filled_by(school_days_per_week, offset => @monday() + offset)
}

// The Sunday before the week, which is when its cooking starts.
pub fn Week.prep_session(self) -> Session { evening(@monday() - 1) }

// The session is the prep for that day's week, or a later one.
pub spec fn is_from_sunday_on(session: Session, day: Day) -> Bool {
  sunday = (day + 3).floor_div(7) * 7 - 4
  session.day > sunday or (session.day == sunday and session.is_evening)
}

// From the Sunday's prep to Friday's morning.
pub fn Week.sessions(self) -> List<Session> {
  claim every session: Session {
    result.has(session) == (evening(@monday() - 1) <= session <= morning(@monday() + 4))
  }

  @school_days().flat_map(day => [evening(day - 1), morning(day)])
}
