// Reading a household back, whether this build or an earlier one saved it.
import json
import time
import ./calendar { Day }
import ./household { Household }

// The plan goes by whole weeks, and looks ahead, so it can't start at either end of the calendar.
// These are its first Monday, in the year 0, and December 31, 2999.
const earliest_date: Day = -719_526
const latest_date: Day = 376_199

// Reads a copy, or what the browser has saved.
pub fn read_household(text: Str) -> Household? {
  claim if result is some(home) { earliest_date <= home.now.day <= latest_date }

  saved = try json.try_decode<Household>(text)
  if earliest_date <= saved.now.day <= latest_date { saved } else { none }
}

expect time.Date.parse("2999-12-31")?.day_number() == latest_date
