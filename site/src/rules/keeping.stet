// How long a cooked portion lasts, by the times that the parent has entered.
import json { Json }
import ./calendar { Day }

pub type FridgeDays = Int where 0 <= it <= 365, "Enter a whole number of days, from 0 to 365."
pub type FreezerDays = Int where 1 <= it <= 365, "Enter a whole number of days, from 1 to 365."

// Both times count from the day of cooking, so 0 days in the fridge means "that morning only". A
// dish that's unsuitable for freezing has no `freezer_days`.
pub data Keeping { fridge_days: FridgeDays, freezer_days: FreezerDays? = none }

// A thawed portion has been moved from the freezer to the fridge, and is never frozen again.
pub type Place = fridge | freezer | thawed(on: Day)

pub Keeping is Json
pub Place is Json

pub fn Keeping.can_freeze(self) -> Bool { @freezer_days is not none }

// Whether it can be made before the morning that it's packed.
pub fn Keeping.keeps(self) -> Bool { @fridge_days > 0 or @can_freeze() }

// Whether a portion that's kept in that place is still good on that day. This is the rule that the
// claims go by, so it spells out the days, and shares nothing with `last_day`.
pub spec fn is_good_on(keeping: Keeping, cooked_on: Day, place: Place, day: Int) -> Bool {
  age = day - cooked_on
  is_within_freezer_time = keeping.freezer_days is some(days) and age <= days
  match place {
    :fridge => age <= keeping.fridge_days
    :freezer => is_within_freezer_time
    // It may wait one night in the fridge, but only if its dish keeps there at all.
    :thawed(on) =>
      is_within_freezer_time and (day <= on or (day == on + 1 and keeping.fridge_days > 0))
  }
}

// The last day on which a portion may be packed. One that was frozen has none if its dish is
// unsuitable for freezing.
pub fn Keeping.last_day(self, cooked_on: Day, place: Place) -> Int? {
  claim every day: Int {
    is_good_on(self, cooked_on, place, day) == (result is some(last) and day <= last)
  }

  match place {
    :fridge => cooked_on + @fridge_days
    :freezer => cooked_on + (try @freezer_days)
    :thawed(on) => min(cooked_on + (try @freezer_days), on + min(@fridge_days, 1))
  }
}

// Where a portion that has no box yet will last longest.
pub fn Keeping.best_place(self) -> Place {
  claim result is :fridge or (result is :freezer and @freezer_days is not none)
  claim every day: Int {
    if is_good_on(self, 0, :fridge, day) or is_good_on(self, 0, :freezer, day) {
      is_good_on(self, 0, result, day)
    }
  }

  if @freezer_days is some(days) and days > @fridge_days { :freezer } else { :fridge }
}

const stew = Keeping { fridge_days: 3, freezer_days: 14 }
const salad = Keeping { fridge_days: 2 }
const rice = Keeping { fridge_days: 0, freezer_days: 14 }

expect stew.last_day(100, :fridge) == 103 and stew.last_day(100, :freezer) == 114
expect stew.last_day(100, :thawed(105)) == 106 and stew.last_day(100, :thawed(114)) == 114
expect rice.last_day(100, :thawed(105)) == 105
expect salad.last_day(100, :freezer) is none and salad.last_day(100, :thawed(101)) is none
expect stew.best_place() == :freezer and salad.best_place() == :fridge
expect Keeping { fridge_days: 5, freezer_days: 2 }.best_place() == :fridge
