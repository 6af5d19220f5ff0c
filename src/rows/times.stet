// The times that a volunteer can't make, as they're saved. All are on the lab's clock.
import time

// These go from 1 for Monday, as `Date.weekday` does.
pub type Weekday = Int where 1 <= it <= 7, "Choose a day of the week."

pub type ClockTime = time.TimeOfDay
  where it.second == 0 and it.ms == 0, "Enter a time in whole minutes, with no seconds."

// An `until` of 00:00 is the midnight that ends the day.
pub data Hours { weekday: Weekday, from: ClockTime, until: ClockTime }
  where from < until or until.ms_since_midnight() == 0

// Both days are included.
pub data DaysAway { first: time.Date, last: time.Date } where first <= last

pub type Busy = weekly(Hours) | away(DaysAway)
pub data BusyEntry { key id: Text, busy: Busy }

pub type Rest = Int where 0 <= it <= 240, "A rest lasts from 0 to 240 minutes."

pub data Times {
  entries: List<BusyEntry> = [],
  // The minutes that they need between two sessions.
  rest: Rest = 0,
}
