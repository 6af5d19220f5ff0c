// One of a study's dates, as it's saved.
import time

pub type Places = Int where 1 <= it <= 100, "Enter from 1 to 100 places."

// `day` and `time` are what the lab's calendar and clock show, and `starts` is that instant. Which
// study came first goes by `day`, and whether a session has begun goes by `starts`.
pub data Session {
  day: time.Date,
  time: time.TimeOfDay,
  starts: Moment,
  places: Places,
  is_canceled: Bool = false,
}

pub fn Session.has_begun(self, now: Moment) -> Bool { now >= @starts }
