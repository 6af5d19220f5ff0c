// Whether a session suits a volunteer's own times.
import zone
import ../rows/times { Busy, Times }
import ./clash { Visit }

// Someone's times, and the clock that they go by.
pub data Diary { times: Times, lab_zone: zone.Zone }

pub fn Diary.rest(self) -> Duration {
  // The code and the plan's claims both call this, so only this claim would notice a mistake in it.
  claim result.micros() == @times.rest * 60_000_000

  1m * @times.rest
}

// `arranged` has all that the volunteer is booked for or has done.
pub fn Diary.suits(self, visit: Visit, arranged: [Visit]) -> Bool {
  not @is_busy_for(visit) and not arranged.any(other => visit.is_too_close_to(other, @rest()))
}

// If the clocks change during the session, each stretch of it is read off the clock by itself.
pub fn Diary.is_busy_for(self, visit: Visit) -> Bool {
  claim result == any at: Moment { visit.starts <= at < visit.ends and @is_busy_at(at) }

  var from = visit.starts
  while from < visit.ends {
    invariant visit.starts <= from

    // They're free for all the stretches so far.
    invariant every at: Moment {
      if visit.starts <= at < from { not @is_busy_at(at) }
    }

    until = min(@lab_zone.next_change(from) else visit.ends, visit.ends)
    ahead = 1_000_000 * @lab_zone.offset_at(from).seconds
    if @times.entries.any(it => meets(it.busy, from.micros() + ahead, until.micros() + ahead)) {
      spec entry = @times.entries.first_where(
        it => meets(it.busy, from.micros() + ahead, until.micros() + ahead)
      ) else never
      prove any at: Moment {
        from <= at < until and has_reading(entry.busy, at.micros() + ahead)
      }

      return true
    }

    from = until
  }

  false
}

// A reading is what the lab's clock shows, in microseconds since it showed the start of 1970.
const day_length = 86_400_000_000
const week_length = 7 * day_length

// Whether the entry has any reading from `from` up to, but not including, `until`.
fn meets(busy: Busy, from: Int, until: Int) -> Bool {
  proved require from < until
  claim result == any reading in from..until { has_reading(busy, reading) }

  match busy {
    :away(days) => {
      (opens, closes) =
        (days.first.day_number() * day_length, (days.last.day_number() + 1) * day_length)
      prove if from < closes { has_reading(busy, max(from, opens)) }
      opens < until and from < closes
    }
    :weekly(hours) => {
      opens = 1000 * hours.from.ms_since_midnight()
      closes = if hours.from < hours.until {
        1000 * hours.until.ms_since_midnight()
      } else {
        day_length
      }

      // 1970 began on a Thursday.
      since_opening = (from - (hours.weekday - 4) * day_length - opens).floor_mod(week_length)
      prove has_reading(busy, from) == (since_opening < closes - opens)
      prove has_reading(busy, from + week_length - since_opening)
      since_opening < closes - opens or week_length - since_opening < until - from
    }
  }
}

// ## What the claims mean

pub spec fn Diary.is_busy_at(self, at: Moment) -> Bool {
  any entry in @times.entries {
    has_reading(entry.busy, at.micros() + 1_000_000 * @lab_zone.offset_at(at).seconds)
  }
}

spec fn has_reading(busy: Busy, reading: Int) -> Bool {
  (day, ms) = (reading.floor_div(86_400_000_000), reading.floor_mod(86_400_000_000) / 1000)
  match busy {
    :away(days) => days.first.day_number() <= day <= days.last.day_number()
    :weekly(hours) => (day + 3).floor_mod(7) + 1 == hours.weekday
      and hours.from.ms_since_midnight() <= ms
      and (ms < hours.until.ms_since_midnight() or hours.until.ms_since_midnight() == 0)
  }
}
