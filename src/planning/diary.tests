import random
import time
import ../rows/times { BusyEntry, DaysAway, Hours }
import ../testing/dates { clock, march }
import ../testing/model { is_busy_in_some_minute }

fn diary_of(all: [Busy], rule: Str = "UTC0") -> Diary {
  lab_zone = zone.parse_posix(rule) else panic("there's no such zone")
  Diary { times: Times { entries: all.map(busy => BusyEntry { id: "", busy }) }, lab_zone }
}

fn lasting(starts: Moment, minutes: Int) -> Visit {
  Visit { study_id: "", spoilers: [], day: time.date(starts), starts, ends: starts + 1m * minutes }
}

// In Berlin they go from 02:00 to 03:00 on Sunday 28 March, and from 03:00 back to 02:00 on Sunday
// 31 October. Both are at 01:00 UTC.
const berlin = "CET-1CEST,M3.5.0,M10.5.0/3"

fn on_sundays(from: time.TimeOfDay, until: time.TimeOfDay) -> Diary {
  diary_of([:weekly(Hours { weekday: 7, from, until })], berlin)
}

test "a session that runs while the clocks change is busy for just the times that they show" {
  // This is from 01:30 until 03:30.
  spring = lasting(march(28).at(clock(0, 30)), 60)
  expect on_sundays(clock(3, 29), clock(4)).is_busy_for(spring)
  expect not on_sundays(clock(3, 30), clock(4)).is_busy_for(spring)
  expect not on_sundays(clock(2), clock(3)).is_busy_for(spring)

  // This is from 02:45 until 02:15.
  autumn = lasting((time.Date.of(2027, 10, 31) else never).at(clock(0, 45)), 30)
  expect on_sundays(clock(2), clock(2, 1)).is_busy_for(autumn)
  expect not on_sundays(clock(2, 15), clock(2, 45)).is_busy_for(autumn)
  expect not on_sundays(clock(3), clock(4)).is_busy_for(autumn)
}

test "days away may run from the calendar's first day to its last" {
  always = DaysAway {
    first: time.Date.of(0, 1, 1) else never,
    last: time.Date.of(9999, 12, 31) else never,
  }

  expect diary_of([:away(always)], berlin).is_busy_for(lasting(march(2).at(clock(10)), 5))
}

// Times are on or next to the hour, so that entries and sessions often touch.
fn drawn_entry(edit rng: random.Rng, around: time.Date) -> Busy {
  day = around.plus_days(rng.below(4) - 2) else never
  if rng.below(4) == 0 {
    return :away(DaysAway { first: day, last: day.plus_days(rng.below(2)) else never })
  }

  from = rng.below(24)
  until = from + 1 + rng.below(4)
  :weekly(Hours {
    weekday: day.weekday(),
    from: clock(from, rng.below(2)),
    until: if until < 24 { clock(until, rng.below(2)) } else { clock(0) },
  })
}

test "I'm busy for a session just if the lab's clock is in an entry for one of its minutes" (
  seed: u64,
) {
  var rng = random.new(seed), answers = Set<Bool>()

  // Santiago's clocks change at midnight, on 4 April and 5 September.
  santiago = "<-04>4<-03>,M9.1.6/24,M4.1.6/24"
  for (rule, month, day) in [
    ("JST-9", 3, 1),
    (berlin, 3, 28),
    (berlin, 10, 31),
    (santiago, 4, 4),
    (santiago, 9, 5),
  ] {
    around = time.Date.of(2027, month, day) else never
    for _ in 0..50 {
      diary = diary_of([drawn_entry(edit rng, around), drawn_entry(edit rng, around)], rule)
      starts = around.start_of_day() + 1h * (rng.below(18) - 12) + 1m * rng.below(2)
      visit = lasting(starts, 60 * (1 + rng.below(8)) - rng.below(2))
      expect diary.is_busy_for(visit) == is_busy_in_some_minute(diary, visit)
      answers.add(diary.is_busy_for(visit))
    }
  }

  expect answers.size == 2
}
