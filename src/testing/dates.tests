// Days and times for tests. A scene starts on Monday 1 March 2027, just after 09:00.
import time
import server/scenarios { wait }

pub fn march(day: Int) -> time.Date { time.Date.of(2027, 3, day) else panic("there's no such day") }

pub fn clock(hour: Int, minute: Int = 0) -> time.TimeOfDay {
  time.TimeOfDay.of(hour, minute, 0) else panic("there's no such time")
}

pub fn wait_until(day: Int, hour: Int = 12) { wait(march(day).at(clock(hour)) - Clock.now()) }

pub const tuesday = 2
