// Slow and plain ways to tell whether a date clashes or suits, from the words of NOTES.md. They
// check planning/clash.stet and planning/diary.stet, so they mustn't ask those.
import server/backend { fake_user }
import ../planning/clash { Visit }
import ../planning/diary { Diary }
import ../state { State }
import ./boards { books, utc }
import ./dates { clock }

// A slow and plain way to tell, for a session that starts on the minute.
pub fn is_busy_in_some_minute(diary: Diary, visit: Visit) -> Bool {
  var at = visit.starts
  while at < visit.ends {
    wall = diary.lab_zone.to_local(at)
    is_in_an_entry = diary.times.entries.any(entry => match entry.busy {
      :away(days) => days.first <= wall.date and wall.date <= days.last
      :weekly(hours) => wall.date.weekday() == hours.weekday
        and hours.from <= wall.time
        and (wall.time < hours.until or hours.until == clock(0))
    })

    if is_in_an_entry { return true }
    at += 1m
  }

  false
}

pub fn is_busy(db: State, id: Str, session_id: Str) -> Bool {
  session = db.sessions.get((id, session_id)) else panic("there's no such session")
  is_busy_in_some_minute(db.own_diary(fake_user("vic"), utc()), db.new_visit(id, session))
}

pub fn suits(db: State, id: Str, session_id: Str) -> Bool {
  own = db.new_visit(id, db.sessions.get((id, session_id)) else panic("there's no such session"))
  rest = 1m * db.own_times(fake_user("vic")).rest
  is_too_close = db.own_visits(fake_user("vic")).any(other => {
    gap = max(own.starts, other.starts) - min(own.ends, other.ends)
    other.study_id != id and gap >= 0s and gap < rest
  })

  not is_busy(db, id, session_id) and not is_too_close
}

// Whether another of Vic's sessions spoils this one, is spoiled by it or overlaps it.
pub fn clashes(db: State, id: Str, session_id: Str) -> Bool {
  own = db.new_visit(id, db.sessions.get((id, session_id)) else panic("there's no such session"))
  db.own_visits(fake_user("vic")).filter(other => other.study_id != id).any(other => {
    (own.spoilers.has(other.study_id) and other.day <= own.day)
      or (other.spoilers.has(id) and own.day <= other.day)
      or max(own.starts, other.starts) < min(own.ends, other.ends)
  })
}

// Vic is booked for the date, unless that's refused or it doesn't suit them.
pub fn takes(edit db: State, id: Str, session_id: Str) -> Bool {
  suits(db, id, session_id) and books(edit db, "vic", id, session_id)
}
