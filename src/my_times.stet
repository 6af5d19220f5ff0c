// The times that a volunteer can't make. Nothing that anyone else is sent depends on them.
import calls { Edit }
import time
import server/backend { Tx, User }
import ./rows/times { Busy, BusyEntry, ClockTime, DaysAway, Hours, Rest, Weekday }
import ./state { State }

const max_entries = 50

// The entries are in the order that they were added.
pub data OwnTimes { entries: List<BusyEntry>, rest: Rest }

export query mine(user: User, db: State) -> OwnTimes {
  saved = db.own_times(user)
  OwnTimes { entries: saved.entries, rest: saved.rest }
}

export mutation add_hours(
  user: User,
  edit db: State,
  edit tx: Tx,
  weekday: Weekday,
  from: ClockTime,
  until: ClockTime,
) {
  if until <= from and until.ms_since_midnight() > 0 {
    fail calls.invalid("It has to end later than it starts, or at midnight.", field: "until")
  }

  add(user, edit db, tx.new_id(), :weekly(Hours { weekday, from, until }))
}

export mutation add_days_away(
  user: User,
  edit db: State,
  edit tx: Tx,
  first: time.Date,
  last: time.Date,
) {
  if last < first {
    fail calls.invalid("The last day can't be before the first.", field: "last")
  }

  add(user, edit db, tx.new_id(), :away(DaysAway { first, last }))
}

fn add(user: User, edit db: State, id: Text, busy: Busy) {
  var saved = db.own_times(user)
  if saved.entries.size >= max_entries {
    fail calls.invalid("You can have {max_entries} entries in all. Remove one first.")
  }

  saved.entries.push(BusyEntry { id, busy })
  db.set_times(user.id, saved)
}

// An entry never changes, so its id says all that was seen of it.
export mutation remove(user: User, edit db: State, id: Text) {
  var saved = db.own_times(user)
  at = saved.entries.find_where(entry => entry.id == id)
    else fail calls.not_found("That entry has already been removed.")
  _ = saved.entries.remove(at)
  db.set_times(user.id, saved)
}

export mutation set_rest(user: User, edit db: State, minutes: Edit<Rest>) -> Rest {
  var saved = db.own_times(user)
  saved.rest = minutes.over(saved.rest)
  db.set_times(user.id, saved)
  saved.rest
}
