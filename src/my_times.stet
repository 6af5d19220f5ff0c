// The times that a volunteer can't make. Nothing that anyone else is sent depends on them.
import calls { Edit }
import time
import server/backend { Tx, User }
import ./rows/times { Busy, BusyEntry, ClockTime, DaysAway, Hours, Rest, Times, Weekday }
import ./state { State }

const max_entries = 50

// The entries are in the order that they were added.
pub data OwnTimes { entries: List<BusyEntry>, rest: Rest }

export query mine(user: User, db: State) -> OwnTimes {
  saved = db.own_times(user)
  OwnTimes { entries: saved.entries, rest: saved.rest }
}

export mutation add_hours(
  user: User,
  edit db: State,
  edit tx: Tx,
  weekday: Weekday,
  from: ClockTime,
  until: ClockTime,
) {
  claim db.only_changes_times(old db)

  if until <= from and until.ms_since_midnight() > 0 {
    fail calls.invalid("It has to end later than it starts, or at midnight.", field: "until")
  }

  add(user, edit db, tx.new_id(), :weekly(Hours { weekday, from, until }))
}

export mutation add_days_away(
  user: User,
  edit db: State,
  edit tx: Tx,
  first: time.Date,
  last: time.Date,
) {
  claim db.only_changes_times(old db)

  if last < first {
    fail calls.invalid("The last day can't be before the first.", field: "last")
  }

  add(user, edit db, tx.new_id(), :away(DaysAway { first, last }))
}

fn add(user: User, edit db: State, id: Text, busy: Busy) {
  // The claims on a plan go by `own_times`, so this says that it gives back what was saved.
  spec before = (old db).own_times(user)
  claim succeeds == (before.entries.size < 50)
  claim if succeeds {
    db.own_times(user).entries == before.entries + [BusyEntry { id, busy }]
      and db.own_times(user).rest == before.rest
  }

  var saved = db.own_times(user)
  if saved.entries.size >= max_entries {
    fail calls.invalid("You can have {max_entries} entries in all. Remove one first.")
  }

  saved.entries.push(BusyEntry { id, busy })
  db.set_times(user.id, saved)
}

// An entry never changes, so its id says all that was seen of it.
export mutation remove(user: User, edit db: State, id: Text) {
  claim db.only_changes_times(old db)

  var saved = db.own_times(user)
  at = saved.entries.find_where(entry => entry.id == id)
    else fail calls.not_found("That entry has already been removed.")
  _ = saved.entries.remove(at)
  db.set_times(user.id, saved)
}

export mutation set_rest(user: User, edit db: State, minutes: Edit<Rest>) -> Rest {
  claim db.only_changes_times(old db)
  claim if succeeds {
    db.own_times(user) == Times { ..(old db).own_times(user), rest: result }
  }

  var saved = db.own_times(user)
  saved.rest = minutes.over(saved.rest)
  db.set_times(user.id, saved)
  saved.rest
}
