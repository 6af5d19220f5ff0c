// The dates that a researcher offers for a study.
import calls { Edit, Seen }
import time
import zone
import server/backend { Now, ServerZone, Tx, User }
import ./answer_mail
import ./rows/session { Places, Session }
import ./state { State }

pub type Weeks = Int where 1 <= it <= 12, "Repeat it for 1 to 12 weeks."

// A session, and its repeats at the same time on the following weeks.
pub data Series { day: time.Date, time: time.TimeOfDay, places: Places, weeks: Weeks = 1 }

pub data OwnSession {
  key id: Text,
  day: time.Date,
  time: time.TimeOfDay,
  places: Places,
  taken: Int,
}

// A later date is surely a slip of the finger.
const max_days_ahead = 730

// The sessions that are still to come, soonest first.
export query upcoming(user: User, db: State, now: Now, study_id: Text) -> List<OwnSession> {
  _ = db.own_study(user, study_id)
  db.upcoming_sessions(study_id, now).map(((id, session)) => shown(db, study_id, id, session))
}

fn shown(db: State, study_id: Str, id: Str, session: Session) -> OwnSession {
  taken = db.places_taken(study_id, id)
  OwnSession { id, day: session.day, time: session.time, places: session.places, taken }
}

export mutation add(
  user: User,
  edit db: State,
  edit tx: Tx,
  lab_zone: ServerZone,
  study_id: Text,
  series: Series,
) {
  // A new session starts when the lab's clock shows its day and time.
  claim every key: (Text, Text) {
    is_old_or_on_the_clock((old db).sessions.row(key), db.sessions.row(key), lab_zone)
  }

  _ = db.own_study(user, study_id)
  if time.days_between(time.date(tx.now), series.day) > max_days_ahead {
    fail calls.invalid("Choose a date within the next two years.", field: "day")
  }

  for week in 0..series.weeks {
    day = series.day.plus_days(7 * week) else panic("that's within a few years")
    starts = moment_of(lab_zone, zone.LocalTime { date: day, time: series.time })
    session = Session { day, time: series.time, starts, places: series.places }
    if session.has_begun(tx.now) { fail calls.invalid("That time has passed.", field: "day") }
    if db.upcoming_sessions(study_id, tx.now).any(((_, other)) => other.starts == starts) {
      fail calls.invalid("There's already a session at that time on {day}.", field: "day")
    }

    db.sessions.insert((study_id, tx.new_id()), session)
  }
}

// The library promises nothing about the calendar's first and last years.
spec fn is_old_or_on_the_clock(before: Session?, after: Session?, lab_zone: zone.Zone) -> Bool {
  if after == before { return true }
  added = after else return false
  if 0 < added.day.year < 9999 {
    lab_zone.shows(added.starts, zone.LocalTime { date: added.day, time: added.time })
  } else {
    true
  }
}

fn moment_of(lab_zone: zone.Zone, wall: zone.LocalTime) -> Moment {
  match lab_zone.to_moment(wall) {
    :unique(moment) | :ambiguous(moment, _) => moment
    :skipped(_, _) => fail calls.invalid("The clocks skip that time on {wall.date}.", field: "time")
  }
}

export mutation set_places(
  user: User,
  edit db: State,
  edit tx: Tx,
  study_id: Text,
  id: Text,
  places: Edit<Places>,
) -> Places {
  var session = session_to_change(user, db, tx.now, study_id, id)
  session.places = places.over(session.places)
  taken = db.places_taken(study_id, id)
  if session.places < taken {
    fail calls.invalid("{taken} people are already booked for it.")
  }

  db.sessions.put((study_id, id), session)
  session.places
}

// `seen` has the number of bookings, so one that the researcher hasn't seen stops this.
export mutation cancel(
  user: User,
  edit db: State,
  edit tx: Tx,
  study_id: Text,
  seen: Seen<OwnSession>,
) {
  id = seen.value.id
  session = session_to_change(user, db, tx.now, study_id, id)
  seen.check_unchanged(shown(db, study_id, id, session))
  booked = db.applicants(user, study_id)
    .filter(((_, it)) => it.status is :accepted and it.session_id == id)
  db.cancel_session(tx, study_id, id)
  for (volunteer_id, _) in booked { answer_mail.add(user, db, edit tx, study_id, volunteer_id) }
}

fn session_to_change(user: User, db: State, now: Moment, study_id: Str, id: Str) -> Session {
  _ = db.own_study(user, study_id)
  db.upcoming_session(study_id, id, now)
}
