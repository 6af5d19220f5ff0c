// What a researcher does with their own studies, and how an admin closes and reopens them.
import calls { Edit }
import server/backend { Now, Staff, Tx, User }
import ./account
import ./planning/clash { Visit }
import ./rows/study { Details, Study, Topic }
import ./state { State }

pub data OwnStudy {
  key id: Text,
  details: Details,
  is_open: Bool,
  is_closed_by_admin: Bool,
  waiting: Int,
  upcoming_dates: Int,
}

// A study that could be named as a spoiler.
pub data SpoilerChoice { key id: Text, title: Text, researcher: Text }

// The newest comes first.
export query mine(user: User, db: State, now: Now) -> List<OwnStudy> {
  db.own_studies(user).map((id, study) => shown(user, db, now, id, study)).reversed()
}

export query one(user: User, db: State, now: Now, id: Text) -> OwnStudy {
  shown(user, db, now, id, db.own_study(user, id))
}

fn shown(user: User, db: State, now: Moment, id: Str, study: Study) -> OwnStudy {
  OwnStudy {
    id,
    details: study.details,
    is_open: study.is_open,
    is_closed_by_admin: study.is_closed_by_admin,
    waiting: db.count_waiting(user, id),
    upcoming_dates: db.upcoming_sessions(id, now).size,
  }
}

// Closed studies are here too, since people who did one still know its trick.
export query spoiler_choices(user: User, db: State) -> List<SpoilerChoice> {
  state.check_researcher(user)
  db.studies.all().reversed().map(row => SpoilerChoice {
    id: row.key(),
    title: row.value().details.title,
    researcher: account.name_of(db, row.value().researcher_id),
  })
}

// Returns the new study's id.
export mutation post(user: User, edit db: State, edit tx: Tx, details: Details) -> Text {
  state.check_researcher(user)
  id = tx.new_id()
  check_spoilers(db, id, details.spoilers)
  db.studies.insert(id, Study { researcher_id: user.id, details })
  id
}

export mutation revise(
  user: User,
  edit db: State,
  edit tx: Tx,
  id: Text,
  change: Edit<Details>,
) -> Details {
  var study = db.own_study(user, id)
  old_minutes = study.details.minutes
  study.details = change.over(study.details)
  check_spoilers(db, id, study.details.spoilers)
  if study.details.minutes > old_minutes { check_longer(user, db, tx.now, id, study) }
  db.studies.put(id, study)
  study.details
}

// Those who have applied agreed to the old length, and their other bookings were fitted around it.
// A missed session counts too, since it can be corrected to "came".
fn check_longer(user: User, db: State, now: Moment, id: Str, longer: Study) {
  for (_, saved) in db.applicants(user, id) + db.ended_applicants(user, id) {
    if saved.status is :waiting {
      fail calls.invalid(
        "It can't be made longer while anyone is waiting for an answer, since they applied for the shorter time."
      )
    }

    if saved.status is :accepted | :attended | :missed
        and db.session_of(id, saved) is some(session)
        and now < Visit(id, longer, session).ends {
      fail calls.invalid(
        "It can't be made that long while anyone has a session that wouldn't have ended yet, since they applied for the shorter time."
      )
    }
  }
}

fn check_spoilers(db: State, id: Str, spoilers: [Text]) {
  if spoilers.has(id) { fail calls.invalid("A study can't spoil itself.") }
  if Set.of(spoilers).size < spoilers.size { fail calls.invalid("Name each study just once.") }
  if not spoilers.all(spoiler => db.studies.has(spoiler)) {
    fail calls.invalid("One of the studies that you named isn't on the board.")
  }
}

// ## Closing and reopening

export mutation close(user: User, edit db: State, id: Text) {
  study = db.study_to_close(user, id)
  if state.has_posted(user, study) {
    db.studies.put(id, Study { ..study, is_open: false })
  } else {
    db.studies.put(id, study.closed_by_admin())
  }
}

// For a researcher who has been disabled or made a volunteer.
pub fn close_all_of(edit db: State, researcher_id: Str) {
  for id in db.studies.all().keys() {
    invariant every other: Text {
      db.studies.row(other) == (old db).studies.row(other)
        or db.studies.row(other) == (old db).studies.row(other)?.closed_by_admin()
    }

    study = db.studies.get(id) else panic("it has just been listed")
    if study.researcher_id == researcher_id and study.is_open {
      db.studies.put(id, study.closed_by_admin())
    }
  }
}

export mutation reopen(user: User, edit db: State, edit tx: Tx, id: Text) {
  study = db.study_to_reopen(user, id)
  if study.is_closed_by_admin and not state.is_enabled_researcher(tx, study.researcher_id) {
    fail calls.invalid(
      "It can't be reopened until its researcher is an enabled researcher or admin again, since nobody could answer its applicants."
    )
  }

  db.studies.put(id, Study { ..study, is_open: true, is_closed_by_admin: false })
}

pub data ClosedStudy { key id: Text, title: Text, topic: Topic, researcher: Text }

// The newest comes first.
export query closed_by_admins(_: Staff, db: State) -> List<ClosedStudy> {
  db.studies.all()
    .reversed()
    .to_list()
    .filter(((_, it)) => it.is_closed_by_admin)
    .map(((id, study)) => ClosedStudy {
      id,
      title: study.details.title,
      topic: study.details.topic,
      researcher: account.name_of(db, study.researcher_id),
    })
}
