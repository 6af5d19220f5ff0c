// What a researcher does with their own studies.
import calls { Edit }
import server/backend { Now, Tx, User }
import ./account
import ./planning/clash { Visit }
import ./rows/study { Details, Study }
import ./state { State }

pub data OwnStudy {
  key id: Text,
  details: Details,
  is_open: Bool,
  waiting: Int,
  upcoming_dates: Int,
}

// A study that could be named as a spoiler.
pub data Choice { key id: Text, title: Text, researcher: Text }

// The newest comes first.
export query mine(user: User, db: State, now: Now) -> List<OwnStudy> {
  db.own_studies(user).map((id, study) => shown(user, db, now, id, study)).reversed()
}

export query one(user: User, db: State, now: Now, id: Text) -> OwnStudy {
  shown(user, db, now, id, db.own_study(user, id))
}

fn shown(user: User, db: State, now: Moment, id: Str, study: Study) -> OwnStudy {
  OwnStudy {
    id,
    details: study.details,
    is_open: study.is_open,
    waiting: db.count_waiting(user, id),
    upcoming_dates: db.upcoming_sessions(id, now).size,
  }
}

// Closed studies are here too, since people who did one still know its trick.
export query spoiler_choices(user: User, db: State) -> List<Choice> {
  state.check_researcher(user)
  db.studies.all().reversed().map(row => Choice {
    id: row.key(),
    title: row.value().details.title,
    researcher: account.name_of(db, row.value().researcher_id),
  })
}

// Returns the new study's id.
export mutation post(user: User, edit db: State, edit tx: Tx, details: Details) -> Text {
  state.check_researcher(user)
  id = tx.new_id()
  check_spoilers(db, id, details.spoilers)
  db.studies.insert(id, Study { researcher_id: user.id, details })
  id
}

export mutation revise(
  user: User,
  edit db: State,
  edit tx: Tx,
  id: Text,
  change: Edit<Details>,
) -> Details {
  var study = db.own_study(user, id)
  old_minutes = study.details.minutes
  study.details = change.over(study.details)
  check_spoilers(db, id, study.details.spoilers)
  if study.details.minutes > old_minutes { check_longer(user, db, tx.now, id, study) }
  db.studies.put(id, study)
  study.details
}

// Those who have applied agreed to the old length, and their other bookings were fitted around it.
fn check_longer(user: User, db: State, now: Moment, id: Str, longer: Study) {
  for (_, saved) in db.applicants(user, id) {
    if saved.status is :waiting {
      fail calls.invalid(
        "It can't be made longer while anyone is waiting for an answer, since they applied for the shorter time."
      )
    }

    if saved.status is :accepted | :attended
        and db.session_of(id, saved) is some(session)
        and now < Visit(id, longer, session).ends {
      fail calls.invalid(
        "It can't be made that long while anyone has a session that wouldn't have ended yet, since they applied for the shorter time."
      )
    }
  }
}

fn check_spoilers(db: State, id: Str, spoilers: [Text]) {
  if spoilers.has(id) { fail calls.invalid("A study can't spoil itself.") }
  if Set.of(spoilers).size < spoilers.size { fail calls.invalid("Name each study just once.") }
  if not spoilers.all(spoiler => db.studies.has(spoiler)) {
    fail calls.invalid("One of the studies that you named isn't on the board.")
  }
}

export mutation close(user: User, edit db: State, id: Text) {
  db.studies.put(id, Study { ..db.study_to_close(user, id), is_open: false })
}

export mutation reopen(user: User, edit db: State, id: Text) {
  db.studies.put(id, Study { ..db.own_study(user, id), is_open: true })
}
