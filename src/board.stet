// The studies, as volunteers browse them.
import server/backend { Now, User }
import ./account
import ./applications { OpenDate, OwnApplication, Terms }
import ./rows/study { Details, Study }
import ./state { State }

pub data Listing { key id: Text, details: Details, researcher: Text, is_shortlisted: Bool }
pub data Link { key id: Text, title: Text }

pub data StudyPage {
  listing: Listing,
  terms: Terms,
  is_open: Bool,
  // The open studies that this one spoils, and all those that spoil it.
  spoils: List<Link>,
  spoilers: List<Link>,
  dates: List<OpenDate>,
  application: OwnApplication?,
  is_mine: Bool,
  may_close: Bool,
}

// The open studies, newest first.
export query list(user: User, db: State) -> List<Listing> {
  open_studies(db).reversed().map(((id, study)) => listing(user, db, id, study))
}

fn open_studies(db: State) -> List<(Text, Study)> {
  db.studies.all().to_list().filter(((_, it)) => it.is_open)
}

fn listing(user: User, db: State, id: Str, study: Study) -> Listing {
  Listing {
    id,
    details: study.details,
    researcher: account.name_of(db, study.researcher_id),
    is_shortlisted: db.own_shortlist(user).has(id),
  }
}

pub fn link(db: State, id: Str) -> Link { Link { id, title: db.study(id).details.title } }

export query study(user: User, db: State, now: Now, id: Text) -> StudyPage {
  found = db.study(id)
  spoiled = open_studies(db).filter(((_, other)) => other.details.spoilers.has(id))
  StudyPage {
    listing: listing(user, db, id, found),
    terms: Terms(id, found.details),
    is_open: found.is_open,
    spoils: spoiled.map(((other_id, _)) => link(db, other_id)),
    spoilers: found.details.spoilers.map(other_id => link(db, other_id)),
    dates: applications.open_dates(user, db, now, id),
    application: db.own_application(user, id)
      .map(saved => applications.shown(user, db, now, id, saved)),
    is_mine: state.runs(user, found),
    may_close: found.is_open and state.may_close(user, found),
  }
}
