// The studies as a volunteer browses them, with warnings of what each would cost them.
import time
import server/backend { Now, ServerZone, User }
import ./account
import ./applications { OpenDate, OwnApplication, Terms }
import ./outlook { Outlook, spoiled_by, find_visit }
import ./rows/application { Status }
import ./rows/study { Details, Study }
import ./state { State }
import ./warnings { Forecast, Loss, Warning }

pub data Listing {
  key id: Text,
  details: Details,
  researcher: Text,
  // The first day that has a place.
  next_day: time.Date?,
  is_mine: Bool,
  is_shortlisted: Bool,
  status: Status?,
  advice: Advice,
}

// How a study bears on those in the user's plan. Each is given by its title.
pub data Advice {
  // A study that they've done, and that has spoiled this one.
  spoiled_by: Text? = none,
  do_first: List<Text> = [],
  do_later: List<Text> = [],
  // These spoil this study and are spoiled by it.
  either_or: List<Text> = [],
}

pub data Link { key id: Text, title: Text }

pub data StudyDate {
  date: OpenDate,
  // The studies in the user's plan that it would leave without a date.
  rules_out: List<Link> = [],
  // The others where it would rule out every date that the user has offered.
  rules_out_offers: List<Link> = [],
  is_suggested: Bool = false,
}

pub data StudyPage {
  listing: Listing,
  terms: Terms,
  is_open: Bool,
  // The studies that this one spoils, if they're open or the user can still go to them, and all
  // those that spoil it.
  spoils: List<Link>,
  spoilers: List<Link>,
  dates: List<StudyDate>,
  application: OwnApplication?,
  may_manage: Bool,
  may_close: Bool,
}

// The open studies, newest first.
export query list(user: User, db: State, now: Now, lab_zone: ServerZone) -> List<Listing> {
  listings(user, db, now, Outlook(user, db, now, lab_zone))
}

fn listings(user: User, db: State, now: Moment, outlook: Outlook) -> List<Listing> {
  open_studies(db).reversed().map(((id, study)) => listing(user, db, now, outlook, id, study))
}

export query study(user: User, db: State, now: Now, lab_zone: ServerZone, id: Text) -> StudyPage {
  study_page(user, db, now, Outlook(user, db, now, lab_zone), id)
}

fn study_page(user: User, db: State, now: Moment, outlook: Outlook, id: Str) -> StudyPage {
  found = db.study(id)
  spoiled = db.studies.all().to_list().filter(((other_id, other)) => {
    other.details.spoilers.has(id)
      and (other.is_open or outlook.studies.any(it => it.id == other_id))
  })

  StudyPage {
    listing: listing(user, db, now, outlook, id, found),
    terms: Terms(id, found.details),
    is_open: found.is_open,
    spoils: spoiled.map(((other_id, _)) => link(db, other_id)),
    spoilers: found.details.spoilers.map(other_id => link(db, other_id)),
    dates: study_dates(user, db, now, outlook, id),
    application: db.own_application(user, id)
      .map(saved => applications.shown(user, db, now, outlook.diary, id, saved)),
    may_manage: state.runs(user, found),
    may_close: found.is_open and state.may_close(user, found),
  }
}

fn open_studies(db: State) -> List<(Text, Study)> {
  db.studies.all().to_list().filter(((_, it)) => it.is_open)
}

fn listing(user: User, db: State, now: Moment, outlook: Outlook, id: Str, study: Study) -> Listing {
  Listing {
    id,
    details: study.details,
    researcher: account.name_of(db, study.researcher_id),
    next_day: db.open_visits(id, now).values().first()?.day,
    is_mine: state.has_posted(user, study),
    is_shortlisted: outlook.shortlist.has(id),
    status: db.own_application(user, id)?.status,
    advice: if state.has_posted(user, study) {
      Advice {}
    } else {
      advice(db, now, outlook, id, study.details.spoilers)
    },
  }
}

fn advice(db: State, now: Moment, outlook: Outlook, id: Str, spoilers: [Text]) -> Advice {
  if find_visit(outlook.arranged, id) is some(visit) and visit.starts <= now { return Advice {} }
  if spoiled_by(outlook.arranged, spoilers, now) is some(spoiler_id) {
    return Advice { spoiled_by: db.title(spoiler_id) }
  }

  var found = Advice {}
  for other in outlook.studies {
    match (other.spoilers.has(id), spoilers.has(other.id)) {
      (true, true) => found.either_or.push(db.title(other.id))
      (true, false) => found.do_first.push(db.title(other.id))
      (false, true) => found.do_later.push(db.title(other.id))
      (false, false) => {}
    }
  }

  found
}

fn study_dates(user: User, db: State, now: Moment, outlook: Outlook, id: Str) -> List<StudyDate> {
  (visits, schedule) = (db.open_visits(id, now), outlook.schedule())
  forecast = Forecast(outlook.once_applied_to(user, db, now, id), schedule)
  applications.open_dates(user, db, now, outlook.diary, id).map(date => {
    visit = visits.get(date.slot.id) else return StudyDate { date }
    found = forecast.warnings([visit])
    StudyDate {
      date,
      rules_out: at_risk(db, found, :every_date),
      rules_out_offers: at_risk(db, found, :offered_dates),
      is_suggested: schedule.suggested.has(visit),
    }
  })
}

fn at_risk(db: State, found: [Warning], loss: Loss) -> List<Link> {
  found.filter(it => it.loss == loss).map(it => link(db, it.study_id))
}

pub fn link(db: State, id: Str) -> Link { Link { id, title: db.title(id) } }
