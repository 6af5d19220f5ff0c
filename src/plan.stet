// A volunteer's plan: which study to do first, on which day, and what stands in the way.
import time
import server/backend { Now, User }
import ./applications { OwnApplication, Slot, Terms }
import ./board { Link, link }
import ./outlook { Outlook }
import ./planning/clash { Visit, fits }
import ./planning/order { Candidate }
import ./planning/schedule { Schedule }
import ./rows/study { Details }
import ./state { State }
import ./warnings { Forecast, Loss }

// `application` is one that's waiting or booked, which keeps the study in the plan by itself.
pub data Entry {
  key id: Text,
  details: Details,
  terms: Terms,
  application: OwnApplication?,
  was_declined: Bool,
}

pub type Timing =
  | booked(Slot)
  | offered(Slot)        // It's one of the dates that they've applied for.
  | suggested(Slot)      // It isn't.
  | blocked(List<Link>)  // It has dates, but these studies are in the way of them all.
  | no_dates

pub data Step {
  entry: Entry,
  timing: Timing,
  // The days that it could be done on, given what's booked.
  open_days: List<time.Date>,
  // The studies in the plan that this one would spoil, and so has to follow.
  follows: List<Link>,
  // The studies that the suggested date, or any that was offered, would cost.
  puts_at_risk: List<Risk>,
}

// `is_from_offer` is false if only a suggested date that hasn't been offered would cause the loss.
pub data Risk { key id: Text, title: Text, loss: Loss, is_from_offer: Bool }

pub data OutOfReach { entry: Entry, reason: Text }

// Each study in a loop has to come before the next, and the last before the first.
pub data Plan { steps: List<Step>, loops: List<List<Entry>>, out_of_reach: List<OutOfReach> }

export query mine(user: User, db: State, now: Now) -> Plan {
  outlook = Outlook(user, db, now)
  schedule = outlook.schedule()
  forecast = Forecast(outlook, schedule)

  // A study can be on many loops, so each entry is only worked out once.
  entries = Map.of(outlook.studies, study => (study.id, entry(user, db, now, study.id)))
  Plan {
    steps: schedule.order.map(
      study => step(db, now, outlook, schedule, forecast, entries[study.id])
    ),
    loops: schedule.loops.map(members => members.map(study => without_dates(entries[study.id]))),
    out_of_reach: outlook.out_of_reach.map((id, reason) => OutOfReach {
      entry: entry(user, db, now, id),
      reason,
    }),
  }
}

fn entry(user: User, db: State, now: Moment, id: Str) -> Entry {
  details = db.study(id).details
  application =
    db.own_application(user, id).map(saved => applications.shown(user, db, now, id, saved))
  is_live = application is some(sent)
    and sent.standing.status is :waiting | :accepted
    and not sent.has_begun
  Entry {
    id,
    details,
    terms: Terms(id, details),
    was_declined: application?.standing.status == :declined,
    application: if is_live { application } else { none },
  }
}

// A loop shows no dates, and repeating them for each of hundreds would make the page slow.
fn without_dates(of: Entry) -> Entry {
  Entry { ..of, application: of.application.map(sent => OwnApplication { ..sent, offered: [] }) }
}

fn step(
  db: State,
  now: Moment,
  outlook: Outlook,
  schedule: Schedule,
  forecast: Forecast,
  entry: Entry,
) -> Step {
  study =
    outlook.studies.first_where(it => it.id == entry.id) else panic("the schedule came from these")
  suggested = schedule.suggested.filter(visit => visit.study_id == study.id)
  offered = study.offered_dates()
  at_risk = forecast.warnings(offered + suggested)
  Step {
    entry,
    timing: timing(db, now, outlook, schedule, study),
    open_days: study.dates.map(visit => visit.day),
    follows: outlook.studies.filter(other => study.spoils(other)).map(other => link(db, other.id)),
    puts_at_risk: at_risk.map(it => Risk {
      id: it.study_id,
      title: db.title(it.study_id),
      loss: it.loss,
      is_from_offer: it.cause < offered.size,
    }),
  }
}

fn timing(
  db: State,
  now: Moment,
  outlook: Outlook,
  schedule: Schedule,
  study: Candidate,
) -> Timing {
  if study.booked is some(visit) { return :booked(slot(db, now, visit)) }
  if schedule.suggested.first_where(it => it.study_id == study.id) is some(visit) {
    return if study.offered.has(visit.starts) {
      :offered(slot(db, now, visit))
    } else {
      :suggested(slot(db, now, visit))
    }
  }

  dates = db.open_visits(study.id, now).values()
  in_the_way = (outlook.arranged + schedule.suggested).filter(other => not fits(other, dates))
  if in_the_way.is_empty() {
    :no_dates
  } else {
    :blocked(in_the_way.map(it => link(db, it.study_id)))
  }
}

// No two of a study's sessions start at the same time.
fn slot(db: State, now: Moment, visit: Visit) -> Slot {
  (id, session) = db.upcoming_sessions(visit.study_id, now)
      .first_where(((_, it)) => it.starts == visit.starts)
    else panic("a plan only has sessions that are still to come")
  Slot(id, session)
}
