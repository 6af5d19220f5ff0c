// A volunteer's plan: which study to do first, on which day, and what stands in the way.
part plan_claims
part plan_proofs

import time
import server/backend { Now, ServerZone, User }
import ./applications { OwnApplication, Slot, Terms }
import ./board { Link, link }
import ./outlook { Outlook, acceptable_dates, offered_sessions }
import ./planning/clash { Visit, fits }
import ./planning/diary { Diary }
import ./planning/order { Candidate, next_in_loop }
import ./planning/schedule { Schedule }
import ./rows/study { Details }
import ./state { Standing, State }
import ./warnings { Forecast, Loss }

// `application` is one that's waiting or booked, which keeps the study in the plan by itself.
pub data Entry {
  key id: Text,
  details: Details,
  terms: Terms,
  application: OwnApplication?,
  // This is there even if their application has ended.
  standing: Standing?,
}

pub type Timing =
  | booked(Slot)
  | offered(Slot)        // It's one of the dates that they've applied for.
  | suggested(Slot)      // It isn't.
  | blocked(List<Link>)  // It has dates, but these studies are in the way of them all.
  | busy                 // They're busy for all of its dates.
  | no_dates

pub data Step {
  entry: Entry,
  timing: Timing,
  // The days that it could be done on, given what's booked and what suits them.
  open_days: List<time.Date>,
  // The studies in the plan that this one would spoil, and so has to follow.
  follows: List<Link>,
  // The studies that the suggested date, or any that was offered, would cost.
  puts_at_risk: List<Risk>,
}

// `is_from_offer` is false if only a suggested date that hasn't been offered would cause the loss.
pub data Risk { key id: Text, title: Text, loss: Loss, is_from_offer: Bool }

pub data OutOfReach { entry: Entry, reason: Text }

// Each study in a loop has to come before the next, and the last before the first.
// `on_loops` has each of those studies once, along with its offered dates.
pub data Plan {
  steps: List<Step>,
  loops: List<List<Entry>>,
  on_loops: List<Entry>,
  out_of_reach: List<OutOfReach>,
}

export query mine(user: User, db: State, now: Now, lab_zone: ServerZone) -> Plan {
  claim if succeeds {
    are_true_steps(result.steps, db, user.id, db.own_diary(user, lab_zone), now)
  }

  claim if succeeds {
    every members in result.loops { is_real_loop(members, db) }
  }

  // It has just the studies that they hope to do, and only gives one up for a reason.
  claim if succeeds {
    every id: Text {
      result.keeps_open(id)
          == (db.is_hoped_for(user, id, now) and not db.is_out_of_reach(user.id, id, now))
        and result.gives_up(id)
          == (db.is_hoped_for(user, id, now) and db.is_out_of_reach(user.id, id, now))
    }
  }

  plan_for(user, db, now, Outlook(user, db, now, lab_zone))
}

fn plan_for(user: User, db: State, now: Moment, outlook: Outlook) -> Plan {
  proved require outlook.is_true_of(db, user.id, now)
  claim if succeeds {
    are_true_steps(result.steps, db, user.id, outlook.diary, now)
  }

  claim if succeeds {
    every members in result.loops { is_real_loop(members, db) }
  }

  claim if succeeds {
    every id: Text {
      result.keeps_open(id) == outlook.studies.any(it => it.id == id)
    }
  }

  claim if succeeds {
    every id: Text { result.gives_up(id) == outlook.out_of_reach.has(id) }
  }

  schedule = outlook.schedule()
  forecast = Forecast(outlook, schedule)

  entries = entries_by_id(user, db, now, outlook.diary, outlook.studies)
  steps = schedule.order.map(
    study => step(user, db, now, outlook, schedule, forecast, study, entries[study.id])
  )
  prove are_from(steps, schedule, db, user.id, now)
  proof steps_are_true(steps, outlook, schedule, db, user.id, now)
  Plan {
    steps,
    loops: schedule.loops.map(members => members.map(study => without_dates(entries[study.id]))),
    on_loops: entries.values().filter(it => not steps.any(step => step.entry.id == it.id)),
    out_of_reach: given_up(user, db, now, outlook.diary, outlook.out_of_reach),
  }
}

// A study can be on many loops, so each entry is only worked out once.
fn entries_by_id(
  user: User,
  db: State,
  now: Moment,
  diary: Diary,
  studies: [Candidate],
) -> Map<Text, Entry> {
  claim if succeeds {
    every id, it in result { it.id == id }
  }

  var found = Map<Text, Entry>()
  for study in studies { found[study.id] = entry(user, db, now, diary, study.id) }
  found
}

fn given_up(
  user: User,
  db: State,
  now: Moment,
  diary: Diary,
  reasons: Map<Text, Text>,
) -> List<OutOfReach> {
  claim if succeeds {
    every id: Text { result.any(it => it.entry.id == id) == reasons.has(id) }
  }

  var found = List<OutOfReach>()
  for id, reason in reasons {
    invariant every other: Text {
      found.any(it => it.entry.id == other) == (reasons.has(other) and not _rest.has(other))
    }

    found.push(OutOfReach { entry: entry(user, db, now, diary, id), reason })
  }

  found
}

fn entry(user: User, db: State, now: Moment, diary: Diary, id: Str) -> Entry {
  claim if succeeds { result.id == id }

  details = db.study(id).details
  application =
    db.own_application(user, id).map(saved => applications.shown(user, db, now, diary, id, saved))
  is_live = application is some(sent)
    and sent.standing.status is :waiting | :accepted
    and not sent.has_begun
  Entry {
    id,
    details,
    terms: Terms(id, details),
    standing: application?.standing,
    application: if is_live { application } else { none },
  }
}

// A loop shows no dates, and repeating them for each of hundreds would make the page slow.
fn without_dates(of: Entry) -> Entry {
  Entry { ..of, application: of.application.map(sent => OwnApplication { ..sent, offered: [] }) }
}

fn step(
  user: User,
  db: State,
  now: Moment,
  outlook: Outlook,
  schedule: Schedule,
  forecast: Forecast,
  study: Candidate,
  entry: Entry,
) -> Step {
  claim if succeeds {
    result.entry.id == entry.id and result.timing.is_from(schedule, study, db, user.id, now)
  }

  suggested = schedule.suggested.filter(visit => visit.study_id == study.id)
  offered = study.offered_dates()
  at_risk = forecast.warnings(offered + suggested)
  Step {
    entry,
    timing: timing(user, db, now, outlook, schedule, study),
    open_days: study.dates.map(visit => visit.day),
    follows: outlook.studies.filter(other => study.spoils(other)).map(other => link(db, other.id)),
    puts_at_risk: at_risk.map(it => Risk {
      id: it.study_id,
      title: db.title(it.study_id),
      loss: it.loss,
      is_from_offer: it.cause < offered.size,
    }),
  }
}

fn timing(
  user: User,
  db: State,
  now: Moment,
  outlook: Outlook,
  schedule: Schedule,
  study: Candidate,
) -> Timing {
  claim if succeeds { result.is_from(schedule, study, db, user.id, now) }

  if study.booked is not none { return :booked(own_slot(user, db, study.id)) }
  if schedule.suggested.first_where(it => it.study_id == study.id) is some(visit) {
    slot = open_slot(db, now, visit)
    return if study.offered.has(visit.starts) { :offered(slot) } else { :suggested(slot) }
  }

  why_undated(user, db, now, outlook, schedule.suggested, study.id)
}

fn why_undated(
  user: User,
  db: State,
  now: Moment,
  outlook: Outlook,
  suggested: [Visit],
  study_id: Str,
) -> Timing {
  dates = acceptable_dates(user, db, now, study_id)
  if dates.is_empty() { return :no_dates }

  // If they could make some of its dates, the rest of the plan is in the way of those.
  not_busy = dates.values().filter(date => not outlook.diary.is_busy_for(date))
  if not not_busy.is_empty() {
    return :blocked(in_the_way(db, not_busy, outlook.arranged + suggested, outlook.diary.rest()))
  }

  // An offered date that clashes with a booking only ever shows that, whatever their times are.
  offered = offered_sessions(user, db, study_id)
  if dates.all((id, date) => offered.has(id) and not fits(date, outlook.arranged)) {
    return :blocked(in_the_way(db, dates.values(), outlook.arranged, 0s))
  }

  :busy
}

// The studies of those visits that clash with one of the dates, or are less than `rest` from it.
fn in_the_way(db: State, dates: [Visit], visits: [Visit], rest: Duration) -> List<Link> {
  visits
    .filter(visit => dates.any(date => not date.goes_with(visit, rest)))
    .map(visit => link(db, visit.study_id))
}

fn own_slot(user: User, db: State, study_id: Str) -> Slot {
  booking = db.own_application(user, study_id) else panic("a booking is an application")
  applications.booked_slot(db, study_id, booking) else panic("a booking has a session")
}

fn open_slot(db: State, now: Moment, visit: Visit) -> Slot {
  claim if succeeds {
    db.is_open_date(visit.study_id, result.id, now)
      and db.visit_at(visit.study_id, result.id) == visit
      and is_shown_truly(result, db, visit.study_id)
  }

  for id, other in db.open_visits(visit.study_id, now) {
    if other == visit {
      return Slot(id, db.upcoming_session(visit.study_id, id, now))
    }
  }

  panic("a plan only suggests open dates")
}
