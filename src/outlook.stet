// Gathers what one volunteer has arranged and what they hope to do, in the form that planning/
// takes.
import zone
import server/backend { User }
import ./planning/clash { Visit, fits }
import ./planning/diary { Diary }
import ./planning/order { Candidate, are_consistent }
import ./planning/schedule { Schedule }
import ./state { State }

pub type Outlook {
  pub readonly shortlist: List<Text>,
  pub readonly diary: Diary,
  // All that they're booked for or have done.
  pub readonly arranged: List<Visit>,
  // The studies that they've shortlisted, applied to or been booked for, and can still do.
  pub readonly studies: List<Candidate> = [],
  // Why they can't do each of the others, by id.
  pub readonly out_of_reach: Map<Text, Text> = Map(),
}
  claim are_consistent(@studies)

pub spec fn Outlook.has(self, id: Str) -> Bool {
  @out_of_reach.has(id) or @studies.any(study => study.id == id)
}

pub spec fn Outlook.is_true_of(self, db: State, volunteer_id: Str, now: Moment) -> Bool {
  db.are_bookings_of(volunteer_id, @arranged)
    and (every id, _ in @out_of_reach { db.is_out_of_reach(volunteer_id, id, now) })
    and every study in @studies {
      describes(study, db, volunteer_id, @diary, now)
        and not db.is_out_of_reach(volunteer_id, study.id, now)
    }
}

// It has the saved study's spoilers, the volunteer's booking, and just the dates that they could
// get and that suit them.
pub spec fn describes(
  study: Candidate,
  db: State,
  volunteer_id: Str,
  diary: Diary,
  now: Moment,
) -> Bool {
  db.studies.row(study.id)?.details.spoilers == study.spoilers
    and db.booking(volunteer_id, study.id) == study.booked
    and (every date in study.dates {
      db.suits(volunteer_id, diary, date) and any id: Text {
        db.could_get(volunteer_id, study.id, id, now) and db.visit_at(study.id, id) == date
      }
    })
    and every id: Text {
      if db.could_get(volunteer_id, study.id, id, now)
          and db.visit_at(study.id, id) is some(date)
          and db.suits(volunteer_id, diary, date) {
        study.dates.has(date)
      }
    }
}

// This is the only query code that reads a shortlist. A query makes its Outlook first and passes it
// on, or just its Diary if it needs no shortlist, as `applications.mine` does. That's what lets
// privacy.stet prove that no reply depends on someone else's.
pub fn Outlook.new(user: User, db: State, now: Moment, lab_zone: zone.Zone) -> Outlook {
  claim if succeeds { identical(result.diary, db.own_diary(user, lab_zone)) }
  claim if succeeds { result.is_true_of(db, user.id, now) }
  claim if succeeds {
    every id: Text { result.has(id) == db.is_hoped_for(user, id, now) }
  }

  gathered(
    user,
    db,
    now,
    db.own_diary(user, lab_zone),
    db.own_shortlist(user),
    applied_ids(user, db, now),
  )
}

// The outlook that they'd have once they had applied to this study.
pub fn Outlook.once_applied_to(self, user: User, db: State, now: Moment, id: Text) -> Outlook {
  gathered(user, db, now, @diary, @shortlist, applied_ids(user, db, now) + [id])
}

fn applied_ids(user: User, db: State, now: Moment) -> List<Text> {
  claim every id: Text { result.has(id) == db.is_under_way(user.id, id, now) }

  db.own_applications(user)
    .filter(
      ((id, saved)) => saved.status is :waiting | :accepted and not db.has_begun(id, saved, now)
    )
    .map(((id, _)) => id)
}

fn gathered(
  user: User,
  db: State,
  now: Moment,
  diary: Diary,
  shortlist: [Text],
  applied: [Text],
) -> Outlook {
  claim if succeeds { identical(result.diary, diary) }
  claim if succeeds { result.is_true_of(db, user.id, now) }
  claim if succeeds {
    every id: Text { result.has(id) == (shortlist.has(id) or applied.has(id)) }
  }

  // The order breaks ties in the plan. The shortlist comes first, and then the applications by id.
  wanted = Set.of(shortlist + applied.sorted())
  arranged = db.own_visits(user)
  var studies = List<Candidate>(), out_of_reach = Map<Text, Text>()
  for id in wanted {
    invariant are_consistent(studies) and every study in studies { not _rest.has(study.id) }
    invariant every study in studies {
      describes(study, db, user.id, diary, now) and not db.is_out_of_reach(user.id, study.id, now)
    }

    invariant every other, _ in out_of_reach { db.is_out_of_reach(user.id, other, now) }
    invariant every other: Text {
      (out_of_reach.has(other) or studies.any(it => it.id == other))
        == (wanted.has(other) and not _rest.has(other))
    }

    if obstacle(user, db, now, arranged, id) is some(reason) {
      out_of_reach[id] = reason
    } else {
      studies.push(candidate(user, db, now, diary, arranged, id))
    }
  }

  Outlook { shortlist, diary, arranged, studies, out_of_reach }
}

fn obstacle(user: User, db: State, now: Moment, arranged: [Visit], id: Str) -> Text? {
  proved require db.are_bookings_of(user.id, arranged)
  claim if succeeds { (result is not none) == db.is_out_of_reach(user.id, id, now) }

  if find_visit(arranged, id) is some(visit) {
    return if visit.starts <= now { "You've already taken part." } else { none }
  }

  study = db.study(id)
  if state.has_posted(user, study) { return "It's your own study." }
  if spoiled_by(arranged, study.details.spoilers, now) is some(spoiler_id) {
    return "You've done “{db.title(spoiler_id)}”, which spoils it."
  }

  is_waiting = db.own_application(user, id)?.status == :waiting
  if study.is_open or is_waiting { none } else { "It's no longer taking applications." }
}

fn candidate(
  user: User,
  db: State,
  now: Moment,
  diary: Diary,
  arranged: [Visit],
  id: Str,
) -> Candidate {
  proved require db.are_bookings_of(user.id, arranged)
  claim if succeeds { describes(result, db, user.id, diary, now) }
  claim if succeeds {
    result.id == id
      and every date in result.dates { date.study_id == id and date.spoilers == result.spoilers }
  }

  details = db.study(id).details
  var found = Candidate { id, spoilers: details.spoilers, booked: find_visit(arranged, id) }
  (visits, offered) = (acceptable_dates(user, db, now, id), offered_sessions(user, db, id))
  for session_id, visit in visits {
    invariant every done, date in visits {
      if not _rest.has(done)
          and db.could_get(user.id, id, done, now)
          and db.suits(user.id, diary, date) {
        found.dates.has(date)
      }
    }

    invariant every date in found.dates {
      db.suits(user.id, diary, date)
        and any done, it in visits { it == date and db.could_get(user.id, id, done, now) }
    }

    if found.booked is not none or not fits(visit, arranged) { continue }
    prove db.could_get(user.id, id, session_id, now)
    if offered.has(session_id) { found.offered.push(visit.starts) }
    if diary.suits(visit, arranged) {
      found.dates.push(visit)
    } else {
      found.unsuitable.push(visit)
    }
  }

  found
}

// The study's open dates, by id. A closed study can only accept those that it has been offered.
pub fn acceptable_dates(user: User, db: State, now: Moment, id: Str) -> Map<Text, Visit> {
  var visits = db.open_visits(id, now)
  if not db.study(id).is_open {
    offered = offered_sessions(user, db, id)
    visits.retain((session_id, _) => offered.has(session_id))
  }

  visits
}

// The sessions that are offered to the study, in an application that's waiting.
pub fn offered_sessions(user: User, db: State, id: Str) -> List<Text> {
  sent = db.own_application(user, id) else return []
  if sent.status is :waiting { sent.offered } else { [] }
}

pub fn find_visit(arranged: [Visit], study_id: Str) -> Visit? {
  arranged.first_where(it => it.study_id == study_id)
}

// Returns the id of one of these spoilers that the volunteer has already been to.
pub fn spoiled_by(arranged: [Visit], spoilers: [Text], now: Moment) -> Text? {
  arranged.first_where(it => it.starts <= now and spoilers.has(it.study_id))?.study_id
}

pub fn Outlook.schedule(self) -> Schedule { Schedule(@studies, @arranged, @diary.rest()) }
