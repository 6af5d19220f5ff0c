// Gathers what one volunteer has arranged and what they hope to do, in the form that planning/
// takes.
import server/backend { User }
import ./planning/clash { Visit, fits }
import ./planning/order { Candidate, are_consistent }
import ./planning/schedule { Schedule }
import ./state { State }

pub type Outlook {
  // All that they're booked for or have done.
  pub readonly arranged: List<Visit>,
  // The studies that they've shortlisted, applied to or been booked for, and can still do.
  pub readonly studies: List<Candidate> = [],
  // Why they can't do each of the others, by id.
  pub readonly out_of_reach: Map<Text, Text> = Map(),
}
  claim are_consistent(@studies)

// With `applying_to`, this is the outlook that they'd have once they had applied to that study.
pub fn Outlook.new(user: User, db: State, now: Moment, applying_to: Str? = none) -> Outlook {
  arranged = db.own_visits(user)
  var studies = List<Candidate>(), out_of_reach = Map<Text, Text>()
  wanted = wanted_ids(user, db, now, applying_to)
  for id in wanted {
    invariant are_consistent(studies) and every study in studies { not _rest.has(study.id) }

    if obstacle(user, db, now, arranged, id) is some(reason) {
      out_of_reach[id] = reason
    } else {
      studies.push(candidate(user, db, now, arranged, id))
    }
  }

  Outlook { arranged, studies, out_of_reach }
}

// The order breaks ties in the plan. The shortlist comes first, and then the applications by id.
fn wanted_ids(user: User, db: State, now: Moment, applying_to: Str?) -> Set<Text> {
  var applied = List<Text>()
  if applying_to is some(id) { applied.push(id) }
  for (id, saved) in db.own_applications(user) {
    if saved.status is :waiting | :accepted and not db.has_begun(id, saved, now) {
      applied.push(id)
    }
  }

  Set.of(db.own_shortlist(user) + applied.sorted())
}

fn obstacle(user: User, db: State, now: Moment, arranged: [Visit], id: Str) -> Text? {
  if visit_to(arranged, id) is some(visit) {
    return if visit.starts <= now { "You've already taken part." } else { none }
  }

  study = db.study(id)
  if state.has_posted(user, study) { return "It's your own study." }
  if spoiled_by(arranged, study.details.spoilers, now) is some(spoiler_id) {
    return "You've done “{db.title(spoiler_id)}”, which spoils it."
  }

  is_waiting = db.own_application(user, id)?.status == :waiting
  if study.is_open or is_waiting { none } else { "It's no longer taking applications." }
}

fn candidate(user: User, db: State, now: Moment, arranged: [Visit], id: Str) -> Candidate {
  claim if succeeds {
    result.id == id
      and every date in result.dates { date.study_id == id and date.spoilers == result.spoilers }
  }

  study = db.study(id)
  var found = Candidate { id, spoilers: study.details.spoilers, booked: visit_to(arranged, id) }
  application = db.own_application(user, id)
  for session_id, visit in db.open_visits(id, now) {
    if found.booked is not none or not fits(visit, arranged) { continue }
    is_offered =
      application is some(sent) and sent.status is :waiting and sent.offered.has(session_id)
    if is_offered { found.offered.push(visit.starts) }
    if is_offered or study.is_open { found.dates.push(visit) }
  }

  found
}

pub fn visit_to(arranged: [Visit], study_id: Str) -> Visit? {
  arranged.first_where(it => it.study_id == study_id)
}

// Returns the id of one of these spoilers that the volunteer has already been to.
pub fn spoiled_by(arranged: [Visit], spoilers: [Text], now: Moment) -> Text? {
  arranged.first_where(it => it.starts <= now and spoilers.has(it.study_id))?.study_id
}

pub fn Outlook.schedule(self) -> Schedule { Schedule(@studies, @arranged) }
