// Gathers what one volunteer has arranged and what they hope to do, in the form that planning/
// takes.
import server/backend { User }
import ./planning/clash { Visit, fits }
import ./planning/order { Candidate }
import ./planning/schedule { Schedule }
import ./state { State }

pub data Outlook {
  // All that they're booked for or have done.
  arranged: List<Visit>,
  // The studies that they've shortlisted, applied to or been booked for, and can still do.
  studies: List<Candidate> = [],
  // Why they can't do each of the others, by id.
  out_of_reach: Map<Text, Text> = Map(),
}

// With `applying_to`, this is the outlook that they'd have once they had applied to that study.
pub fn Outlook.new(user: User, db: State, now: Moment, applying_to: Str? = none) -> Outlook {
  var outlook = Outlook { arranged: db.own_visits(user) }
  for id in wanted_ids(user, db, now, applying_to) {
    if outlook.obstacle(user, db, now, id) is some(reason) {
      outlook.out_of_reach[id] = reason
    } else {
      outlook.add(user, db, now, id)
    }
  }

  outlook
}

// The order breaks ties in the plan. The shortlist comes first, and then the applications by id.
fn wanted_ids(user: User, db: State, now: Moment, applying_to: Str?) -> Set<Text> {
  var applied = List<Text>()
  if applying_to is some(id) { applied.push(id) }
  for (id, saved) in db.own_applications(user) {
    if saved.status is :waiting | :accepted and not db.has_begun(id, saved, now) {
      applied.push(id)
    }
  }

  Set.of(db.own_shortlist(user) + applied.sorted())
}

fn Outlook.obstacle(self, user: User, db: State, now: Moment, id: Str) -> Text? {
  if @visit_to(id) is some(visit) {
    return if visit.starts <= now { "You've already taken part." } else { none }
  }

  study = db.study(id)
  if state.has_posted(user, study) { return "It's your own study." }
  if @spoiled_by(study.details.spoilers, now) is some(spoiler_id) {
    return "You've done “{db.title(spoiler_id)}”, which spoils it."
  }

  is_waiting = db.own_application(user, id)?.status == :waiting
  if study.is_open or is_waiting { none } else { "It's no longer taking applications." }
}

fn Outlook.add(edit self, user: User, db: State, now: Moment, id: Str) {
  study = db.study(id)
  var candidate = Candidate { id, spoilers: study.details.spoilers, booked: @visit_to(id) }
  application = db.own_application(user, id)
  for session_id, visit in db.open_visits(id, now) {
    if candidate.booked is not none or not fits(visit, @arranged) { continue }
    is_offered =
      application is some(sent) and sent.status is :waiting and sent.offered.has(session_id)
    if is_offered { candidate.offered.push(visit.starts) }
    if is_offered or study.is_open { candidate.dates.push(visit) }
  }

  @studies.push(candidate)
}

pub fn Outlook.visit_to(self, study_id: Str) -> Visit? {
  @arranged.first_where(it => it.study_id == study_id)
}

// Returns the id of one of these spoilers that the volunteer has already been to.
pub fn Outlook.spoiled_by(self, spoilers: [Text], now: Moment) -> Text? {
  @arranged.first_where(it => it.starts <= now and spoilers.has(it.study_id))?.study_id
}

pub fn Outlook.schedule(self) -> Schedule { Schedule(@studies, @arranged) }
