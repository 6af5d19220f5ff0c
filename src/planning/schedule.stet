// Suggests an order and a date for each study that a volunteer hopes to do.
import time
import ./clash { Visit }
import ./order { Candidate, is_safe_order, sensitive_first }

// The studies on a loop can't all be done, so they're left out of `order` until one is dropped.
pub data Schedule { order: List<Candidate>, suggested: List<Visit>, loops: List<List<Candidate>> }

// `arranged` has all that the volunteer is booked for or has done.
pub fn Schedule.new(studies: [Candidate], arranged: [Visit]) -> Schedule {
  claim is_safe_order(result.order)
  claim can_all_be_booked(result.suggested, arranged)

  // No study goes missing.
  claim every study in studies {
    result.order.has(study) or result.loops.any(members => members.any(it => it.id == study.id))
  }

  loops = order.loops(studies)
  free = studies.filter(study => not loops.any(members => members.any(it => it.id == study.id)))

  // Where two studies want the same hour, the one whose dates run out first gets it.
  by_urgency = in_order(free.sorted_by(study => study.dates.last()?.starts else no_date))
  suggested = earliest_dates(by_urgency, arranged)
  visits = arranged + suggested
  Schedule { order: in_order(free.sorted_by(study => listed_at(study, visits))), suggested, loops }
}

fn in_order(studies: [Candidate]) -> List<Candidate> {
  claim is_safe_order(result) and is_permutation(result, studies)

  sorted = sensitive_first(studies)
  if not sorted.stuck.is_empty() { panic("the loops have been taken out") }
  sorted.order
}

// This is later than any session.
const no_date = Moment.checked_from_ms(time.max_millis) else never

// A study that has no date goes last, or else just before the first of its spoilers that has one.
fn listed_at(study: Candidate, visits: [Visit]) -> Moment {
  if visits.first_where(visit => visit.study_id == study.id) is some(own) { return own.starts }
  visits.filter(visit => study.spoilers.has(visit.study_id)).map(visit => visit.starts).min()
    else no_date
}

// No new visit clashes with another, or with one that's arranged already.
spec fn can_all_be_booked(visits: [Visit], arranged: [Visit]) -> Bool {
  every i in 0..visits.size {
    (every other in arranged { visits[i].clash_with(other) is none })
      and every j in 0..i { visits[i].clash_with(visits[j]) is none }
  }
}

// The sensitive studies choose first, and an early date leaves the most room for their spoilers.
fn earliest_dates(order: [Candidate], arranged: [Visit]) -> List<Visit> {
  claim can_all_be_booked(result, arranged)

  var chosen = List<Visit>()
  for study in order {
    invariant can_all_be_booked(chosen, arranged)

    if study.booked is not none { continue }
    earliest = study.dates.first_where(date => fits(date, arranged) and fits(date, chosen))
    if earliest is some(date) { chosen.push(date) }
  }

  chosen
}

pub fn fits(visit: Visit, others: [Visit]) -> Bool {
  others.all(other => visit.clash_with(other) is none)
}

// Whether going to `visit` would leave no date for a study that isn't booked yet. One that has no
// dates may get some, so that's only at risk from its spoilers.
pub fn rules_out(visit: Visit, study: Candidate) -> Bool {
  if study.id == visit.study_id or study.booked is not none { return false }
  if study.dates.is_empty() { return study.spoilers.has(visit.study_id) }
  study.dates.all(date => date.clash_with(visit) is not none)
}
