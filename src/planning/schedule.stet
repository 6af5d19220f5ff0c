// Suggests an order and a date for each study that a volunteer hopes to do.
import ./clash { Visit, can_all_be_booked }
import ./order { Candidate, are_consistent, is_loop, is_safe_order, is_served, sensitive_first }
import ./planner { Planner, no_date }

// The studies on a loop can't all be done, so they're left out of `order` until one is dropped.
pub data Schedule { order: List<Candidate>, suggested: List<Visit>, loops: List<List<Candidate>> }

// `arranged` has all that the volunteer is booked for or has done.
pub fn Schedule.new(studies: [Candidate], arranged: [Visit], rest: Duration) -> Schedule {
  proved require are_consistent(studies)
  claim result.is_sound(studies, arranged, rest)
  claim every members in result.loops {
    is_loop(members) and every it in members { studies.has(it) }
  }

  // No study goes missing.
  claim every study in studies {
    result.order.has(study) or result.loops.any(members => members.any(it => it.id == study.id))
  }

  loops = order.loops(studies)
  planner = Planner(studies, arranged, rest)
  (off_loop, suggested) = (planner.off_loop.map(at => studies[at]), planner.suggested())
  visits = arranged + suggested
  Schedule {
    order: in_order(off_loop.sorted_by(study => listed_at(study, visits))),
    suggested,
    loops,
  }
}

// The order is safe. The suggestions can all be had, and each is a date of a different study in the
// order. No study in it goes without a date that would have fitted.
pub spec fn Schedule.is_sound(
  self,
  studies: [Candidate],
  arranged: [Visit],
  rest: Duration,
) -> Bool {
  is_safe_order(@order)
    and @order.all_distinct(study => study.id)
    and can_all_be_booked(@suggested, arranged, rest)
    and @suggested.all_distinct(visit => visit.study_id)
    and (every visit in @suggested {
      any study in @order {
        study.id == visit.study_id and study.booked is none and study.dates.has(visit)
      }
    })
    and every study in @order {
      studies.has(study) and is_served(study, @suggested, arranged, rest)
    }
}

fn in_order(studies: [Candidate]) -> List<Candidate> {
  claim is_safe_order(result) and is_permutation(result, studies)

  sorted = sensitive_first(studies)
  if not sorted.stuck.is_empty() { panic("the loops have been taken out") }
  sorted.order
}

// A study that has no date goes last, or else just before the first of its spoilers that has one.
fn listed_at(study: Candidate, visits: [Visit]) -> Moment {
  if visits.first_where(visit => visit.study_id == study.id) is some(own) { return own.starts }
  visits.filter(visit => study.spoilers.has(visit.study_id)).map(visit => visit.starts).min()
    else no_date
}

// Whether going to `visit` would leave no date for a study that isn't booked yet. One that has no
// dates may get some, so that's only at risk from its spoilers.
pub fn rules_out(visit: Visit, study: Candidate, rest: Duration) -> Bool {
  if study.id == visit.study_id or study.booked is not none { return false }
  if study.dates.is_empty() { return study.spoilers.has(visit.study_id) }
  study.dates.all(date => not date.goes_with(visit, rest))
}
