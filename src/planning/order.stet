// Puts studies in an order that spoils none of them, and finds the loops that would prevent one.
import graph
import ./clash { Visit, fits }

// A study that a volunteer hopes to do.
pub data Candidate {
  id: Text,
  // The ids of the studies that would spoil this one.
  spoilers: List<Text>,
  booked: Visit? = none,
  // The sessions that they could still be accepted for and that suit them, soonest first.
  dates: List<Visit> = [],
  // The ones that don't suit them. These are never suggested, but can still be offered.
  unsuitable: List<Visit> = [],
  // The starts of those of either kind that are offered in an application that's waiting.
  offered: List<Moment> = [],
}

// No study comes twice, and each one's dates are visits to it.
pub spec fn are_consistent(studies: [Candidate]) -> Bool {
  studies.all_distinct(study => study.id) and every study in studies {
    every date in study.dates {
      date.study_id == study.id and date.spoilers == study.spoilers
    }
  }
}

pub fn Candidate.offered_dates(self) -> List<Visit> {
  (@dates + @unsuitable).filter(date => @offered.has(date.starts))
}

pub fn Candidate.spoils(self, other: Candidate) -> Bool { other.spoilers.has(@id) }

// No study comes before one that it spoils.
pub spec fn is_safe_order(studies: [Candidate]) -> Bool {
  every later in 0..studies.size {
    every earlier in 0..later { not studies[later].spoilers.has(studies[earlier].id) }
  }
}

// The study is booked or has a suggested date, or else none of its dates would fit.
pub spec fn is_served(
  study: Candidate,
  suggested: [Visit],
  arranged: [Visit],
  rest: Duration,
) -> Bool {
  study.booked is not none
    or (any visit in suggested { visit.study_id == study.id })
    or every date in study.dates {
      not fits(date, arranged) or any other in suggested { not date.goes_with(other, rest) }
    }
}

// `stuck` has the studies that can't be placed, since they're on a loop or have to follow one.
pub data Sorted<T> { order: List<T>, stuck: List<T> }

pub fn sensitive_first(studies: [Candidate]) -> Sorted<Candidate> {
  claim is_safe_order(result.order)
  claim is_permutation(result.order + result.stuck, studies)

  // It only gives up if whichever came next would spoil another.
  claim every one in result.stuck {
    any other in result.stuck { other.spoilers.has(one.id) }
  }

  sensitive_first_by(studies, (one, other) => one.spoils(other))
}

// Each turn takes the first study that spoils none of the rest, so the given order breaks ties.
pub fn sensitive_first_by<T: Copy + Owned + Equal>(
  studies: [T],
  spoils: pure fn(T, T) -> Bool,
) -> Sorted<T> {
  var order = List<T>(), left: List<T> = studies
  loop {
    invariant is_permutation(order + left, studies)
    invariant every later in 0..order.size {
      every earlier in 0..later { not spoils(order[earlier], order[later]) }
    }

    invariant every placed in order {
      every other in left { not spoils(placed, other) }
    }

    next = left.find_where(one => not left.any(other => spoils(one, other)))
      else return Sorted { order, stuck: left }
    order.push(left.remove(next))
  }
}

// Each study in a loop has to come before the next, and the last before the first.
pub spec fn is_loop(members: [Candidate]) -> Bool {
  members.size > 0
    and every i, it in members { it.spoilers.has(members[next_in_loop(i, members.size)].id) }
}

pub fn next_in_loop(at: Size, size: Size) -> Int {
  claim if at < size { result == (at + 1) % size }

  if at + 1 < size { at + 1 } else { 0 }
}

// Every link that is part of any loop is in one of these, and each is as short as it can be.
pub fn loops(studies: [Candidate]) -> List<List<Candidate>> {
  claim every members in result {
    is_loop(members) and every it in members { studies.has(it) }
  }

  loop_positions(studies).map(members => members.map(at => studies[at]))
}

pub fn loop_positions(studies: [Candidate]) -> List<List<Int>> {
  claim every members in result { closes(studies, members) }

  comes_before = graph.Graph.of(studies, (edges, study) => {
    for at, other in studies {
      if other.spoils(study) { edges.add(at) }
    }
  })

  var found = List<List<Int>>(), shown_links = Set<(Int, Int)>()
  for from in 0..studies.size {
    for to in comes_before.successors(from) {
      if shown_links.has((from, to)) { continue }
      way_back = comes_before.shortest_path(to, at => at == from) else continue
      path = [from] + way_back
      for i in 1..path.size { shown_links.add((path[i - 1], path[i])) }
      members = path[..way_back.size]

      // The search for a path isn't proved, and a study on a false loop would get no date.
      if not closes(studies, members) { panic("a path only follows links") }
      found.push(members)
    }
  }

  found
}

fn closes(studies: [Candidate], members: [Int]) -> Bool {
  claim result
    == (members.size > 0
      and (every at in members { 0 <= at < studies.size })
      and every i, at in members {
        studies[at].spoilers.has(studies[members[next_in_loop(i, members.size)]].id)
      })

  if members.is_empty() or not members.all(at => 0 <= at < studies.size) { return false }
  for i, at in members {
    if not studies[members[next_in_loop(i, members.size)]].spoils(studies[at]) { return false }
  }

  true
}
