// Chooses a date for each study. That has to be quick, so this looks up once who spoils whom, and
// then knows each study by its position.
part rearranging

import time
import ./clash { Visit, can_all_be_booked, fits }
import ./order { Candidate, are_consistent, is_served }

// A Visit without its text, which makes it cheap to copy and to compare.
data Choice { study: Int, day: time.Date, starts: Moment, ends: Moment, is_offered: Bool }

pub type Planner {
  pub readonly studies: List<Candidate>,
  // This is only kept for the claims.
  pub readonly arranged: List<Visit>,
  // The least time to leave between two of its dates.
  pub readonly rest: Duration,
  // `spoils[a][b]` says whether study a spoils study b.
  spoils: List<List<Bool>>,
  // For each study, the dates that fit what's arranged.
  dates: List<List<Choice>>,
  // The studies that aren't on a loop.
  pub readonly off_loop: List<Int>,
}
  claim are_consistent(@studies) and @rest >= 0s
  claim @spoils.size == @studies.size and every a in 0..@studies.size {
    @spoils[a].size == @studies.size
      and every b in 0..@studies.size { @spoils[a][b] == @studies[b].spoilers.has(@studies[a].id) }
  }
  claim @dates.size == @studies.size and every at, all in @dates {
    are_dates_of(at, all, @studies, @arranged) and has_each_date(at, all, @studies, @arranged)
  }
  claim @off_loop.all_distinct(at => at) and every at in @off_loop { 0 <= at < @studies.size }

// It's a date of a study that isn't booked, and it fits what's arranged.
spec fn is_possible(choice: Choice, studies: [Candidate], arranged: [Visit]) -> Bool {
  0 <= choice.study < studies.size
    and studies[choice.study].booked is none
    and studies[choice.study].dates.has(choice.visit(studies))
    and fits(choice.visit(studies), arranged)
}

spec fn are_dates_of(at: Int, all: [Choice], studies: [Candidate], arranged: [Visit]) -> Bool {
  every choice in all {
    choice.study == at and is_possible(choice, studies, arranged)
  }
}

spec fn has_each_date(at: Int, all: [Choice], studies: [Candidate], arranged: [Visit]) -> Bool {
  every date in studies[at].dates {
    if studies[at].booked is none and fits(date, arranged) {
      any choice in all { choice.study == at and choice.visit(studies) == date }
    }
  }
}

spec fn Planner.are_options(self, dates: [List<Choice>]) -> Bool {
  dates.size == @studies.size
    and every at, all in dates { are_dates_of(at, all, @studies, @arranged) }
}

// These can all be booked, and each is for a different study that isn't on a loop.
spec fn Planner.is_sound(self, chosen: [Choice]) -> Bool {
  (every choice in chosen {
    is_possible(choice, @studies, @arranged) and @off_loop.has(choice.study)
  }) and all_go_together(chosen, @studies, @rest)
}

// The study has a date, or else none of these goes with all that are chosen.
spec fn Planner.is_settled(self, at: Int, all: [Choice], chosen: [Choice]) -> Bool {
  (any choice in chosen { choice.study == at }) or every date in all {
    any other in chosen {
      not date.visit(@studies).goes_with(other.visit(@studies), @rest)
    }
  }
}

spec fn all_go_together(dates: [Choice], studies: [Candidate], rest: Duration) -> Bool {
  every i in 0..dates.size {
    every j in 0..i {
      dates[i].study != dates[j].study
        and dates[i].visit(studies).goes_with(dates[j].visit(studies), rest)
    }
  }
}

// `arranged` has all that the volunteer is booked for or has done.
pub fn Planner.new(studies: [Candidate], arranged: [Visit], rest: Duration) -> Planner {
  require rest >= 0s
  proved require are_consistent(studies)
  claim result.studies == studies and result.arranged == arranged and result.rest == rest
  claim every at in 0..studies.size {
    result.off_loop.has(at) == not order.loop_positions(studies).any(members => members.has(at))
  }

  on_a_loop = Set.of(order.loop_positions(studies).flat_map(members => members))
  Planner {
    studies,
    arranged,
    rest,
    spoils: studies.map(one => studies.map(other => one.spoils(other))),
    dates: List.filled_by(studies.size, at => choices(studies, at, arranged)),
    off_loop: List.filled_by(studies.size, at => at).filter(at => not on_a_loop.has(at)),
  }
}

fn choices(studies: [Candidate], at: Int, arranged: [Visit]) -> List<Choice> {
  require 0 <= at < studies.size
  proved require are_consistent(studies)
  claim are_dates_of(at, result, studies, arranged) and has_each_date(at, result, studies, arranged)

  study = studies[at]
  if study.booked is not none { return [] }
  study.dates
    .map(date => Choice(at, study, date))
    .filter(choice => fits(choice.visit(studies), arranged))
}

fn Choice.new(at: Int, study: Candidate, date: Visit) -> Choice {
  is_offered = study.offered.has(date.starts)
  Choice { study: at, day: date.day, starts: date.starts, ends: date.ends, is_offered }
}

fn Choice.visit(self, studies: [Candidate]) -> Visit {
  study = studies[@study]
  Visit { study_id: study.id, spoilers: study.spoilers, day: @day, starts: @starts, ends: @ends }
}

// This is `Visit.goes_with`, made quick: the two neither clash nor are too close.
fn Planner.go_together(self, one: Choice, other: Choice) -> Bool {
  claim result == one.visit(@studies).goes_with(other.visit(@studies), @rest)

  not ((@spoils[one.study][other.study] and one.day <= other.day)
    or (@spoils[other.study][one.study] and other.day <= one.day)
    or (one.starts.micros() < other.ends.micros() + @rest.micros()
      and other.starts.micros() < one.ends.micros() + @rest.micros()
      and (one.study != other.study or (one.starts < other.ends and other.starts < one.ends))))
}

fn Planner.goes_with_all(self, date: Choice, others: [Choice]) -> Bool {
  others.all(other => @go_together(date, other))
}

pub fn Planner.suggested(self) -> List<Visit> {
  claim can_all_be_booked(result, @arranged, @rest)
  claim result.all_distinct(visit => visit.study_id)
  claim every visit in result {
    any at in @off_loop {
      @studies[at].booked is none and @studies[at].dates.has(visit)
    }
  }

  claim every at in @off_loop { is_served(@studies[at], result, @arranged, @rest) }

  @best_dates().map(choice => choice.visit(@studies))
}

// The ids of the other studies that would have no suggested date once this visit was booked, or
// none if it can't be booked. It needn't suit the volunteer.
pub fn Planner.undated_once_booked(self, visit: Visit) -> List<Text>? {
  at = try @studies.find_where(study => study.id == visit.study_id)
  is_possible_date = @dates[at].any(date => date.starts == visit.starts)
  if not is_possible_date and not @studies[at].unsuitable.has(visit) { return none }
  booked = Choice(at, @studies[at], visit)
  chosen =
    @most_studies(@dates.map(all => all.filter(it => it.study != at and @go_together(it, booked))))
  var undated = List<Text>()
  for other, study in @studies {
    if other != at and not chosen.any(it => it.study == other) { undated.push(study.id) }
  }

  undated
}

// This keeps to the dates that they've offered, unless others would let them do more studies.
fn Planner.best_dates(self) -> List<Choice> {
  claim @is_sound(result)
  claim every at in @off_loop { @is_settled(at, @dates[at], result) }

  turns = @turns(@dates)
  improved = @brought_forward(@back_to_offers(@most_studies(@dates), turns))

  // Rearranging can free a date for a study that the search had given up on.
  @with_earliest(improved, @dates, turns)
}

// This settles which studies get a date, which is all that the warnings need to know.
fn Planner.most_studies(self, dates: [List<Choice>]) -> List<Choice> {
  proved require @are_options(dates)
  claim @is_sound(result)

  as_offered = dates.map(all => {
    if all.any(it => it.is_offered) { all.filter(it => it.is_offered) } else { all }
  })

  turns = @turns(dates)
  (kept, earliest) =
    (@with_earliest([], as_offered, @turns(as_offered)), @with_earliest([], dates, turns))

  // A study whose offered dates don't fit with those that are kept may have another that does.
  first_choice = if earliest.size > kept.size {
    earliest
  } else {
    @with_earliest(kept, dates, turns)
  }

  @with_more_studies(first_choice, dates, turns)
}

// The sensitive studies choose first. Where two studies want the same hour, the one whose dates run
// out first gets it.
fn Planner.turns(self, dates: [List<Choice>]) -> List<Int> {
  claim is_permutation(result, @off_loop)

  by_urgency = @off_loop.sorted_by(at => dates[at].last()?.starts else no_date)
  sorted = order.sensitive_first_by(by_urgency, (one, other) => @spoils[one][other])
  if not sorted.stuck.is_empty() { panic("the loops have been taken out") }
  sorted.order
}

// Gives each study that has no date yet its earliest, which leaves the most room for its spoilers.
fn Planner.with_earliest(
  self,
  take settled: List<Choice>,
  dates: [List<Choice>],
  turns: [Int],
) -> List<Choice> {
  proved require @are_options(dates) and @is_sound(settled)
  proved require every at in turns { @off_loop.has(at) }
  claim @is_sound(result)
  claim every at in turns { @is_settled(at, dates[at], result) }

  var chosen = settled
  for at in turns {
    if chosen.any(it => it.study == at) { continue }
    earliest = dates[at].first_where(date => @goes_with_all(date, chosen))
    if earliest is some(date) { chosen.push(date) }
  }

  chosen
}

// This is later than any session.
pub const no_date = Moment.checked_from_ms(time.max_millis) else never
