// Chooses a date for each study. That has to be quick, so this looks up once who spoils whom, and
// then knows each study by its position.
import time
import ./clash { Visit, can_all_be_booked, fits }
import ./order { Candidate }

// A Visit without its text, which makes it cheap to copy and to compare.
data Choice { study: Int, day: time.Date, starts: Moment, ends: Moment, is_offered: Bool }

pub type Planner {
  studies: List<Candidate>,
  // This is only kept for the claims.
  pub readonly arranged: List<Visit>,
  // `spoils[a][b]` says whether study a spoils study b.
  spoils: List<List<Bool>>,
  // For each study, the dates that fit what's arranged.
  dates: List<List<Choice>>,
  // The studies that aren't on a loop.
  free: List<Int>,
}
  claim @spoils.size == @studies.size and every a in 0..@studies.size {
    @spoils[a].size == @studies.size
      and every b in 0..@studies.size { @spoils[a][b] == @studies[b].spoilers.has(@studies[a].id) }
  }
  claim every all in @dates { all_fit(all, @studies, @arranged) }

spec fn all_fit(dates: [Choice], studies: [Candidate], arranged: [Visit]) -> Bool {
  every date in dates {
    0 <= date.study < studies.size and fits(date.visit(studies), arranged)
  }
}

spec fn none_clash(dates: [Choice], studies: [Candidate]) -> Bool {
  every i in 0..dates.size {
    every j in 0..i {
      dates[i].visit(studies).clash_with(dates[j].visit(studies)) is none
    }
  }
}

// `arranged` has all that the volunteer is booked for or has done.
pub fn Planner.new(studies: [Candidate], arranged: [Visit]) -> Planner {
  claim result.arranged == arranged

  on_a_loop = Set.of(order.loop_positions(studies).flat_map(members => members))
  Planner {
    studies,
    arranged,
    spoils: studies.map(one => studies.map(other => one.spoils(other))),
    dates: List.filled_by(studies.size, at => choices(studies, at, arranged)),
    free: List.filled_by(studies.size, at => at).filter(at => not on_a_loop.has(at)),
  }
}

fn choices(studies: [Candidate], at: Int, arranged: [Visit]) -> List<Choice> {
  require 0 <= at < studies.size
  claim all_fit(result, studies, arranged)

  study = studies[at]
  if study.booked is not none { return [] }
  study.dates
    .map(date => Choice {
      study: at,
      day: date.day,
      starts: date.starts,
      ends: date.ends,
      is_offered: study.offered.has(date.starts),
    })
    .filter(choice => fits(choice.visit(studies), arranged))
}

fn Choice.visit(self, studies: [Candidate]) -> Visit {
  study = studies[@study]
  Visit { study_id: study.id, spoilers: study.spoilers, day: @day, starts: @starts, ends: @ends }
}

fn Planner.clashes(self, one: Choice, other: Choice) -> Bool {
  claim result == (one.visit(@studies).clash_with(other.visit(@studies)) is not none)

  (@spoils[one.study][other.study] and one.day <= other.day)
    or (@spoils[other.study][one.study] and other.day <= one.day)
    or (one.starts < other.ends and other.starts < one.ends)
}

pub fn Planner.suggested(self) -> List<Visit> {
  claim can_all_be_booked(result, @arranged)

  @choose(@dates).map(choice => choice.visit(@studies))
}

// The ids of the other studies that would have no suggested date once this visit was booked, or
// none if it can't be booked.
pub fn Planner.undated_once_booked(self, visit: Visit) -> List<Text>? {
  at = try @studies.find_where(study => study.id == visit.study_id)
  booked = try @dates[at].first_where(date => date.starts == visit.starts)
  chosen = @choose(@dates.map(all => all.filter(it => it.study != at and not @clashes(it, booked))))
  var undated = List<Text>()
  for other, study in @studies {
    if other != at and not chosen.any(it => it.study == other) { undated.push(study.id) }
  }

  undated
}

// This keeps to the dates that they've offered, unless others would let them do more studies.
fn Planner.choose(self, dates: [List<Choice>]) -> List<Choice> {
  proved require every all in dates { all_fit(all, @studies, @arranged) }
  claim all_fit(result, @studies, @arranged) and none_clash(result, @studies)

  as_offered = dates.map(all => {
    if all.any(it => it.is_offered) { all.filter(it => it.is_offered) } else { all }
  })

  turns = @turns(dates)
  (kept, free) =
    (@with_earliest([], as_offered, @turns(as_offered)), @with_earliest([], dates, turns))

  // A study whose offered dates don't fit with those that are kept may have another that does.
  if free.size > kept.size { free } else { @with_earliest(kept, dates, turns) }
}

// The sensitive studies choose first. Where two studies want the same hour, the one whose dates run
// out first gets it.
fn Planner.turns(self, dates: [List<Choice>]) -> List<Int> {
  by_urgency = @free.sorted_by(at => dates[at].last()?.starts else no_date)
  order.sensitive_first_by(by_urgency, (one, other) => @spoils[one][other]).order
}

// Gives each study that has no date yet its earliest, which leaves the most room for its spoilers.
fn Planner.with_earliest(
  self,
  take settled: List<Choice>,
  dates: [List<Choice>],
  turns: [Int],
) -> List<Choice> {
  proved require every all in dates { all_fit(all, @studies, @arranged) }
  proved require all_fit(settled, @studies, @arranged) and none_clash(settled, @studies)
  claim all_fit(result, @studies, @arranged) and none_clash(result, @studies)

  var chosen = settled
  for at in turns {
    if chosen.any(it => it.study == at) { continue }
    earliest = dates[at].first_where(date => not chosen.any(other => @clashes(date, other)))
    if earliest is some(date) { chosen.push(date) }
  }

  chosen
}

// This is later than any session.
pub const no_date = Moment.checked_from_ms(time.max_millis) else never
