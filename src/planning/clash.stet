// Whether one volunteer can go to both of two sessions.
import time
import ../rows/session { Session }
import ../rows/study { Study }

// A volunteer's trip to one session of a study.
pub data Visit {
  study_id: Text,
  // The ids of the studies that would spoil this one.
  spoilers: List<Text>,
  day: time.Date,
  starts: Moment,
  ends: Moment,
}

pub fn Visit.new(study_id: Str, study: Study, session: Session) -> Visit {
  // The rules and the code both call this, so only these claims would notice a mistake in it. No
  // Moment is later than 1 << 59.
  claim result.study_id == study_id and result.spoilers == study.details.spoilers
  claim result.day == session.day and result.starts == session.starts
  claim result.ends.micros()
    == min(session.starts.micros() + study.details.minutes * 60_000_000, 1 << 59)

  ends = session.starts + 1m * study.details.minutes
  Visit {
    study_id,
    spoilers: study.details.spoilers,
    day: session.day,
    starts: session.starts,
    ends,
  }
}

// What's wrong with a visit, given another.
pub type Clash =
  | too_late   // The other would have spoiled it by then.
  | too_early  // It would spoil the other.
  | overlaps

pub fn Visit.clash_with(self, other: Visit) -> Clash? {
  claim (result is none)
    == ((if @spoilers.has(other.study_id) { @day < other.day })
      and (if other.spoilers.has(@study_id) { other.day < @day })
      and (@ends <= other.starts or other.ends <= @starts))

  if other.spoils(self) { return :too_late }
  if @spoils(other) { return :too_early }
  if @starts < other.ends and other.starts < @ends { return :overlaps }
  none
}

// The time of day makes no difference, so a spoiler has to wait until the next day.
fn Visit.spoils(self, other: Visit) -> Bool { other.spoilers.has(@study_id) and @day <= other.day }

// This is no clash, since a researcher can still accept it.
pub fn Visit.is_too_close_to(self, other: Visit, rest: Duration) -> Bool {
  claim if @starts <= @ends and other.starts <= other.ends {
    result
      == (@study_id != other.study_id
        and (0 <= other.starts.micros() - @ends.micros() < rest.micros()
          or 0 <= @starts.micros() - other.ends.micros() < rest.micros()))
  }

  gap = max(@starts - other.ends, other.starts - @ends)
  0s <= gap < rest and @study_id != other.study_id
}

// Whether one plan may have both.
pub fn Visit.goes_with(self, other: Visit, rest: Duration) -> Bool {
  @clash_with(other) is none and not @is_too_close_to(other, rest)
}

pub fn fits(visit: Visit, others: [Visit]) -> Bool {
  others.all(other => visit.clash_with(other) is none)
}

// No new visit clashes with one that's arranged already, and each goes with the other new ones.
pub spec fn can_all_be_booked(visits: [Visit], arranged: [Visit], rest: Duration) -> Bool {
  every i in 0..visits.size {
    (every other in arranged { visits[i].clash_with(other) is none })
      and every j in 0..i { visits[i].goes_with(visits[j], rest) }
  }
}

pub proof fn either_may_be_arranged_first(one: Visit, other: Visit) {
  claim (one.clash_with(other) is none) == (other.clash_with(one) is none)
}

pub proof fn nobody_does_both_if_each_spoils_the_other(one: Visit, other: Visit) {
  claim if one.spoilers.has(other.study_id) and other.spoilers.has(one.study_id) {
    one.clash_with(other) is not none
  }
}
