// Visits and candidates, for the tests in planning/.
import ../planning/clash { Visit }
import ../planning/order { Candidate }
import ./dates { clock, march }

// An hour's visit on that day of March.
pub fn visit(study_id: Str, day: Int, hour: Int = 10, spoilers: List<Text> = []) -> Visit {
  starts = march(day).at(clock(hour))
  Visit { study_id, spoilers, day: march(day), starts, ends: starts + 1h }
}

pub type StudyNumber = Int where 0 <= it <= 4

// Five studies. The first of each pair has to come before the second.
pub fn linked_studies(links: [(StudyNumber, StudyNumber)]) -> List<Candidate> {
  List.filled_by(5, n => Candidate {
    id: "{n}",
    spoilers: links.filter(link => link.0 == n and link.1 != n).map(link => "{link.1}"),
  })
}
