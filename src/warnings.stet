// What it would cost a volunteer to be accepted for a date.
import ./outlook { Outlook }
import ./planning/clash { Visit }
import ./planning/order { Candidate }
import ./planning/planner { Planner }
import ./planning/schedule { Schedule, rules_out }

// What another study would lose: any date at all, or just those on its application.
pub type Loss = every_date | offered_dates

// `cause` is the position of the first visit that would bring the loss about.
pub data Warning { study_id: Text, loss: Loss, cause: Int }

// `dated` has the ids of the studies that have a suggested or offered date now.
pub type Forecast { studies: List<Candidate>, planner: Planner, dated: Set<Text> }

// `schedule` is the plan as it is now. `outlook` has to include the study that's asked about.
pub fn Forecast.new(outlook: Outlook, schedule: Schedule) -> Forecast {
  Forecast {
    studies: outlook.studies,
    planner: Planner(outlook.studies, outlook.arranged, outlook.diary.rest()),
    dated: Set.of(schedule.suggested.map(visit => visit.study_id)),
  }
}

// A warning for each other study that any one of these visits would cost. None is named twice.
pub fn Forecast.warnings(self, visits: [Visit]) -> List<Warning> {
  outcomes = visits.map(visit => Outcome { visit, undated: @planner.undated_once_booked(visit) })
  @studies.filter_map(study => {
    if outcomes.find_where(it => @leaves_no_date(it, study)) is some(cause) {
      return Warning { study_id: study.id, loss: :every_date, cause }
    }

    offered = study.offered_dates()
    cause = try outcomes.find_where(it => it.rules_out_all(offered))
    Warning { study_id: study.id, loss: :offered_dates, cause }
  })
}

// `undated` has the other studies that would have no date in the plan once the visit was booked.
// It's none if the volunteer couldn't be accepted for it.
data Outcome { visit: Visit, undated: List<Text>? }

fn Forecast.leaves_no_date(self, outcome: Outcome, study: Candidate) -> Bool {
  (@dated.has(study.id) and outcome.undated?.has(study.id) == true)
    or rules_out(outcome.visit, study, @planner.rest)
}

// This goes by what a researcher could accept, so the volunteer's own times play no part.
fn Outcome.rules_out_all(self, offered: [Visit]) -> Bool {
  @undated is not none
    and not offered.is_empty()
    and offered.all(
      date => date.study_id != @visit.study_id and date.clash_with(@visit) is not none
    )
}
