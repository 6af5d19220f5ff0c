// What it would cost a volunteer to be accepted for a date.
import ./outlook { Outlook }
import ./planning/clash { Visit }
import ./planning/order { Candidate }
import ./planning/planner { Planner }
import ./planning/schedule { Schedule, rules_out }

// `dated` has the ids of the studies that have a suggested or offered date now.
pub type Forecast { studies: List<Candidate>, planner: Planner, dated: Set<Text> }

// `schedule` is the plan as it is now. `outlook` has to include the study that's asked about.
pub fn Forecast.new(outlook: Outlook, schedule: Schedule) -> Forecast {
  Forecast {
    studies: outlook.studies,
    planner: Planner(outlook.studies, outlook.arranged),
    dated: Set.of(schedule.suggested.map(visit => visit.study_id)),
  }
}

// The ids of the other studies that this visit would leave without a date. Those are the ones that
// would lose their date in the plan, and any that it would rule out by itself.
pub fn Forecast.left_without_a_date(self, visit: Visit) -> List<Text> {
  undated = @planner.undated_once_booked(visit) else []
  @studies
    .filter(study => (@dated.has(study.id) and undated.has(study.id)) or rules_out(visit, study))
    .map(study => study.id)
}
