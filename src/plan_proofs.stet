// Carries what's proved of a schedule and an outlook over to the steps that are sent.
part of plan

// Whether the timing shows the study's booking, or else what the schedule suggests for it.
spec fn Timing.is_from(
  self,
  schedule: Schedule,
  study: Candidate,
  db: State,
  volunteer_id: Str,
  now: Moment,
) -> Bool {
  match self {
    :booked(slot) => study.booked is not none
      and db.application_of(volunteer_id, study.id)?.session_id == slot.id
      and is_shown_truly(slot, db, study.id)
    :offered(slot) | :suggested(slot) => study.booked is none
      and db.is_open_date(study.id, slot.id, now)
      and is_shown_truly(slot, db, study.id)
      and db.visit_at(study.id, slot.id) is some(visit)
      and visit.study_id == study.id
      and schedule.suggested.has(visit)
    :blocked(_) | :busy | :no_dates => study.booked is none
      and every visit in schedule.suggested { visit.study_id != study.id }
  }
}

spec fn are_from(
  steps: [Step],
  schedule: Schedule,
  db: State,
  volunteer_id: Str,
  now: Moment,
) -> Bool {
  steps.size == schedule.order.size and every i, step in steps {
    step.entry.id == schedule.order[i].id
      and step.timing.is_from(schedule, schedule.order[i], db, volunteer_id, now)
  }
}

proof fn steps_are_true(
  steps: [Step],
  outlook: Outlook,
  schedule: Schedule,
  db: State,
  volunteer_id: Str,
  now: Moment,
) {
  require outlook.is_true_of(db, volunteer_id, now)
  require schedule.is_sound(outlook.studies, outlook.arranged, outlook.diary.rest())
  require are_from(steps, schedule, db, volunteer_id, now)
  claim is_in_safe_order(steps, db)
  claim every step in steps { step.timing.is_true(db, volunteer_id, step.entry.id, now) }
  claim can_all_be_had(steps, db)
  claim keeps_to_times(steps, db, volunteer_id, outlook.diary)
  claim misses_no_date(steps, db, volunteer_id, outlook.diary, now)
}
