// What the claims on `mine` mean. These compare the plan that's sent with the saved rows, and know
// nothing of how it's worked out.
part of plan

spec fn are_true_steps(
  steps: [Step],
  db: State,
  volunteer_id: Str,
  diary: Diary,
  now: Moment,
) -> Bool {
  is_in_safe_order(steps, db)
    and (every step in steps { step.timing.is_true(db, volunteer_id, step.entry.id, now) })
    and can_all_be_had(steps, db)
    and keeps_to_times(steps, db, volunteer_id, diary)
    and misses_no_date(steps, db, volunteer_id, diary, now)
}

// ## Order

spec fn spoils(db: State, spoiler_id: Str, sensitive_id: Str) -> Bool {
  db.studies.row(sensitive_id) is some(study) and study.details.spoilers.has(spoiler_id)
}

spec fn is_in_safe_order(steps: [Step], db: State) -> Bool {
  every later in 0..steps.size {
    every earlier in 0..later {
      not spoils(db, steps[earlier].entry.id, steps[later].entry.id)
    }
  }
}

spec fn is_real_loop(members: [Entry], db: State) -> Bool {
  members.size > 0 and every i, entry in members {
    spoils(db, members[next_in_loop(i, members.size)].id, entry.id)
  }
}

// ## Dates

spec fn is_shown_truly(slot: Slot, db: State, study_id: Str) -> Bool {
  db.sessions.row((study_id, slot.id)) is some(session)
    and slot.day == session.day
    and slot.time == session.time
}

// A booking is shown as it's saved, and any other date is open and clashes with no booking.
spec fn Timing.is_true(self, db: State, volunteer_id: Str, study_id: Str, now: Moment) -> Bool {
  is_booked = db.booking(volunteer_id, study_id) is not none
  match self {
    :booked(slot) => is_booked
      and db.application_of(volunteer_id, study_id)?.session_id == slot.id
      and is_shown_truly(slot, db, study_id)
    :offered(slot) | :suggested(slot) => not is_booked
      and db.could_attend(volunteer_id, study_id, slot.id, now)
      and is_shown_truly(slot, db, study_id)
    :blocked(_) | :busy | :no_dates => not is_booked
  }
}

spec fn Timing.proposed(self, db: State, study_id: Str) -> Visit? {
  if self is :offered(slot) | :suggested(slot) { db.visit_at(study_id, slot.id) } else { none }
}

spec fn Step.clashes_with(self, visit: Visit, db: State) -> Bool {
  @timing.proposed(db, @entry.id) is some(own) and visit.clash_with(own) is not none
}

spec fn can_all_be_had(steps: [Step], db: State) -> Bool {
  every i, step in steps {
    if step.timing.proposed(db, step.entry.id) is some(visit) {
      every j, other in steps { i == j or not other.clashes_with(visit, db) }
    }
  }
}

spec fn Step.is_too_close_to(self, visit: Visit, db: State, diary: Diary) -> Bool {
  @timing.proposed(db, @entry.id) is some(own) and visit.is_too_close_to(own, diary.rest())
}

// Bookings aside, each date suits the volunteer, and isn't too close to another step's.
spec fn keeps_to_times(steps: [Step], db: State, volunteer_id: Str, diary: Diary) -> Bool {
  every step in steps {
    if step.timing.proposed(db, step.entry.id) is some(visit) {
      db.suits(volunteer_id, diary, visit)
        and every other in steps { not other.is_too_close_to(visit, db, diary) }
    }
  }
}

// If a step has no date, then each that the volunteer could get, and that suits them, clashes with
// another step's or is too close to it.
spec fn misses_no_date(
  steps: [Step],
  db: State,
  volunteer_id: Str,
  diary: Diary,
  now: Moment,
) -> Bool {
  every step in steps {
    every id: Text {
      if step.timing is :blocked(_) | :busy | :no_dates
          and db.could_get(volunteer_id, step.entry.id, id, now)
          and db.visit_at(step.entry.id, id) is some(visit)
          and db.suits(volunteer_id, diary, visit) {
        any other in steps {
          other.clashes_with(visit, db) or other.is_too_close_to(visit, db, diary)
        }
      }
    }
  }
}

// ## Studies

spec fn Plan.keeps_open(self, id: Str) -> Bool {
  (any step in @steps { step.entry.id == id }) or any members in @loops {
    any entry in members { entry.id == id }
  }
}

spec fn Plan.gives_up(self, id: Str) -> Bool {
  any it in @out_of_reach { it.entry.id == id }
}
