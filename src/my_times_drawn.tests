// On drawn boards, compares what's said not to suit a volunteer with the model in
// testing/model.tests.
import ./applications { OpenDate }
import ./state { State }
import ./testing/boards { applications_of, plan_of, study_page_of, today }
import ./testing/drawn
import ./testing/model { clashes, is_busy, suits, takes }

fn expect_true_reason(db: State, id: Str, session_id: Str, why: Text?) {
  expect (why is none) == suits(db, id, session_id)
  expect (why == "You're busy then.") == is_busy(db, id, session_id)
}

fn expect_true_date(db: State, id: Str, date: OpenDate) {
  expect (date.conflict is not none) == clashes(db, id, date.slot.id)
  if date.conflict is none {
    expect_true_reason(db, id, date.slot.id, date.unsuitable)
  } else {
    expect date.unsuitable is none
  }
}

test "what doesn't suit has a reason, unless it's a date that clashes, and the chart has none of it" (
  seed: u64,
) {
  for db in drawn.boards(seed) {
    for id in drawn.ids {
      for listed in study_page_of(db, id).dates { expect_true_date(db, id, listed.date) }
    }

    for sent in applications_of(db) {
      id = sent.standing.study_id
      for date in sent.offered { expect_true_date(db, id, date) }
      if sent.standing.status is :accepted and not sent.has_begun and sent.booked is some(slot) {
        expect_true_reason(db, id, slot.id, sent.unsuitable)
      } else {
        expect sent.unsuitable is none
      }
    }

    for step in plan_of(db).steps {
      open = db.upcoming_sessions(step.entry.id, today()).filter(((session_id, _)) => {
        var trial = copy db
        takes(edit trial, step.entry.id, session_id)
      })

      expect step.open_days == open.map(it => it.1.day)
    }
  }
}
