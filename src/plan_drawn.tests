// On drawn boards, follows the plan by really applying for its dates and being accepted. It knows
// nothing of how the plan is worked out. Vic only takes a date if it suits them.
import random
import server/backend { fake_user }
import ./plan { Step }
import ./rows/times { Times }
import ./state { State }
import ./testing/boards { accepts, date_of, dated_ids, offered_ids, plan_of, seen, today, tx_of }
import ./testing/drawn
import ./testing/model { clashes, is_busy, suits, takes }

// The board once Vic has been booked for each step's date.
fn once_followed(db: State, steps: [Step]) -> State {
  var after = copy db
  for step in steps {
    if date_of(step) is some(date) { expect takes(edit after, step.entry.id, date) }
  }

  after
}

fn expect_true_plan(db: State, edit rng: random.Rng) {
  var steps = plan_of(db).steps
  rng.shuffle(edit steps)
  after = once_followed(db, steps)
  for step in steps {
    if step.timing is not :blocked(_) | :busy | :no_dates { continue }
    for (session_id, _) in db.upcoming_sessions(step.entry.id, today()) {
      var trial = copy after
      expect not takes(edit trial, step.entry.id, session_id)
    }
  }
}

test "a plan's dates can all be had, in any order, and then no study that it left out has one" (
  seed: u64,
) {
  var rng = random.new(seed)
  for _ in 0..10 {
    expect_true_plan(drawn.fresh_board(edit rng), edit rng)
    expect_true_plan(drawn.board_with_a_past(edit rng), edit rng)
    expect_true_plan(drawn.crowded_board(edit rng), edit rng)
  }

  for db in drawn.boards(seed) { expect_true_plan(db, edit rng) }
}

// Tries every way of booking Vic for all of these studies, without changing their application to
// any that's in `as_offered`.
fn can_all_be_done(db: State, ids: [Text], as_offered: [Text] = []) -> Bool {
  id = ids.first() else return true
  db.upcoming_sessions(id, today()).any(((session_id, _)) => {
    var after = copy db
    is_booked = if as_offered.has(id) {
      suits(db, id, session_id) and accepts(edit after, "vic", id, session_id)
    } else {
      takes(edit after, id, session_id)
    }

    is_booked and can_all_be_done(after, ids[1..], as_offered)
  })
}

fn expect_no_needless_loss(db: State) {
  steps = plan_of(db).steps
  dated = dated_ids(steps)
  for step in steps {
    if step.timing is :blocked(_) | :busy | :no_dates {
      expect not can_all_be_done(db, [step.entry.id] + dated)
    }
  }
}

test "a study only goes without a date if no other dates for the rest would make room" (seed: u64) {
  for db in drawn.boards(seed) { expect_no_needless_loss(db) }
}

fn expect_earliest_dates(db: State) {
  steps = plan_of(db).steps
  for step in steps {
    own = date_of(step) else continue
    after = once_followed(db, steps.filter(other => other != step))
    for (session_id, _) in db.upcoming_sessions(step.entry.id, today()) {
      if session_id == own { break }
      if step.timing is :offered(_) and not offered_ids(step).has(session_id) { continue }
      var trial = copy after
      expect not takes(edit trial, step.entry.id, session_id)
    }
  }
}

test "no study could have an earlier date, unless it left those that were offered" (seed: u64) {
  for db in drawn.boards(seed) { expect_earliest_dates(db) }
}

fn expect_no_needless_change(db: State) {
  steps = plan_of(db).steps
  dated = dated_ids(steps)
  kept = steps.filter(step => step.timing is :offered(_)).map(step => step.entry.id)
  for step in steps {
    date = date_of(step) else continue
    expect (step.timing is :offered(_)) == offered_ids(step).has(date)
    if step.timing is :suggested(_) and not offered_ids(step).is_empty() {
      expect not can_all_be_done(db, dated, as_offered: kept + [step.entry.id])
    }
  }
}

test "a date is marked as applied for if it was, and is only another if a study would be lost" (
  seed: u64,
) {
  for db in drawn.boards(seed) { expect_no_needless_change(db) }
}

// The board once Vic has withdrawn from these bookings, or has missed any that have begun.
fn without_bookings(db: State, ids: [Text]) -> State {
  var after = copy db
  for visit in db.own_visits(fake_user("vic")) {
    if not ids.has(visit.study_id) { continue }
    booking = seen(db, "vic", visit.study_id)
    if visit.starts > today() {
      after.withdraw(tx_of("vic"), booking)
    } else {
      _ = after.record_attendance(tx_of("rae"), booking, false)
    }
  }

  after
}

// Whether the step has dates, and each is one that Vic offered, is busy for and has a clash with.
fn has_only_clashing_offers(db: State, step: Step) -> Bool {
  (id, offered) = (step.entry.id, offered_ids(step))
  dates = db.open_visits(id, today()).keys().filter(it => db.study(id).is_open or offered.has(it))
  not dates.is_empty()
    and dates.all(it => offered.has(it) and is_busy(db, id, it) and clashes(db, id, it))
}

fn expect_fair_blame(db: State) {
  steps = plan_of(db).steps
  booked = once_followed(db, steps)
  var unbooked = without_bookings(booked, drawn.ids)
  unbooked.set_times("vic", Times {})
  for step in steps {
    id = step.entry.id
    if step.timing is not :booked(_) and has_only_clashing_offers(db, step) {
      :blocked(others) = step.timing else panic("the plan should name the clash")
      var freed = without_bookings(db, others.map(it => it.id))
      freed.set_times("vic", Times {})
      expect can_all_be_done(freed, [id])
      continue
    }

    match step.timing {
      :blocked(others) =>
        expect can_all_be_done(without_bookings(booked, others.map(it => it.id)), [id])
      :busy => {
        expect can_all_be_done(unbooked, [id])
        expect not can_all_be_done(without_bookings(booked, drawn.ids), [id])
      }
      :no_dates => expect not can_all_be_done(unbooked, [id])
      else => {}
    }
  }
}

test "giving up the studies that the plan blames frees a date, if anything could" (seed: u64) {
  for db in drawn.boards(seed) { expect_fair_blame(db) }
}
