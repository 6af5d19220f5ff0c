// On drawn boards, compares each date's warnings with what really happens if the volunteer applies
// for that date and is accepted. It knows nothing of how the warnings are worked out.
import random
import server/backend { fake_user }
import ./plan { Plan, Risk, Step }
import ./state { State }
import ./testing/boards {
  accepts, books, dated_ids, empty_board, offered_ids, plan_of, put_study, session_at,
  study_page_of, today,
}
import ./testing/drawn { ids }
import ./testing/model { suits }

// The board once Vic has been accepted for this date, or none if they couldn't be.
fn once_accepted(db: State, id: Str, session_id: Str) -> State? {
  var after = copy db
  if books(edit after, "vic", id, session_id) { after } else { none }
}

fn can_be_done(db: State, id: Str) -> Bool {
  db.upcoming_sessions(id, today()).any(it => once_accepted(db, id, it.0) is not none)
}

fn has_a_date_that_suits(db: State, id: Str) -> Bool {
  db.upcoming_sessions(id, today())
    .any(it => suits(db, id, it.0) and once_accepted(db, id, it.0) is not none)
}

fn unbooked(of: Plan) -> List<Text> {
  entries = of.steps.map(step => step.entry) + of.loops.flat_map(members => members)
  entries.filter(it => it.application?.standing.status != :accepted).map(it => it.id)
}

// The studies that being accepted for `id` has left without a date.
fn left_without_a_date(before: State, after: State, id: Str) -> List<Text> {
  (was, now) = (plan_of(before), plan_of(after))
  ids.filter(other => {
    if other == id or not unbooked(was).has(other) { return false }
    if dated_ids(was.steps).has(other) { return not dated_ids(now.steps).has(other) }
    if has_a_date_that_suits(before, other) { return not has_a_date_that_suits(after, other) }
    before.study(other).details.spoilers.has(id)
  })
}

// Whether Vic's application, as it stands, could be accepted for some date.
fn could_be_accepted(db: State, id: Str) -> Bool {
  db.upcoming_sessions(id, today()).any(((session_id, _)) => {
    var trial = copy db
    accepts(edit trial, "vic", id, session_id)
  })
}

// The studies whose applications have come to nothing, now that Vic is accepted for `id`.
fn applications_undone(before: State, after: State, id: Str) -> List<Text> {
  ids.filter(
    other => other != id
      and could_be_accepted(before, other)
      and not could_be_accepted(after, other)
  )
}

// What being accepted for one date really costs.
data Cost { session_id: Text, lost: List<Text>, undone: List<Text> }

fn expect_true_warnings(db: State) {
  for id in ids {
    var costs = List<Cost>()
    for listed in study_page_of(db, id).dates {
      session_id = listed.date.slot.id
      after = once_accepted(db, id, session_id) else continue
      lost = left_without_a_date(db, after, id)
      undone = applications_undone(db, after, id).filter(it => not lost.has(it))
      expect listed.rules_out.map(it => it.id).sorted() == lost
      expect listed.rules_out_offers.map(it => it.id).sorted() == undone
      costs.push(Cost { session_id, lost, undone })
    }

    if plan_of(db).steps.first_where(it => it.entry.id == id) is some(step) {
      expect_true_risks(step, costs)
    }
  }
}

// The plan speaks for the dates that were offered and the one that it suggests, and names each
// study once, for the worse of its losses.
fn expect_true_risks(step: Step, costs: [Cost]) {
  offered = costs.filter(it => offered_ids(step).has(it.session_id))
  all = offered + costs.filter(it => step.timing is :suggested(slot) and slot.id == it.session_id)
  expected = ids.filter_map(id => {
    if all.any(it => it.lost.has(id)) {
      return Risk {
        id,
        title: id,
        loss: :every_date,
        is_from_offer: offered.any(it => it.lost.has(id)),
      }
    }

    if not all.any(it => it.undone.has(id)) { return none }
    Risk {
      id,
      title: id,
      loss: :offered_dates,
      is_from_offer: offered.any(it => it.undone.has(id)),
    }
  })

  expect step.puts_at_risk.sorted_by(it => it.id) == expected
}

test "a date's warnings name just the studies that being accepted for it would cost" (seed: u64) {
  var rng = random.new(seed)
  for _ in 0..5 {
    expect_true_warnings(drawn.fresh_board(edit rng))
    expect_true_warnings(drawn.crowded_board(edit rng))
  }
}

test "so do they once sessions have begun, been missed or been canceled, and studies been edited" (
  seed: u64,
) {
  var rng = random.new(seed)
  for _ in 0..5 { expect_true_warnings(drawn.board_with_a_past(edit rng)) }
}

test "so do they around my times, whether or not the date itself suits me" (seed: u64) {
  var rng = random.new(seed)
  for _ in 0..3 {
    for db in [
      drawn.fresh_board(edit rng),
      drawn.crowded_board(edit rng),
      drawn.board_with_a_past(edit rng),
    ] {
      expect_true_warnings(drawn.with_times(copy db, edit rng))
    }
  }
}

// The drawn boards seldom have this tie. Studies c and d want the same hour, and each has to follow
// one of a and b. Once both of those are booked, their order in the plan decides who gets it.
test "a study that isn't in the plan yet is given the place in it that it would really have" {
  var db = empty_board()
  for (id, day) in [("a", 2), ("b", 3), ("c", 9), ("d", 9), ("e", 20), ("f", 21)] {
    spoilers: List<Text> = match id {
      "a" => ["c"]
      "b" => ["d"]
      else => []
    }

    put_study(edit db, id, spoilers)
    db.sessions.insert((id, "only"), session_at(day, 10))
  }

  db.set_shortlist("vic", ["c", "d"])
  (booked, other) = each(("a", "b"), ("b", "a"))
  expect books(edit db, "vic", booked, "only")
  page = study_page_of(db, other)
  expect page.dates[0].rules_out.map(it => it.id).join("") == if other == "a" { "" } else { "d" }
  expect_true_warnings(db)
}

test "a study's page names each study that it spoils and that the volunteer could still go to" (
  seed: u64,
) {
  for db in drawn.boards(seed) {
    to_come =
      db.own_visits(fake_user("vic")).filter(it => it.starts > today()).map(it => it.study_id)
    for sensitive in to_come + ids.filter(id => can_be_done(db, id)) {
      for spoiler in db.study(sensitive).details.spoilers {
        expect study_page_of(db, spoiler).spoils.any(it => it.id == sensitive)
      }
    }
  }
}
