// Plans of a few studies, which a long rest leaves few ways to do, and their warnings.
import random
import server/backend { fake_user }
import ./plan { Step }
import ./planning/clash { Visit }
import ./rows/times { Times }
import ./state { State }
import ./testing/boards {
  applies, dated_ids, empty_board, plan_of, put_session, put_study, session_at, study_page_of,
  today,
}
import ./testing/drawn { ids }
import ./testing/model { takes }

// On each of `days`, it has `count` sessions that start `apart` minutes apart, from `hour` on.
data Posted {
  id: Text,
  minutes: Int,
  spoilers: List<Text> = [],
  days: List<Int>,
  hour: Int,
  count: Int = 1,
  apart: Int = 60,
}

// Vic has a rest of 240 minutes, and shortlists the studies in this order.
fn board_of(studies: [Posted]) -> State {
  var db = empty_board()
  for it in studies {
    put_study(edit db, it.id, it.spoilers, it.minutes)
    for day in it.days {
      for later in List.filled_by(it.count, n => n * it.apart) {
        put_session(edit db, it.id, session_at(day, it.hour + later / 60, later % 60))
      }
    }
  }

  db.set_times("vic", Times { rest: 240 })
  db.set_shortlist("vic", studies.map(it => it.id))
  db
}

// Every step has a date and no warning, and Vic can be accepted for them all and have their rest.
fn expect_a_full_plan(db: State) {
  var after = copy db
  for step in plan_of(db).steps {
    if step.timing is :booked(_) { continue }
    expect step.timing is :suggested(slot) | :offered(slot)
      and takes(edit after, step.entry.id, slot.id)
    expect step.puts_at_risk.all(risk => risk.is_from_offer or risk.loss is :offered_dates)
  }
}

fn four_studies() -> List<Posted> {
  [
    Posted {
      id: "Doors",
      minutes: 30,
      spoilers: ["Rooms"],
      days: [2, 3, 4],
      hour: 12,
      count: 4,
      apart: 30,
    },
    Posted {
      id: "Hands",
      minutes: 120,
      spoilers: ["Maze"],
      days: [2, 3, 4],
      hour: 13,
      count: 4,
      apart: 30,
    },
    Posted { id: "Maze", minutes: 60, days: [2, 4], hour: 11, count: 8 },
    Posted { id: "Rooms", minutes: 120, days: [2, 3, 4], hour: 9 },
  ]
}

// Each turn takes one of those that are left.
fn four_in_order(turns: [Int]) -> List<Posted> {
  var left = four_studies(), studies = List<Posted>()
  for at in turns { studies.push(left.remove(at)) }
  studies
}

test "four studies that can all be done each get a date, whatever order they're shortlisted in" {
  db = board_of(four_in_order([each(0..4), each(0..3), each(0..2), 0]))
  expect_a_full_plan(db)
  dates = plan_of(db).steps.filter_map(step => {
    :suggested(slot) = step.timing else return none
    "{step.entry.id} {slot.day.day} {slot.time.hour}"
  })

  expect dates[..2] is ["Doors 2 12", "Hands 3 13"] | ["Hands 2 13", "Doors 3 12"]
  expect dates[2..] == ["Rooms 4 9", "Maze 4 15"]
}

test "so do they in a plan of seven, whose other three have no dates and come last" {
  undated = ["Glow", "Flow", "Gaze"].map(id => Posted { id, minutes: 60, days: [], hour: 10 })
  db = board_of(four_in_order([each(0..4), each(0..3), each(0..2), 0]) + undated)
  steps = plan_of(db).steps
  expect dated_ids(steps[..4]).sorted() == ["Doors", "Hands", "Maze", "Rooms"]
  expect steps[4..].map(step => step.entry.id) == ["Glow", "Flow", "Gaze"]
  expect steps.all(step => step.puts_at_risk.is_empty())
}

test "just those of their dates that would leave no way to do them all are warned of" {
  id = each("Doors", "Hands", "Maze", "Rooms")
  for listed in study_page_of(board_of(four_studies()), id).dates {
    (day, hour) = (listed.date.slot.day.day, listed.date.slot.time.hour)
    expect listed.rules_out.is_empty() == match id {
      "Maze" => day == 4 and hour >= 15
      "Rooms" => day == 4
      else => day < 4
    }
  }
}

test "five studies that can all be done each get a date, though none spoils another" {
  expect_a_full_plan(board_of([
    Posted { id: "Glow", minutes: 30, days: [3, 4], hour: 11, count: 4 },
    Posted { id: "Flow", minutes: 60, days: [2, 3], hour: 14, count: 6 },
    Posted { id: "Gaze", minutes: 60, days: [2, 4], hour: 9, count: 6 },
    Posted { id: "Drift", minutes: 30, days: [2, 3, 4], hour: 13 },
    Posted { id: "Reach", minutes: 120, days: [3, 4], hour: 10, count: 4 },
  ]))
}

// ## Drawn plans, against a model that tries every choice of dates

// Vic has four to six studies to book, with up to 24 dates each on three days, and has offered
// some. They're also booked for two more, so the plan can have over six in all.
fn drawn_board(edit rng: random.Rng) -> State {
  wanted = ids[..4 + rng.below(3)]
  var studies = List<Posted>()
  for n, id in wanted {
    studies.push(Posted {
      id,
      minutes: [30, 60, 120][rng.below(3)],
      spoilers: if rng.below(4) == 0 and wanted.get(n + 1 + rng.below(2)) is some(it) {
        [it]
      } else {
        []
      },
      days: [
        [2, 3, 4].list(),
        [2, 3, 4].list(),
        [2, 3].list(),
        [2, 4].list(),
        [3, 4].list(),
      ][rng.below(5)],
      hour: 9 + rng.below(7),
      count: 1 + rng.below(8),
      apart: [30, 60][rng.below(2)],
    })
  }

  studies.push(Posted { id: "early", minutes: 30, days: [2], hour: 6 })
  studies.push(Posted { id: "late", minutes: 30, days: [4], hour: 22 })
  rng.shuffle(edit studies)
  var db = board_of(studies)
  for id in wanted {
    var dates = db.open_visits(id, today()).keys()
    rng.shuffle(edit dates)
    dates.truncate(1 + rng.below(12))
    if rng.below(3) == 0 { expect applies(edit db, "vic", id, dates) }
  }

  for id in ["early", "late"] {
    expect takes(edit db, id, db.open_visits(id, today()).keys()[0])
  }

  db
}

fn can_do_both(one: Visit, other: Visit) -> Bool {
  (one.ends + 240m <= other.starts or other.ends + 240m <= one.starts)
    and (one.day < other.day or not one.spoilers.has(other.study_id))
    and (other.day < one.day or not other.spoilers.has(one.study_id))
}

// The other studies' dates that are left once Vic takes this one.
fn left_by(taken: Visit, dates: [List<Visit>]) -> List<List<Visit>> {
  dates.filter(all => not all.has(taken)).map(all => all.filter(it => can_do_both(it, taken)))
}

// Each list has one study's dates.
fn has_a_way(dates: [List<Visit>]) -> Bool {
  fewest = dates.min_by(all => all.size) else return true
  fewest.any(date => has_a_way(left_by(date, dates)))
}

fn suiting_dates(db: State, id: Str) -> List<Visit> {
  booked = db.own_visits(fake_user("vic"))
  db.open_visits(id, today()).values().filter(it => booked.all(other => can_do_both(it, other)))
}

fn expect_exact_warnings(db: State, id: Str, dates: [List<Visit>]) {
  (visits, others) = (db.open_visits(id, today()), dates.filter(all => all[0].study_id != id))
  for listed in study_page_of(db, id).dates {
    if listed.date.conflict is not none { continue }
    expect listed.rules_out.is_empty() == has_a_way(left_by(visits[listed.date.slot.id], others))
  }
}

// A study only leaves its offered dates if there's no way with those, and the others' that are
// kept.
fn expect_offers_kept(db: State, steps: [Step]) {
  for step in steps {
    if step.timing is :offered(_) or step.entry.application is none { continue }
    expect not has_a_way(steps.map(it => {
      all = suiting_dates(db, it.entry.id)
      if it != step and it.timing is not :offered(_) { return all }
      offered = it.entry.application?.offered.map(date => date.slot.day.at(date.slot.time)) else []
      all.filter(date => offered.has(date.starts))
    }))
  }
}

test "up to six studies each get a date if they can, and a warning says just when they no longer could" (
  seed: u64,
) {
  var rng = random.new(seed)
  for _ in 0..20 {
    db = drawn_board(edit rng)
    steps = plan_of(db).steps.filter(step => step.timing is not :booked(_))
    dates = steps.map(step => suiting_dates(db, step.entry.id))
    if not has_a_way(dates) { continue }
    expect_a_full_plan(db)
    expect_offers_kept(db, steps)
    for step in steps { expect_exact_warnings(db, step.entry.id, dates) }
  }
}

// If these stopped being tight, the test above would still pass.
test "the drawn plans of six studies can often all be done, and often can't" {
  var rng = random.new(1), found = List<Bool>()
  while found.size < 50 {
    db = drawn_board(edit rng)
    if db.studies.has("f") { found.push(has_a_way(ids.map(id => suiting_dates(db, id)))) }
  }

  expect 10 <= found.count(it => it) <= 40
}
