// Plans of a few studies, which a long rest leaves few ways to do.
import time
import server/backend { fake_user }
import ./board
import ./drawn { add_session, session_at, takes, today, utc }
import ./plan { Step }
import ./rows/session { Session }
import ./rows/study { Details, Study }
import ./rows/times { Times }
import ./state { State, empty_state }
import ./studies { study_details }

// On each of `days`, it has `count` sessions that start `apart` minutes apart, from `hour` on.
data Posted {
  id: Text,
  minutes: Int,
  spoilers: List<Text> = [],
  days: List<Int>,
  hour: Int,
  count: Int = 1,
  apart: Int = 60,
}

// Vic has a rest of 240 minutes, and shortlists the studies in this order.
fn board_of(studies: [Posted]) -> State {
  var db = empty_state()
  for it in studies {
    details = Details { ..study_details(it.id, it.spoilers), minutes: it.minutes }
    db.studies.insert(it.id, Study { researcher_id: "rae", details })
    for day in it.days {
      first = session_at(day, it.hour)
      for later in List.filled_by(it.count, n => n * it.apart) {
        at = time.TimeOfDay.of(it.hour + later / 60, later % 60, 0) else never
        add_session(edit db, it.id, Session { ..first, time: at, starts: first.day.at(at) })
      }
    }
  }

  db.set_times("vic", Times { rest: 240 })
  db.set_shortlist("vic", studies.map(it => it.id))
  db
}

fn steps_of(db: State) -> List<Step> { plan.mine(fake_user("vic"), db, today(), utc()).steps }

// Every step has a date and no warning, and Vic can be accepted for them all and have their rest.
fn expect_a_full_plan(db: State) {
  var after = copy db
  for step in steps_of(db) {
    if step.timing is :booked(_) { continue }
    expect step.timing is :suggested(slot) | :offered(slot)
      and takes(edit after, step.entry.id, slot.id)
    expect step.puts_at_risk.all(risk => risk.is_from_offer or risk.loss is :offered_dates)
  }
}

fn four_studies() -> List<Posted> {
  [
    Posted {
      id: "Doors",
      minutes: 30,
      spoilers: ["Rooms"],
      days: [2, 3, 4],
      hour: 12,
      count: 4,
      apart: 30,
    },
    Posted {
      id: "Hands",
      minutes: 120,
      spoilers: ["Maze"],
      days: [2, 3, 4],
      hour: 13,
      count: 4,
      apart: 30,
    },
    Posted { id: "Maze", minutes: 60, days: [2, 4], hour: 11, count: 8 },
    Posted { id: "Rooms", minutes: 120, days: [2, 3, 4], hour: 9 },
  ]
}

test "four studies that can all be done each get a date, whatever order they're shortlisted in" {
  var left = four_studies(), studies = List<Posted>()
  for at in [each(0..4), each(0..3), each(0..2), 0] { studies.push(left.remove(at)) }
  db = board_of(studies)
  expect_a_full_plan(db)
  dates = steps_of(db).filter_map(step => {
    :suggested(slot) = step.timing else return none
    "{step.entry.id} {slot.day.day} {slot.time.hour}"
  })

  expect dates[..2] is ["Doors 2 12", "Hands 3 13"] | ["Hands 2 13", "Doors 3 12"]
  expect dates[2..] == ["Rooms 4 9", "Maze 4 15"]
}

test "just those of their dates that would leave no way to do them all are warned of" {
  id = each("Doors", "Hands", "Maze", "Rooms")
  for choice in board.study(fake_user("vic"), board_of(four_studies()), today(), utc(), id).dates {
    (day, hour) = (choice.date.slot.day.day, choice.date.slot.time.hour)
    expect choice.rules_out.is_empty() == match id {
      "Maze" => day == 4 and hour >= 15
      "Rooms" => day == 4
      else => day < 4
    }
  }
}

test "five studies that can all be done each get a date, though none spoils another" {
  expect_a_full_plan(board_of([
    Posted { id: "Glow", minutes: 30, days: [3, 4], hour: 11, count: 4 },
    Posted { id: "Flow", minutes: 60, days: [2, 3], hour: 14, count: 6 },
    Posted { id: "Gaze", minutes: 60, days: [2, 4], hour: 9, count: 6 },
    Posted { id: "Drift", minutes: 30, days: [2, 3, 4], hour: 13 },
    Posted { id: "Reach", minutes: 120, days: [3, 4], hour: 10, count: 4 },
  ]))
}
