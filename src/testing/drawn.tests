// Draws small boards at random. Applications only change by the server's own code, so each board is
// one that could really come about.
import random
import server/backend { fake_user }
import ../rows/application { Status }
import ../rows/study { Study }
import ../rows/times { Busy, BusyEntry, DaysAway, Hours, Times }
import ../state { State }
import ./boards {
  applications_of, applies, books, empty_board, put_session, put_study, seen, session_at, today,
  tx_of,
}
import ./dates { clock, march }

pub const ids: List<Text> = ["a", "b", "c", "d", "e", "f"]

// A few boards of each kind, first as they're drawn and then with times for Vic.
pub fn boards(seed: u64) -> List<State> {
  var rng = random.new(seed), all = List<State>()
  for _ in 0..5 {
    all.extend([fresh_board(edit rng), board_with_a_past(edit rng), crowded_board(edit rng)])
  }

  all + all.map(db => with_times(copy db, edit rng))
}

// Vic is busy now and then, and mostly needs a rest. Some studies get an afternoon session, which
// Vic may offer or be booked for regardless, so that the rest's length matters.
pub fn with_times(take db: State, edit rng: random.Rng) -> State {
  var entries = List<BusyEntry>()
  for n in 0..rng.below(5) {
    (day, hour) = (1 + rng.below(10), 9 + rng.below(4))
    busy: Busy = if rng.below(2) == 0 {
      :away(DaysAway { first: march(day), last: march(day + rng.below(2)) })
    } else {
      :weekly(Hours { weekday: 1 + day % 7, from: clock(hour), until: clock(hour + 1) })
    }

    entries.push(BusyEntry { id: "{n}", busy })
  }

  db.set_times("vic", Times { entries, rest: [0, 1, 30, 60, 61, 240][rng.below(6)] })
  for id in ids {
    if rng.below(2) == 0 { continue }
    booked = db.own_visits(fake_user("vic")).first_where(visit => visit.day > march(1))
    afternoon =
      session_at(booked.map(visit => Int(visit.day.day)) else (2 + rng.below(4)), 12 + rng.below(3))
    if db.sessions.has((id, "{afternoon.starts}")) { continue }
    put_session(edit db, id, afternoon)
    match rng.below(4) {
      0 => _ = books(edit db, "vic", id, "{afternoon.starts}")
      1 => _ = applies(edit db, "vic", id, ["{afternoon.starts}"])
      else => {}
    }
  }

  db
}

// Every session is still to come, and nothing has been called off.
pub fn fresh_board(edit rng: random.Rng) -> State {
  var db = drawn_studies(edit rng)
  add_hopes(edit db, edit rng)
  db
}

// All the sessions are in one week, so a study's date often has to make way for another's.
pub fn crowded_board(edit rng: random.Rng) -> State {
  var db = drawn_studies(edit rng, is_crowded: true)
  add_hopes(edit db, edit rng)
  db
}

// Some sessions have begun, and some things have changed since people applied or were booked.
pub fn board_with_a_past(edit rng: random.Rng) -> State {
  var db = drawn_studies(edit rng)
  for id in ids {
    if rng.below(4) == 0 { add_past_session(edit db, edit rng, id) }
    if rng.below(4) == 0 { put_session(edit db, id, session_at(1, 13)) }
  }

  add_hopes(edit db, edit rng)
  for id in ids {
    if rng.below(4) == 0 and db.upcoming_sessions(id, today()).last() is some((date, _)) {
      _ = books(edit db, "vic", id, date)
    }
  }

  for id in ids { add_upset(edit db, edit rng, id) }
  db
}

// The days and hours are few, so that sessions often overlap.
fn drawn_studies(edit rng: random.Rng, is_crowded: Bool = false) -> State {
  var db = empty_board(), ranked = copy ids
  rng.shuffle(edit ranked)
  (days, spoiler_odds) = (3 + rng.below(12), if is_crowded { 6 } else { 3 })
  for rank, id in ranked {
    // Most spoilers have a higher rank, which makes long chains and only a few loops.
    var spoilers = List<Text>()
    for other_rank, other in ranked {
      if other != id and rng.below(if other_rank > rank { spoiler_odds } else { 20 }) == 0 {
        spoilers.push(other)
      }
    }

    put_study(edit db, id, spoilers, minutes: 60 + 30 * rng.below(2))
    for _ in 0..rng.below(6) {
      day = if is_crowded { rng.below(5) } else { rank + rng.below(days) }
      put_session(edit db, id, session_at(2 + day, 10 + rng.below(2)))
    }
  }

  db
}

// Gives Vic a shortlist, some applications and a few bookings. Wen fills a few sessions.
fn add_hopes(edit db: State, edit rng: random.Rng) {
  var liked = copy ids
  rng.shuffle(edit liked)
  db.set_shortlist("vic", liked[rng.below(4)..])
  for id in ids {
    var dates = db.upcoming_sessions(id, today()).map(it => it.0)
    rng.shuffle(edit dates)
    dates.truncate(1 + rng.below(2))
    if rng.below(3) == 0 { _ = applies(edit db, "vic", id, dates) }
    if rng.below(8) == 0 and dates.first() is some(date) {
      _ = books(edit db, if rng.below(2) == 0 { "vic" } else { "wen" }, id, date)
    }

    if rng.below(12) == 0 { db.studies.put(id, Study { ..db.study(id), is_open: false }) }
  }
}

// It was yesterday or this morning, and may have begun this instant. Vic applied a week ago.
fn add_past_session(edit db: State, edit rng: random.Rng, id: Str) {
  (session, last_week) = (session_at(rng.below(2), 10 + rng.below(3)), today() - 168h)
  put_session(edit db, id, session)
  if rng.below(5) == 0 {
    _ = applies(edit db, "vic", id, db.upcoming_sessions(id, last_week).map(it => it.0), last_week)
  } else if books(edit db, "vic", id, "{session.starts}", last_week) {
    // Rae may not have said yet who came, or may have corrected it.
    for _ in 0..rng.below(3) {
      _ = db.record_attendance(tx_of("rae"), seen(db, "vic", id), rng.below(3) == 0)
    }
  }
}

// A spoiler that's named here is most often one that Vic is booked for already. This does nothing
// if what it draws is refused.
fn add_upset(edit db: State, edit rng: random.Rng, id: Str) {
  var study = db.study(id)
  booked = db.own_visits(fake_user("vic")).map(visit => visit.study_id)
  other = booked.get(rng.below(booked.size + 1)) else ids[rng.below(ids.size)]
  offered = db.own_application(fake_user("vic"), id)?.offered.first()
  {
    match (rng.below(10), offered) {
      (0 | 1, some(date)) => db.cancel_session(tx_of("rae"), id, date)
      (2, some(_)) => db.turn_down(tx_of("rae"), seen(db, "vic", id), "")
      (3, some(_)) => db.withdraw(tx_of("vic"), seen(db, "vic", id))
      (4, _) => study.details.minutes = 150
      (5..=7, _) if other != id and not study.details.spoilers.has(other) =>
        study.details.spoilers.push(other)
      else => {}
    }
  } catch _ {
    return
  }

  db.studies.put(id, study)
}

// If the boards stopped having one of these, the tests that use them would still pass.
test "the boards with a past often have each thing that can befall an application" {
  var rng = random.new(1), found = List<Text>()
  for _ in 0..200 {
    for sent in applications_of(board_with_a_past(edit rng)) {
      found.push(sent.standing.status.name)
      if sent.standing.status is :accepted and sent.has_begun { found.push("begun") }
      if sent.standing.status is :waiting and sent.offered.is_empty() { found.push("lapsed") }
      if sent.reply == "The session was canceled." { found.push("session canceled") }
      if sent.conflict?.contains("spoil") == true { found.push("spoiler named later") }
    }
  }

  kinds: List<Text> = ["begun", "lapsed", "session canceled", "spoiler named later"]
  all = kinds + Status.all.map(status => Text(status.name))
  expect all.filter(kind => found.count(it => it == kind) < 10) == []
}

test "the boards with times often have offers and bookings that don't suit, for either reason" {
  var rng = random.new(1), found = List<Text>()
  for _ in 0..300 {
    db = with_times(board_with_a_past(edit rng), edit rng)
    for sent in applications_of(db) {
      if sent.unsuitable is some(why) { found.push("booked: {why}") }
      if sent.standing.status is not :waiting { continue }
      for why in sent.offered.filter_map(date => date.unsuitable) { found.push("offered: {why}") }
    }
  }

  kinds = ["booked: You're busy", "booked: Too close", "offered: You're busy", "offered: Too close"]
  expect kinds.filter(kind => found.count(it => it.starts_with(kind)) < 10) == []
}
