// On drawn boards, tries to move each of Vic's bookings to each date, and compares what happens
// with the words of NOTES.md.
import random
import server/backend { fake_user }
import ./rows/application { Application }
import ./state { State }
import ./testing/boards { accepts, applies, seen, today, tx_of }
import ./testing/drawn
import ./testing/model { clashes }

// Vic offers most of the dates that they can, and only then is booked, so some come to clash.
fn with_bookings(take db: State, edit rng: random.Rng) -> State {
  for id in drawn.ids {
    dates =
      db.open_visits(id, today()).keys().filter(it => rng.below(4) > 0 and not clashes(db, id, it))
    _ = applies(edit db, "vic", id, dates)
  }

  for id in drawn.ids {
    offered = db.own_application(fake_user("vic"), id)?.offered else continue
    _ = accepts(edit db, "vic", id, offered[rng.below(offered.size)])
  }

  db
}

type Outcome = moved | not_to_come | same_date | gone | full | not_offered | clashes

// Every session here has one place.
fn expected(db: State, id: Str, booking: Application, session_id: Str) -> Outcome {
  if booking.status is not :accepted or (db.session_of(id, booking) else never).starts <= today() {
    return :not_to_come
  }

  wanted = db.sessions.get((id, session_id)) else never
  if booking.session_id == session_id { return :same_date }
  if wanted.is_canceled or wanted.starts <= today() { return :gone }
  if db.own_application(fake_user("wen"), id)?.session_id == session_id { return :full }
  if not booking.offered.has(session_id) { return :not_offered }
  if clashes(db, id, session_id) { :clashes } else { :moved }
}

fn check_moves(db: State, id: Str) -> List<Outcome> {
  booking = db.own_application(fake_user("vic"), id) else return []
  db.sessions.all().under(id).keys().map(((_, session_id)) => {
    outcome = expected(db, id, booking, session_id)
    var after = copy db
    expect (after.move_booking(tx_of("rae"), seen(db, "vic", id), session_id) succeeds)
      == (outcome is :moved)
    expect after.own_application(fake_user("vic"), id)
      == if outcome is :moved {
        Application { ..booking, session_id, moves: 1 }
      } else {
        copy booking
      }

    outcome
  })
}

fn check_boards(seed: u64) -> List<Outcome> {
  var rng = random.new(seed), found = List<Outcome>()
  for board in drawn.boards(seed) {
    db = with_bookings(copy board, edit rng)
    for id in drawn.ids { found.extend(check_moves(db, id)) }
  }

  found
}

test "a booking is moved just when there's nothing against it, and only its date changes" (
  seed: u64,
) {
  _ = check_boards(seed)
}

// If the boards stopped having one of these, the test above would still pass.
test "the boards often have each thing that can be against a move" {
  found = [1, 2, 3, 4, 5].flat_map(seed => check_boards(u64(seed)))
  expect Outcome.all.filter(kind => found.count(it => it == kind) < 10) == []
}
