// Which mails a slow relay takes, and in what order.
import random
import server/scenarios { Checkpoint, OutgoingCall, TestClient, checkpoint, set_peer, wait }
import ./board
import ./main { play }
import ./rows/study { Details }
import ./testing/accounts { joined }
import ./testing/bookings { accepting, applying_now, book, moving, turning_down, withdraw_from }
import ./testing/cast { Cast }
import ./testing/lab { add_session, edit_study, post_study }

with scenarios

// From `at` on, in milliseconds, the relay waits this long before it takes each mail that it's
// sent.
data Spell { at: Int, delay: Duration }

fn slow_down(edit spells: List<Spell>, delay: Duration) {
  set_peer("smtp", :slow(delay), optional: true)
  spells.push(Spell { at: scenarios.now(), delay })
}

fn taken_at(mail: OutgoingCall, spells: [Spell]) -> Int {
  spell = spells.last_where(it => it.at <= mail.at) else never
  mail.at + spell.delay.ms()
}

// The step that each mail about the study tells of, in the order that the relay took them.
fn steps_told(name: Str, title: Str, since: Checkpoint, spells: [Spell]) -> List<Int> {
  since.outgoing_calls("MAIL {name}@example.com")
    .filter(mail => mail.body.contains("“{title}”"))
    .sorted_by(mail => taken_at(mail, spells))
    .map(mail => mail.body.cut('#').1?.first_bytes(2).to_int() else never)
}

// Takes the application one step on, and returns whether that's mailed. Its mail has "#{step}".
fn advance(
  rae: TestClient,
  volunteer: TestClient,
  id: Str,
  step: Int,
  edit rng: random.Rng,
) -> Bool {
  edit_study(rae, id, saved => Details { ..saved, place: "#{step}" })
  page = volunteer.send(Server.board.study(id))
  dates = page.dates.map(it => it.date.slot.id)
  if page.application?.standing.status is not some(:waiting | :accepted) {
    volunteer.send(applying_now(volunteer, id, dates))
    return false
  }

  sent = page.application else never
  match (rng.below(6), sent.booked) {
    (0, _) => {
      withdraw_from(volunteer, id)
      return false
    }
    (1, _) => rae.send(turning_down(volunteer, id, "#{step}"))
    (_, none) => rae.send(accepting(volunteer, id, dates[0]))
    (_, some(slot)) => rae.send(moving(volunteer, id, dates.filter(it => it != slot.id)[0]))
  }

  true
}

test "however slow the relay is, my mails about a study come in order, and end with the last answer" {
  set_time_limit(120s)
  seed = each(0..6)
  play(() => {
    Cast { rae, vic, doors, .. } = Cast()
    (maze, wen) = (post_study(rae, "Maze"), joined("wen"))
    for (id, day) in [(doors, 2), (doors, 9), (maze, 3), (maze, 10)] {
      _ = add_session(rae, id, day, places: 2)
    }

    pairs = [("vic", vic, "Doors", doors), ("vic", vic, "Maze", maze), ("wen", wen, "Doors", doors)]
    var rng = random.new(u64(seed))
    var spells = List<Spell>()
    var last_answers: List<Int?> = [none, none, none]
    since = checkpoint()
    for step in 10..50 {
      slow_down(edit spells, [1ms, 1ms, 8s, 30s, 5m][rng.below(5)])
      at = rng.below(pairs.size)
      is_mailed = advance(rae, pairs[at].1, pairs[at].3, step, edit rng)
      last_answers[at] = if is_mailed { step } else { none }
      wait([1s, 4s, 70s][rng.below(3)])
    }

    wait(15m)
    for at, (name, _, title, _) in pairs {
      told = steps_told(name, title, since, spells)
      expect told == told.sorted() and Set.of(told).size == told.size
      expect last_answers[at] is none or told.last() == last_answers[at]
    }
  })
}

test "even 20 slow mails hold up nobody else's, however long they take" {
  (count, since_then) = (each(1, 20), each(1s, 5m, 11m))
  play(() => {
    (Cast { rae, vic, doors, .. }, wen) = (Cast(), joined("wen"))
    set_peer("smtp", :stall)
    for day in 2..2 + count {
      id = post_study(rae, "Study {day}")
      book(rae, vic, id, add_session(rae, id, day))
    }

    wait(since_then)
    set_peer("smtp", :ok)
    since = checkpoint()
    book(rae, wen, doors, add_session(rae, doors, 2))
    wait(1s)
    expect since.outgoing_calls("MAIL wen@example.com").size == 1
  })
}
