// A researcher moves a booking to another date.
import calls { Seen }
import tasks
import server/scenarios { TestClient, checkpoint, kill, last_as_reply, set_peer, start, wait }
import ./applicants
import ./main { play }
import ./people
import ./studies
import ./testing/accounts { joined, signed_in }
import ./testing/bookings {
  accepting, application_to, applying, book, moving, record, turning_down, withdraw_from,
  withdrawing,
}
import ./testing/cast { Booked }
import ./testing/dates { wait_until }
import ./testing/lab { add_session, post_study, set_pay }
import ./testing/mailbox { news_for, news_once_mail_is_back }
import ./testing/secrets { go_away }

with scenarios

// Also checks that the call changes nothing and mails nobody.
fn Booked.refusal(self, by: TestClient, call: calls.ExportCall<()>) -> Text {
  wait(10s)
  (lines, taken, since) = (@rae.send(Server.applicants.list(@doors)), @taken(), checkpoint())
  by.send(call) catch e {
    expect @rae.send(Server.applicants.list(@doors)) == lines and @taken() == taken
    expect news_for("vic", since) + news_for("wen", since) == []
    return e.message
  }

  panic("it should have been refused")
}

fn Booked.why_not(self, session_id: Str) -> Text {
  @refusal(@rae, moving(@vic, @doors, session_id))
}

fn moved(from: Str, to: Str) -> Text {
  "Your booking for “Doors” on 2027-03-{from} at 10:00 has moved. It's now on 2027-03-{to} at 10:00."
}

test "a move frees the old place and takes the new one, sends one mail, and can be undone" {
  play(() => {
    (scene, since) = (Booked(), checkpoint())
    scene.move_to(scene.ninth)
    expect news_for("vic", since) == [moved("02", "09")]
    mails = since.outgoing_calls("MAIL vic@example.com")
    expect mails[0].header("Subject") == "Your booking has moved"
    expect last_as_reply(mails).body.lines()[1] == "Where: Room 1"
    for _ in 0..2 {
      expect scene.day() == 9 and scene.taken() == [0, 1, 0]
      kill()
      start([])
    }

    scene.move_to(scene.second)
    expect scene.day() == 2 and scene.taken() == [1, 0, 0]
    expect news_for("vic", since) == [moved("02", "09"), moved("09", "02")]
  })
}

test "a moved booking keeps its pay and note, even on a closed study, and outlasts its old date" {
  play(() => {
    (scene, since) = (Booked(), checkpoint())
    Booked { rae, vic, doors, .. } = scene
    set_pay(rae, doors, each(15.00, 25.00))
    rae.send(Server.studies.close(doors))
    scene.move_to(scene.sixteenth)
    scene.cancel(scene.second)
    expect scene.day() == 16 and application_to(vic, doors).pay == 20.00
    expect rae.send(Server.applicants.list(doors)).map(it => (it.pay, it.note))
      == [(20.00, "I wear glasses.")]
    expect news_for("vic", since) == [moved("02", "16")]
  })
}

test "a move's mail replaces one that hasn't gone out, and a refused move doesn't" {
  play(() => {
    scene = Booked()
    set_peer("smtp", :down)
    scene.move_to(scene.ninth)
    scene.move_to(scene.sixteenth)
    expect scene.move_to(scene.sixteenth) fails _
    expect news_once_mail_is_back("vic") == [moved("09", "16")]
  })
}

test "a move needs another date of the study that was offered, has a place and is still to come" {
  play(() => {
    scene = Booked()
    Booked { rae, doors, .. } = scene
    book(rae, joined("wen"), doors, scene.ninth)
    scene.cancel(scene.sixteenth)
    expect scene.why_not(scene.ninth) == "That session is full."
    expect scene.why_not(scene.sixteenth) == "That session has been canceled."
    expect scene.why_not(scene.second) == "They're already booked for that date."
    for id in [add_session(rae, post_study(rae, "Hands"), 9), add_session(rae, doors, 23)] {
      expect scene.why_not(id) == "They didn't offer that date."
    }
  })
}

test "a booking isn't moved back to a date that has begun" {
  play(() => {
    scene = Booked()
    scene.move_to(scene.ninth)
    wait_until(2, hour: 10)
    expect scene.why_not(scene.second) == "That session has already begun."
  })
}

test "only the study's researcher moves a booking, and only before it has begun" {
  play(() => {
    (scene, wen) = (Booked(), joined("wen"))
    Booked { rae, sam, vic, doors, ninth, .. } = scene
    wen.send(applying(doors, [ninth]))
    vic_id = application_to(vic, doors).standing.volunteer_id
    for other in [copy sam, copy wen, copy vic, signed_in("admin")] {
      expect scene.refusal(other, moving(vic, doors, ninth)) == "That's someone else's study."
      expect other.send(Server.applicants.other_dates(doors, vic_id)) fails e
        and e.kind is :forbidden
    }

    expect scene.refusal(rae, moving(wen, doors, ninth)) == "They aren't booked."
    wait_until(2, hour: 10)
    expect scene.move_to(ninth) fails e and e.message == "Their session has already begun."
    for did_attend in [true, false] {
      record(rae, vic, doors, did_attend)
      expect scene.why_not(ninth) == "Their session has already begun."
    }
  })
}

test "a move that would spoil or overlap another booking is refused, without naming that" {
  kind = each("is spoiled", "spoils", "overlaps")
  play(() => {
    scene = Booked()
    Booked { sam, vic, doors, rooms, .. } = scene
    (barred, other) = (scene.ninth, scene.sixteenth)
    match kind {
      "is spoiled" => book(sam, vic, rooms, add_session(sam, rooms, 9, hour: 16))
      "spoils" => {
        scene.move_to(other)
        maze = post_study(sam, "Maze", [doors])
        book(sam, vic, maze, add_session(sam, maze, 9, hour: 8))
      }
      else => {
        maze = post_study(sam, "Maze")
        book(sam, vic, maze, add_session(sam, maze, 9))
      }
    }

    expect scene.why_not(barred)
      == "They can't be booked then, since it would clash with another study that they've joined. They can see which."
  })
}

test "a disabled volunteer isn't moved, but one who is busy then is" {
  play(() => {
    scene = Booked()
    Booked { rae, vic, doors, .. } = scene
    go_away(vic, 9, 9)
    scene.move_to(scene.ninth)
    booking = application_to(vic, doors)
    expect booking.unsuitable == "You're busy then."

    signed_in("admin").send(Server.people.set_disabled(booking.standing.volunteer_id, true))
    expect scene.refusal(rae, Server.applicants.move(Seen.of(booking.standing), scene.second))
      == "They can't be booked while their account is disabled."
  })
}

test "Move, Unbook and Withdraw are refused from before a move, even if it has been moved back" {
  is_moved_back = each(false, true)
  play(() => {
    scene = Booked()
    Booked { rae, vic, doors, sixteenth, .. } = scene
    (move, unbook, withdraw) =
      (moving(vic, doors, sixteenth), turning_down(vic, doors), withdrawing(vic, doors))
    scene.move_to(scene.ninth)
    if is_moved_back { scene.move_to(scene.second) }
    expect rae.send(move) fails e and e.code == "changed_elsewhere"
    expect rae.send(unbook) fails e and e.code == "changed_elsewhere"
    expect vic.send(withdraw) fails e and e.code == "changed_elsewhere"
    expect scene.day() == if is_moved_back { 2 } else { 9 }

    late = moving(vic, doors, sixteenth)
    withdraw_from(vic, doors)
    expect rae.send(late) fails e and e.code == "changed_elsewhere"
    expect scene.why_not(sixteenth) == "They aren't booked."
    expect scene.taken() == [0, 0, 0]
  })
}

// ## Races and crashes

test "of an acceptance and a move that want the last place, just one is saved" {
  play(() => {
    (scene, wen) = (Booked(), joined("wen"))
    Booked { rae, vic, doors, ninth, .. } = scene
    wen.send(applying(doors, [ninth]))
    both = [rae.new_call(accepting(wen, doors, ninth)), rae.new_call(moving(vic, doors, ninth))]
    simulate(only: [], () => {
      replies = tasks.map_index(2, i => both[i].send())
      is_moved = replies[1].status() < 300
      expect replies.map(it => it.contains("That session is full.")) == [is_moved, not is_moved]
      expect scene.day() == if is_moved { 9 } else { 2 }
      expect scene.taken() == if is_moved { [0, 1, 0] } else { [1, 1, 0] }
      expect application_to(wen, doors).standing.status
        == if is_moved { :waiting } else { :accepted }
    })
  })
}

test "of two moves and a withdrawal that are sent at once, just one is saved" {
  play(() => {
    scene = Booked()
    Booked { rae, vic, doors, .. } = scene
    all = [
      rae.new_call(moving(vic, doors, scene.ninth)),
      rae.new_call(moving(vic, doors, scene.sixteenth)),
      vic.new_call(withdrawing(vic, doors)),
    ]
    simulate(only: [], () => {
      saved = tasks.map_index(3, i => Int(all[i].send().status() < 300))
      expect saved.sum() == 1 and scene.taken() == [0, saved[0], saved[1]]
    })
  })
}

test "a move is saved whole or not at all, even if the server crashes or its disk fails" {
  play(() => {
    scene = Booked()
    Booked { rae, vic, doors, .. } = scene
    (same_call, call) =
      (rae.with_header("idempotency-key", "first"), moving(vic, doors, scene.ninth))
    _ = simulate(() => same_call.post_call(call))
    expect scene.taken() == if scene.day() == 9 { [0, 1, 0] } else { [1, 0, 0] }
    same_call.send(call)
    expect scene.taken() == [0, 1, 0] and application_to(vic, doors).standing.moves == 1
  })
}
