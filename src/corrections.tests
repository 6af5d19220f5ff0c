// A missed session stays on record when its volunteer applies again, and can still be corrected.
import calls { Seen }
import tasks
import test_tabs { css }
import server/scenarios { TestClient, checkpoint, kill, start, wait }
import ./applicants
import ./applications
import ./main { play }
import ./sessions
import ./testing/bookings { accepting, applying_now, book, record }
import ./testing/cast { Cast }
import ./testing/dates { march, wait_until }
import ./testing/lab { add_session, add_sessions, post_study, set_pay }
import ./testing/mailbox { news_for }

with scenarios

// The call that says whether the one volunteer came on that day of March.
fn marking(by: TestClient, study_id: Str, day: Int, did_attend: Bool) -> calls.ExportCall<()> {
  line = by.send(Server.applicants.list(study_id)).first_where(it => it.booked?.day == march(day))
    else panic("that session isn't listed")
  Server.applicants.record_attendance(Seen.of(line.standing), did_attend)
}

test "a session that was marked as missed by mistake can be corrected after I've applied again" {
  play(() => {
    Cast { sam, vic, rooms, .. } = Cast()
    book(sam, vic, rooms, add_session(sam, rooms, 2))
    wait_until(4)
    record(sam, vic, rooms, false)
    vic.send(applying_now(vic, rooms, [add_session(sam, rooms, 20)]))
    expect vic.send(Server.applications.mine()).map(it => it.standing.status) == [:waiting, :missed]

    since = checkpoint()
    sam.send(marking(sam, rooms, 2, true))
    expect vic.send(Server.applications.mine()).map(it => it.standing.status)
      == [:attended, :canceled]
    expect news_for("vic", since) == ["Your application to “Rooms” is canceled."]
  })
}

test "the correction pays what that session paid, cancels a later booking, and can cause a clash"
    with test_tabs {
  play(() => {
    Cast { rae, sam, vic, doors, rooms } = Cast()
    book(sam, vic, rooms, add_session(sam, rooms, 2))
    wait_until(4)
    record(sam, vic, rooms, false)
    set_pay(sam, rooms, 30.00)
    twentieth = add_session(sam, rooms, 20)
    book(sam, vic, rooms, twentieth)

    (own, lab) = (vic.open_tab("/sessions"), sam.open_tab("/lab/{rooms}?tab=participants"))
    expect own.texts(css(".to-come p")) == ["Sat, Mar 20 at 10:00 AM · Room 1 · $30"]
    expect own.texts(css(".earlier p")) == ["Tue, Mar 2 at 10:00 AM · Room 1 · $20"]
    expect own.texts(css(".study-rows .badge")) == ["Booked", "Missed"]
    expect lab.texts(css("tbody .when")) == ["Tue, Mar 2 at 10:00 AM", "Sat, Mar 20 at 10:00 AM"]
    expect lab.texts(css("tbody .badge")) == ["Missed", "Booked"]
    expect lab.texts(css("tbody td:nth-child(6)")) == ["$20", "$30"]

    book(rae, vic, doors, add_session(rae, doors, 10))
    wait(10s)
    since = checkpoint()
    lab.click("vic came on Tue, Mar 2 at 10:00 AM")
    expect lab.texts(css(".stats dd")) == ["0", "0", "1", "$20"]
    own.reload()
    expect own.texts(css(".stats dd")) == ["1", "$20", "1", "$20"]
    expect own.texts(css(".earlier .badge")) == ["Canceled", "Took part"]
    expect sam.send(Server.sessions.upcoming(rooms)).map(it => it.taken) == [0]
    expect news_for("vic", since)
      == ["Your booking for “Rooms” on 2027-03-20 at 10:00 is canceled."]
    expect vic.send(applying_now(vic, rooms, [twentieth])) fails e
      and e.message.contains("already taken part")
    expect rae.open_tab("/lab/{doors}?tab=participants").texts(css("tbody .badge"))
      == ["Booked", "Now clashes with another study"]
  })
}

test "taking a correction back leaves the later booking canceled, and I can apply a third time"
    with test_tabs {
  play(() => {
    Cast { rae, vic, doors, .. } = Cast()
    [second, ninth, sixteenth] = add_sessions(rae, doors, [2, 9, 16]) else never
    book(rae, vic, doors, second)
    wait_until(3)
    record(rae, vic, doors, false)
    book(rae, vic, doors, sixteenth)
    wait(10s)

    (lab, since) = (rae.open_tab("/lab/{doors}?tab=participants"), checkpoint())
    for answer in ["came", "missed it"] { lab.click("vic {answer} on Tue, Mar 2 at 10:00 AM") }
    expect lab.texts(css("tbody .when, tbody .badge"))
      == ["Tue, Mar 2 at 10:00 AM", "Missed", "Tue, Mar 16 at 10:00 AM", "Canceled"]
    expect news_for("vic", since)
      == ["Your booking for “Doors” on 2027-03-16 at 10:00 is canceled."]

    book(rae, vic, doors, ninth)
    lab.reload()
    expect lab.texts(css("tbody .when, tbody .badge")) == [
      "Tue, Mar 2 at 10:00 AM", "Missed",
      "Tue, Mar 9 at 10:00 AM", "Booked",
      "Tue, Mar 16 at 10:00 AM", "Canceled",
    ]
    expect vic.open_tab("/sessions").texts(css(".study-rows strong, .study-rows .badge")) == [
      "Tue, Mar 9 at 10:00 AM", "Booked",
      "Tue, Mar 16 at 10:00 AM", "Canceled",
      "Tue, Mar 2 at 10:00 AM", "Missed",
    ]
  })
}

test "only one of two sessions can count, and that's so after a restart" with test_tabs {
  play(() => {
    Cast { sam, vic, .. } = Cast()
    maze = post_study(sam, "Maze")
    book(sam, vic, maze, add_session(sam, maze, 2))
    wait_until(2)
    record(sam, vic, maze, false)
    book(sam, vic, maze, add_session(sam, maze, 5))
    wait_until(6)
    expect sam.send(marking(sam, maze, 2, true)) fails e
      and e.message.contains("only take part once")
    sam.send(marking(sam, maze, 5, false))
    sam.send(marking(sam, maze, 2, true))

    for has_restarted in [false, true] {
      if has_restarted {
        kill()
        start([])
      }

      expect sam.send(marking(sam, maze, 5, true)) fails e
        and e.message.contains("only take part once")
      tab = vic.open_tab("/sessions")
      expect tab.texts(css(".stats dd")) == ["0", "$0", "1", "$20"]
      expect tab.texts(css(".earlier strong"))
        == ["Fri, Mar 5 at 10:00 AM", "Tue, Mar 2 at 10:00 AM"]
      expect tab.texts(css(".earlier .badge")) == ["Missed", "Took part"]
    }
  })
}

test "a correction that's sent along with an acceptance and another correction counts just once" {
  play(() => {
    Cast { sam, vic, rooms, .. } = Cast()
    for day in [2, 3] {
      book(sam, vic, rooms, add_session(sam, rooms, day))
      wait_until(day)
      record(sam, vic, rooms, false)
    }

    later = add_session(sam, rooms, 20)
    vic.send(applying_now(vic, rooms, [later]))
    all = [
      marking(sam, rooms, 2, true),
      marking(sam, rooms, 3, true),
      accepting(vic, rooms, later),
    ].map(call => sam.new_call(call))
    simulate(only: [], () => {
      replies = tasks.map_index(3, i => all[i].send())
      expect replies[..2].count(reply => reply.contains("only take part once")) == 1
      expect replies[2].status() == 200 or replies[2].contains("changed_elsewhere")
      expect vic.send(Server.applications.mine()).map(it => it.standing.status)
        == [:attended, :missed, :canceled]
      expect sam.send(Server.sessions.upcoming(rooms))[0].taken == 0
    })
  })
}

test "only its researcher sees or corrects a session that has been set aside" {
  play(() => {
    Cast { rae, sam, vic, doors, rooms } = Cast()
    book(sam, vic, rooms, add_session(sam, rooms, 2))
    wait_until(2)
    record(sam, vic, rooms, false)
    vic.send(applying_now(vic, rooms, [add_session(sam, rooms, 20)]))
    for other in [copy rae, vic] {
      expect other.send(marking(sam, rooms, 2, true)) fails e and e.kind is :forbidden
    }

    expect rae.send(Server.applicants.list(doors)).is_empty()
    expect rae.send(Server.applications.mine()).is_empty()
  })
}
