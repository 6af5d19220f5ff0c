// A researcher accepts or declines an applicant, and records who came.
import tasks
import test_tabs { css }
import server/scenarios { becomes_true, wait }
import ./main { play }
import ./rows/study { Details }
import ./sessions
import ./studies
import ./testing/accounts { joined, signed_in }
import ./testing/bookings {
  accepting, application_to, applying, applying_now, book, record, turning_down, withdraw_from,
  withdrawing,
}
import ./testing/cast { Cast }
import ./testing/dates { wait_until }
import ./testing/lab {
  add_session, add_sessions, name_spoilers, post_study, set_minutes, study_details,
}

test "a spoiler has to be on a later day, whichever is accepted first" with scenarios {
  (rooms_day, is_doors_first) = (each(9, 10, 11), each(true, false))
  play(() => {
    Cast { rae, sam, vic, doors, rooms } = Cast()
    (at_doors, at_rooms) =
      (add_session(rae, doors, 10), add_session(sam, rooms, rooms_day, hour: 16))
    vic.send(applying(doors, [at_doors]))
    vic.send(applying(rooms, [at_rooms]))
    var calls = [
      rae.new_call(accepting(vic, doors, at_doors)),
      sam.new_call(accepting(vic, rooms, at_rooms)),
    ]
    if not is_doors_first { calls.reverse() }

    expect calls[0].send().status() < 300
    second = calls[1].send()
    expect (second.status() < 300) == (rooms_day == 11)
    expect second.contains("would clash with another study") == (rooms_day != 11)
    expect not second.contains("Rooms") and not second.contains("Doors")
  })
}

test "of two clashing acceptances that are sent at once, just one is saved" with scenarios {
  play(() => {
    Cast { rae, sam, vic, doors, rooms } = Cast()
    (at_doors, at_rooms) = (add_session(rae, doors, 10), add_session(sam, rooms, 9))
    vic.send(applying(doors, [at_doors]))
    vic.send(applying(rooms, [at_rooms]))
    both = [
      rae.new_call(accepting(vic, doors, at_doors)),
      sam.new_call(accepting(vic, rooms, at_rooms)),
    ]
    simulate(only: [], () => {
      replies = tasks.map_index(2, i => both[i].send())
      expect replies.count(reply => reply.contains("would clash")) == 1
      expect vic.send(Server.applications.mine()).count(it => it.standing.status is :accepted) == 1
    })
  })
}

test "withdrawing from a spoiler frees the other study, but only before it has begun"
    with scenarios {
  has_begun = each(false, true)
  play(() => {
    Cast { rae, sam, vic, doors, rooms } = Cast()
    at_doors = add_session(rae, doors, 10)
    vic.send(applying(doors, [at_doors]))
    book(sam, vic, rooms, add_session(sam, rooms, 1))
    if has_begun { wait(1h) }
    expect (withdraw_from(vic, rooms) fails e and e.message.contains("already begun")) == has_begun
    expect (rae.send(accepting(vic, doors, at_doors)) fails _) == has_begun
  })
}

test "a volunteer isn't accepted for two studies at the same time" with scenarios {
  play(() => {
    Cast { rae, vic, doors, .. } = Cast()
    hands = post_study(rae, "Hands")
    (at_ten, at_eleven) = (add_session(rae, hands, 10), add_session(rae, hands, 10, hour: 11))
    vic.send(applying(hands, [at_ten, at_eleven]))
    book(rae, vic, doors, add_session(rae, doors, 10))
    expect rae.send(accepting(vic, hands, at_ten)) fails e and e.message.contains("would clash")
    rae.send(accepting(vic, hands, at_eleven))
  })
}

test "a long session overlaps one that starts before it's over" with scenarios {
  play(() => {
    Cast { rae, vic, doors, .. } = Cast()
    longer = Details { ..study_details("Hands"), minutes: 61 }
    hands = rae.send(Server.studies.post(longer))
    at_ten = add_session(rae, hands, 10)
    book(rae, vic, hands, at_ten)
    expect vic.send(applying(doors, [add_session(rae, doors, 10, hour: 11)])) fails e
      and e.message == "It overlaps your Mar 10 session of “Hands”."
  })
}

test "an acceptance needs a date that they offered, with a place, that's still to come"
    with scenarios {
  play(() => {
    Cast { rae, vic, doors, .. } = Cast()
    [today, full, other] = add_sessions(rae, doors, [1, 9, 10]) else never
    vic.send(applying(doors, [today, full]))
    book(rae, joined("wen"), doors, full)
    wait(1h)
    expect rae.send(accepting(vic, doors, today)) fails e and e.message.contains("already begun")
    expect rae.send(accepting(vic, doors, full)) fails e and e.message == "That session is full."
    expect rae.send(accepting(vic, doors, other)) fails e and e.message.contains("didn't offer")
  })
}

test "neither side can act on an application that has changed since they saw it" with scenarios {
  play(() => {
    Cast { rae, vic, doors, .. } = Cast()
    (early, late) = (add_session(rae, doors, 4), add_session(rae, doors, 9))
    vic.send(applying(doors, [early]))
    late_acceptance = accepting(vic, doors, early)
    vic.send(applying_now(vic, doors, [early, late]))
    expect rae.send(late_acceptance) fails e and e.code == "changed_elsewhere"

    late_withdrawal = withdrawing(vic, doors)
    rae.send(accepting(vic, doors, late))
    expect vic.send(late_withdrawal) fails e and e.code == "changed_elsewhere"
    expect vic.send(applying_now(vic, doors, [early])) fails e
      and e.message.contains("already booked")
    expect rae.send(accepting(vic, doors, early)) fails e and e.message.contains("isn't waiting")
  })
}

test "only its own researcher sees or answers a study's applicants" with scenarios {
  play(() => {
    Cast { rae, sam, vic, doors, .. } = Cast()
    session = add_session(rae, doors, 4)
    vic.send(applying(doors, [session]))
    declining = turning_down(vic, doors, "No.")
    for other in [sam, copy vic, signed_in("admin")] {
      expect other.send(Server.applicants.list(doors)) fails e and e.kind is :forbidden
      expect other.send(accepting(vic, doors, session)) fails e and e.kind is :forbidden
      expect other.send(declining) fails e and e.kind is :forbidden
      expect record(other, vic, doors, true) fails e and e.kind is :forbidden
    }

    expect rae.send(Server.applicants.list(doors)).map(it => it.email) == ["vic@example.com"]
    rae.send(declining)
    expect application_to(vic, doors).standing.status is :declined
  })
}

test "a spoiler that was attended rules the other study out, but one that was missed doesn't"
    with scenarios {
  did_attend = each(true, false)
  play(() => {
    Cast { rae, sam, vic, doors, rooms } = Cast()
    at_doors = add_session(rae, doors, 10)
    vic.send(applying(doors, [at_doors]))
    book(sam, vic, rooms, add_session(sam, rooms, 1))
    expect record(sam, vic, rooms, did_attend) fails e and e.message.contains("hasn't begun")
    wait(2h)
    record(sam, vic, rooms, not did_attend)
    record(sam, vic, rooms, did_attend)
    expect (rae.send(accepting(vic, doors, at_doors)) fails _) == did_attend
    expect (vic.send(applying_now(vic, rooms, [add_session(sam, rooms, 20)])) fails _) == did_attend
  })
}

test "a booking is saved once and still counts, even if the server crashes or its disk fails"
    with scenarios {
  play(() => {
    Cast { rae, sam, vic, doors, rooms } = Cast()
    (at_doors, at_rooms) = (add_session(rae, doors, 10), add_session(sam, rooms, 9, places: 2))
    vic.send(applying(doors, [at_doors]))
    vic.send(applying(rooms, [at_rooms]))
    (same_call, call) =
      (sam.with_header("idempotency-key", "first"), accepting(vic, rooms, at_rooms))
    _ = simulate(() => same_call.post_call(call))
    same_call.send(call)
    expect sam.send(Server.sessions.upcoming(rooms))[0].taken == 1
    expect rae.send(accepting(vic, doors, at_doors)) fails e and e.message.contains("would clash")
  })
}

// ## Through the page

test "a researcher accepts one applicant and declines another" with scenarios, test_tabs {
  play(() => {
    (Cast { rae, sam, vic, doors, rooms }, wen) = (Cast(), joined("wen"))
    dates = add_sessions(rae, doors, [4, 9])
    vic.send(applying(doors, dates))
    wen.send(applying(doors, [dates[0]]))
    book(sam, vic, rooms, add_session(sam, rooms, 8))
    _ = post_study(rae, "Hands")

    tab = rae.open_tab("/lab")
    expect tab.texts(css(".study-rows .badge")) == ["Needs dates", "2 waiting", "2 dates to come"]
    tab.click("Doors")
    expect tab.texts(css(".applicant h3")) == ["vic", "wen"]
    expect tab.texts(css(".offer > :last-child"))
      == ["Accept", "Clashes with another study", "Accept"]
    expect not tab.screen().contains("Rooms")
    tab.click("Accept vic for Thu, Mar 4 at 10:00 AM")
    expect tab.texts(css(".offer > :last-child")) == ["Full"]
    expect tab.texts(css(".stats dd")) == ["1", "1", "0", "$0"]

    tab.click("Decline wen")
    tab.type(css("textarea"), "Try next week.")
    tab.click("Decline")
    expect tab.is_visible("Nobody is waiting for an answer.")
    expect application_to(wen, doors).reply == "Try next week."
  })
}

test "a researcher whose acceptance is overtaken by a spoiler's is told why"
    with scenarios, test_tabs {
  play(() => {
    Cast { rae, sam, vic, doors, rooms } = Cast()
    vic.send(applying(doors, [add_session(rae, doors, 9)]))
    at_rooms = add_session(sam, rooms, 8)
    tab = rae.open_tab("/lab/{doors}")
    tab.set_network(:late_request(2s))
    tab.click("Accept vic for Tue, Mar 9 at 10:00 AM")
    book(sam, vic, rooms, at_rooms)
    expect becomes_true(10s, () => tab.screen().contains("it would clash with another study"))
    expect application_to(vic, doors).standing.status is :waiting
  })
}

test "a researcher records who came, and cancels a booking that's to come"
    with scenarios, test_tabs {
  play(() => {
    Cast { rae, vic, doors, .. } = Cast()
    today = add_session(rae, doors, 1, places: 3)
    book(rae, joined("abe"), doors, add_session(rae, doors, 9))
    for volunteer in [vic, joined("wen"), joined("xia")] { book(rae, volunteer, doors, today) }
    wait(2h)

    tab = rae.open_tab("/lab/{doors}?tab=participants")
    for answer in ["vic came", "wen came", "xia came", "wen missed it"] { tab.click(answer) }
    expect tab.texts(css(".stats dd")) == ["0", "1", "2", "$40"]
    tab.click("Unbook abe")
    tab.click("Unbook")
    expect tab.texts(css("tbody .badge")) == ["Took part", "Missed", "Took part", "Canceled"]
    expect tab.texts(css("tbody .when"))[2..]
      == ["Mon, Mar 1 at 10:00 AM", "Tue, Mar 9 at 10:00 AM"]
  })
}

test "naming a spoiler after both are booked cancels nothing, and tells all three"
    with scenarios, test_tabs {
  play(() => {
    Cast { rae, sam, vic, rooms, .. } = Cast()
    hands = post_study(rae, "Hands")
    book(sam, vic, rooms, add_session(sam, rooms, 4))
    book(rae, vic, hands, add_session(rae, hands, 9))
    expect not rae.send(Server.applicants.list(hands))[0].has_clash
    name_spoilers(rae, hands, [rooms])

    expect rae.open_tab("/lab/{hands}?tab=participants").texts(css("tbody .badge"))
      == ["Booked", "Now clashes with another study"]
    expect sam.send(Server.applicants.list(rooms))[0].has_clash
    expect vic.open_tab("/studies/{hands}")
      .screen()
      .contains("Too late: your Mar 4 session of “Rooms” spoils it.")
  })
}

test "the clash still shows on those who came, for as long as both sessions count"
    with scenarios, test_tabs {
  play(() => {
    Cast { rae, sam, vic, doors, .. } = Cast()
    maze = post_study(sam, "Maze")
    book(sam, vic, maze, add_session(sam, maze, 2))
    book(rae, vic, doors, add_session(rae, doors, 3))
    wait_until(4)
    tabs = [
      sam.open_tab("/lab/{maze}?tab=participants"),
      rae.open_tab("/lab/{doors}?tab=participants"),
    ]
    for tab in tabs {
      tab.click("vic came")
      expect tab.texts(css("tbody .badge")) == ["Took part"]
    }

    name_spoilers(rae, doors, [maze])
    for tab in tabs {
      tab.reload()
      expect tab.texts(css("tbody .badge")) == ["Took part", "Now clashes with another study"]
    }

    expect not tabs[0].screen().contains("Doors") and not tabs[1].screen().contains("Maze")
    tabs[0].click("vic missed it")
    tabs[1].reload()
    expect tabs.map(tab => tab.texts(css("tbody .badge")).join(", ")) == ["Missed", "Took part"]
  })
}

test "those who came aren't marked for an overlap, but are for a spoiler beside it" with scenarios {
  play(() => {
    Cast { rae, sam, vic, doors, .. } = Cast()
    (maze, hands) = (post_study(sam, "Maze"), post_study(sam, "Hands"))
    book(sam, vic, maze, add_session(sam, maze, 1, hour: 10))
    book(rae, vic, doors, add_session(rae, doors, 1, hour: 11))
    book(sam, vic, hands, add_session(sam, hands, 1, hour: 14))
    wait_until(2)
    record(rae, vic, doors, true)
    set_minutes(sam, maze, 90)
    expect not rae.send(Server.applicants.list(doors))[0].has_clash
    name_spoilers(rae, doors, [hands])
    expect rae.send(Server.applicants.list(doors))[0].has_clash
  })
}
