import tasks
import test_tabs { css }
import server/scenarios { checkpoint, wait }
import ./main { play, play_in }
import ./testing/accounts { joined, researcher, signed_in }
import ./testing/bookings { accepting, application_to, applying, applying_now, book, offer }
import ./testing/cast { Cast }
import ./testing/dates { clock, march }
import ./testing/lab { add_session, add_sessions, canceling, post_study }
import ./testing/mailbox { news_for }
import ./testing/screens { timings }

test "a researcher adds weekly dates, resizes one and cancels another" with scenarios, test_tabs {
  play(() => {
    rae = researcher("rae")
    doors = post_study(rae, "Doors")
    _ = add_session(rae, doors, 10)
    tab = rae.open_tab("/lab/{doors}?tab=dates")
    tab.type("Day", "2027-03-04")
    tab.type("Time", "14:30")
    tab.type(css("[name=places]"), "2")
    tab.type("Repeat", "2")
    tab.click("Add date")
    expect tab.texts(css(".sessions .when"))
      == ["Thu, Mar 4 at 2:30 PM", "Wed, Mar 10 at 10:00 AM", "Thu, Mar 11 at 2:30 PM"]

    tab.click("Change the places on Thu, Mar 4 at 2:30 PM")
    tab.type("Number of places", "5")
    tab.click("Save")
    tab.click("Cancel Wed, Mar 10 at 10:00 AM")
    tab.click("Cancel session")
    expect tab.texts(css(".sessions small")) == ["0 of 5 booked", "0 of 2 booked"]
  })
}

test "a date in another year says which" with scenarios, test_tabs {
  play(() => {
    Cast { rae, vic, doors, .. } = Cast()
    _ = add_session(rae, doors, 9)
    day = time.Date.of(2028, 3, 4) else never
    rae.send(Server.sessions.add(doors, Series { day, time: clock(10), places: 1 }))
    expect vic.open_tab("/studies/{doors}").texts(css(".when"))
      == ["Tue, Mar 9 at 10:00 AM", "Sat, Mar 4, 2028 at 10:00 AM"]
  })
}

test "no screen shows a day of another year without that year" with scenarios, test_tabs {
  play(() => {
    Cast { rae, vic, doors, .. } = Cast()
    hands = post_study(rae, "Hands", [doors])
    day = time.Date.of(2028, 10, 2) else never
    for id in [copy doors, copy hands] {
      rae.send(Server.sessions.add(id, Series { day, time: clock(10), places: 1, weeks: 2 }))
    }

    book(rae, vic, hands, rae.send(Server.sessions.upcoming(hands))[0].id)
    vic.send(applying(doors, [rae.send(Server.sessions.upcoming(doors))[1].id]))
    own: List<Text> = ["/", "/plan", "/sessions", "/studies/{doors}", "/studies/{hands}"]
    lab: List<Text> = ["/lab/{doors}", "/lab/{doors}?tab=dates", "/lab/{hands}?tab=participants"]
    screens = own.map(it => vic.open_tab(it).screen()) + lab.map(it => rae.open_tab(it).screen())
    for screen in screens + vic.open_tab("/plan").texts(css(".tick")) {
      days = screen.split_text("Oct ").list()[1..]
      expect not days.is_empty() and days.all(it => it.first_bytes(8).contains(", 2028"))
    }
  })
}

test "a date that has passed, is years away or is there already is refused" with scenarios {
  play(() => {
    rae = researcher("rae")
    doors = post_study(rae, "Doors")
    expect add_session(rae, doors, 1, hour: 9) fails e and e.message == "That time has passed."
    far_off = Series {
      day: time.Date.of(9999, 12, 31) else never,
      time: clock(9),
      places: 1,
      weeks: 12,
    }

    expect rae.send(Server.sessions.add(doors, far_off)) fails e and e.message.contains("two years")

    // A series is saved whole or not at all.
    _ = add_session(rae, doors, 11)
    weekly = Series { day: march(4), time: clock(10), places: 1, weeks: 3 }
    expect rae.send(Server.sessions.add(doors, weekly)) fails e
      and e.message == "There's already a session at that time on 2027-03-11."
    expect rae.send(Server.sessions.upcoming(doors)).size == 1
  })
}

test "a session that has begun leaves the list, and can't be canceled" with scenarios {
  play(() => {
    rae = researcher("rae")
    doors = post_study(rae, "Doors")
    late = canceling(rae, doors, add_session(rae, doors, 1))
    wait(1h)
    expect rae.send(Server.sessions.upcoming(doors)).is_empty()
    expect rae.send(late) fails e and e.message == "That session has already begun."
  })
}

test "times are on the lab's clock" with scenarios {
  // It's 18:00 in Tokyo when the scene starts.
  play_in("JST-9", () => {
    rae = researcher("rae")
    doors = post_study(rae, "Doors")
    expect add_session(rae, doors, 1, hour: 17) fails e and e.message == "That time has passed."
    _ = add_session(rae, doors, 1, hour: 19)
    wait(1h)
    expect rae.send(Server.sessions.upcoming(doors)).is_empty()
  })
}

test "a weekly date keeps its time when the clocks go forward, and a skipped time is refused"
    with scenarios {
  // In Berlin they go from 02:00 to 03:00 on 28 March, so 10:00 on the 29th is 08:00 UTC.
  play_in("CET-1CEST,M3.5.0,M10.5.0/3", () => {
    rae = researcher("rae")
    doors = post_study(rae, "Doors")
    expect add_session(rae, doors, 28, hour: 2) fails e
      and e.message == "The clocks skip that time on 2027-03-28."
    rae.send(Server.sessions.add(doors, Series {
      day: march(22),
      time: clock(10),
      places: 1,
      weeks: 2,
    }))

    wait(march(29).at(clock(8)) - 1m - Clock.now())
    again = signed_in("rae")
    expect again.send(Server.sessions.upcoming(doors)).map(it => it.day) == [march(29)]
    wait(1m)
    expect again.send(Server.sessions.upcoming(doors)).is_empty()
  })
}

test "canceling a session cancels just its own bookings, once they've all been seen"
    with scenarios {
  play(() => {
    (Cast { rae, vic, doors, .. }, wen, xia) = (Cast(), joined("wen"), joined("xia"))
    (session, other) = (add_session(rae, doors, 4, places: 2), add_session(rae, doors, 9))
    book(rae, xia, doors, other)
    book(rae, vic, doors, session)
    behind = canceling(rae, doors, session)
    book(rae, wen, doors, session)
    expect rae.send(behind) fails e and e.code == "changed_elsewhere"
    expect rae.send(Server.sessions.set_places(doors, session, Edit.of(2, 1))) fails e
      and e.message == "2 people are already booked for it."

    rae.send(canceling(rae, doors, session))
    expect [copy vic, wen, xia].map(it => application_to(it, doors).standing.status)
      == [:canceled, :canceled, :accepted]
    expect vic.send(applying_now(vic, doors, [session])) fails e
      and e.message.contains("has been canceled")
  })
}

test "a date that's canceled and added again is a new one, which nobody has offered"
    with scenarios, test_tabs {
  play(() => {
    Cast { rae, vic, doors, .. } = Cast()
    dates = add_sessions(rae, doors, [2, 9, 16])
    offer(vic, doors, [9])
    since = checkpoint()
    rae.send(canceling(rae, doors, dates[1]))
    added_again = add_session(rae, doors, 9)

    expect news_for("vic", since) == []
    expect vic.open_tab("/sessions")
      .is_visible("The dates that you offered have passed or been canceled.")
    expect rae.open_tab("/lab/{doors}").is_visible("Their dates have passed or been canceled.")
    expect rae.send(accepting(vic, doors, added_again)) fails e
      and e.message == "They didn't offer that date."
    expect timings(vic) == ["Suggested: Tue, Mar 2 at 10:00 AM"]
    expect vic.open_tab("/plan").is_visible("Change your dates")
  })
}

test "of four acceptances that race for two places, two are saved" with scenarios {
  play(() => {
    rae = researcher("rae")
    doors = post_study(rae, "Doors")
    session = add_session(rae, doors, 4, places: 2)
    volunteers = ["vic", "wen", "xia", "yan"].map(name => joined(name))
    for volunteer in volunteers { volunteer.send(applying(doors, [session])) }
    acceptances = volunteers.map(volunteer => rae.new_call(accepting(volunteer, doors, session)))
    simulate(only: [], () => {
      replies = tasks.map_index(4, i => acceptances[i].send())
      expect replies.count(reply => reply.contains("That session is full.")) == 2
      expect rae.send(Server.sessions.upcoming(doors))[0].taken == 2
    })
  })
}
