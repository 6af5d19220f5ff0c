// A volunteer applies, changes their dates and withdraws, and sees that in My sessions.
import test_tabs { css }
import server/scenarios { kill, start, wait }
import ./main { play }
import ./studies
import ./testing/accounts { joined, researcher }
import ./testing/bookings {
  application_to, applying, applying_now, book, offered_days, record, withdraw_from, withdrawing,
}
import ./testing/cast { Cast }
import ./testing/lab { add_session, post_study }
import ./testing/secrets { shortlist }

test "a volunteer applies, changes their dates, withdraws and applies again" with scenarios {
  play(() => {
    (rae, vic) = (researcher("rae"), joined("vic"))
    doors = post_study(rae, "Doors")
    (early, late) = (add_session(rae, doors, 4), add_session(rae, doors, 9))
    vic.send(applying(doors, [late]))
    vic.send(applying_now(vic, doors, [late, early]))
    expect offered_days(vic, doors) == [4, 9]

    withdraw_from(vic, doors)
    expect application_to(vic, doors).standing.status is :withdrawn
    expect withdraw_from(vic, doors) fails e and e.message == "There's nothing to withdraw from."
    vic.send(applying_now(vic, doors, [early]))
    expect vic.send(Server.applications.mine()).map(it => it.standing.status) == [:waiting]
  })
}

test "an application needs an open study of someone else's, and dates that are to come"
    with scenarios {
  play(() => {
    (rae, vic) = (researcher("rae"), joined("vic"))
    (doors, rooms) = (post_study(rae, "Doors"), post_study(rae, "Rooms"))
    (today, later) = (add_session(rae, doors, 1), add_session(rae, doors, 9))
    wait(1h)
    expect vic.send(applying(doors, [])) fails e and e.message.contains("at least one date")
    expect vic.send(applying(doors, [later, later])) fails e and e.message.contains("just once")
    expect vic.send(applying(doors, [later, today])) fails e and e.message.contains("already begun")
    expect vic.send(applying(rooms, [later])) fails e and e.message == "There's no such session."
    expect rae.send(applying(doors, [later])) fails e and e.message.contains("your own study")
    rae.send(Server.studies.close(doors))
    expect vic.send(applying(doors, [later])) fails e and e.message.contains("no longer taking")
    expect vic.send(Server.applications.mine()).is_empty()
  })
}

test "nobody can withdraw someone else's application" with scenarios {
  play(() => {
    (rae, vic, wen) = (researcher("rae"), joined("vic"), joined("wen"))
    doors = post_study(rae, "Doors")
    vic.send(applying(doors, [add_session(rae, doors, 4)]))
    theirs = withdrawing(vic, doors)
    for other in [rae, wen] { expect other.send(theirs) fails e and e.kind is :not_found }
  })
}

test "an application that's sent again after a restart is saved once" with scenarios {
  play(() => {
    (rae, vic) = (researcher("rae"), joined("vic"))
    doors = post_study(rae, "Doors")
    call = applying(doors, [add_session(rae, doors, 4)])
    same_call = vic.with_header("idempotency-key", "first")
    same_call.send(call)
    kill()
    start([])
    same_call.send(call)
    expect application_to(vic, doors).standing.attempt == 1
  })
}

test "My sessions sorts a volunteer's applications, and adds up their pay"
    with scenarios, test_tabs {
  play(() => {
    (rae, vic) = (researcher("rae"), joined("vic"))
    expect vic.open_tab("/sessions").is_visible("Find a study")
    [came, missed, late, soon, dropped, hoped, lapsed] = [
      "Came", "Missed", "Late", "Soon", "Dropped", "Hoped", "Lapsed",
    ].map(it => post_study(rae, it)) else never
    for (study, day, hour) in [
      (came, 1, 10),
      (missed, 1, 11),
      (late, 20, 9),
      (soon, 5, 9),
      (dropped, 9, 9),
    ] {
      book(rae, vic, study, add_session(rae, study, day, hour))
    }

    vic.send(applying(hoped, [add_session(rae, hoped, 12)]))
    vic.send(applying(lapsed, [add_session(rae, lapsed, 1, hour: 12)]))
    wait(4h)
    record(rae, vic, came, true)
    record(rae, vic, missed, false)

    tab = vic.open_tab("/sessions")
    expect tab.texts(css(".to-come h3")) == ["Soon", "Dropped", "Late"]
    tab.click("Withdraw from Dropped")
    tab.click("Withdraw")
    expect tab.texts(css(".stats dd")) == ["2", "$40", "1", "$20"]
    expect tab.texts(css(".to-come p"))
      == ["Fri, Mar 5 at 9:00 AM · Room 1 · $20", "Sat, Mar 20 at 9:00 AM · Room 1 · $20"]
    expect tab.texts(css(".waiting p")) == [
      "Offered Fri, Mar 12 at 10:00 AM",
      "The dates that you offered have passed or been canceled.",
    ]
    expect tab.texts(css(".earlier .badge")) == ["Withdrawn", "Missed", "Took part"]
    expect tab.count(css(".earlier button")) == 0
  })
}

test "a late Save my dates doesn't undo a withdrawal, and Apply works once the page shows it"
    with scenarios, test_tabs {
  play(() => {
    (sam, vic) = (researcher("sam"), joined("vic"))
    maze = post_study(sam, "Maze")
    _ = add_session(sam, maze, 3)
    vic.send(applying(maze, [add_session(sam, maze, 2)]))
    (laptop, phone) =
      (vic.open_tab("/studies/{maze}"), vic.open_tab("/studies/{maze}", browser: "phone"))
    phone.click("Wed, Mar 3 at 10:00 AM")
    phone.set_network(:late_request(5s))
    phone.click("Save my dates")
    laptop.click("Withdraw from Maze")
    laptop.click("Withdraw")
    phone.set_network(:ok)
    wait(30s)
    expect application_to(vic, maze).standing.status is :withdrawn
    expect phone.is_visible("Withdrawn")

    phone.click("Apply")
    expect application_to(vic, maze).standing.status is :waiting
  })
}

test "nor does one that I confirm after the withdrawal, and My plan can still apply again"
    with scenarios, test_tabs {
  play(() => {
    Cast { rae, sam, vic, doors, rooms } = Cast()
    (_, _) = (add_session(rae, doors, 9), add_session(sam, rooms, 5))
    shortlist(vic, [doors, rooms])
    vic.send(applying(rooms, [add_session(sam, rooms, 12)]))
    tab = vic.open_tab("/studies/{rooms}")
    tab.click("Fri, Mar 5 at 10:00 AM")
    tab.click("Save my dates")
    withdraw_from(vic, rooms)
    wait(30s)
    tab.click("Apply anyway")
    expect tab.screen().contains("this has changed since you saw it")
    expect application_to(vic, rooms).standing.status is :withdrawn

    tab.visit("/plan")
    tab.click("Apply to Rooms")
    tab.click("Apply")
    expect application_to(vic, rooms).standing.status is :waiting
  })
}

test "Apply works at the first press on a page that has shown every change as it came"
    with scenarios, test_tabs {
  play(() => {
    Cast { rae, vic, doors, .. } = Cast()
    _ = add_session(rae, doors, 9)
    tab = vic.open_tab("/studies/{doors}")
    for _ in 0..2 {
      if not tab.is_checked("Tue, Mar 9 at 10:00 AM") { tab.click("Tue, Mar 9 at 10:00 AM") }
      tab.click("Apply")
      expect application_to(vic, doors).standing.status is :waiting
      withdraw_from(vic, doors)
      wait(30s)
    }
  })
}
