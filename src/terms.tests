// A volunteer keeps the length and the pay that they agreed to.
import test_tabs { css }
import server/scenarios { TestClient, wait }
import ./main { play }
import ./studies
import ./testing/accounts { joined, researcher }
import ./testing/bookings {
  accepting, application_to, applying, applying_now, book, offer, record, withdraw_from,
}
import ./testing/cast { Cast }
import ./testing/dates { wait_until }
import ./testing/lab { add_session, add_sessions, name_spoilers, post_study, set_minutes, set_pay }
import ./testing/secrets { shortlist }

with scenarios, test_tabs

test "a study isn't made longer while anyone is waiting for it, booked for it or still at it" {
  play(() => {
    Cast { sam, vic, .. } = Cast()
    maze = post_study(sam, "Maze")
    session = add_session(sam, maze, 2)
    vic.send(applying(maze, [session]))

    tab = sam.open_tab("/lab/{maze}/edit")
    tab.type("Length in minutes", "61")
    tab.type("Where", "Room 2")
    tab.click("Save")
    expect tab.screen().contains("It can't be made longer while anyone is waiting for an answer")
    expect vic.open_tab("/studies/{maze}").texts(css(".facts li")) == ["$20", "60 min", "Room 1"]

    set_minutes(sam, maze, 45)
    sam.send(accepting(vic, maze, session))
    expect set_minutes(sam, maze, 60) fails e and e.message.contains("wouldn't have ended yet")
    wait_until(2, hour: 12)
    record(sam, vic, maze, true)
    expect set_minutes(sam, maze, 180) fails e and e.message.contains("wouldn't have ended yet")
    expect sam.send(Server.studies.one(maze)).details.minutes == 45
    set_minutes(sam, maze, 90)
    expect sam.send(Server.studies.one(maze)).details.minutes == 90
  })
}

test "a missed session holds a study to its length, even after I've applied again" {
  play(() => {
    Cast { sam, vic, .. } = Cast()
    maze = post_study(sam, "Maze")
    (second, ninth) = (add_session(sam, maze, 2), add_session(sam, maze, 9))
    book(sam, vic, maze, second)
    wait_until(2, hour: 10)
    wait(30m)
    record(sam, vic, maze, false)
    expect set_minutes(sam, maze, 480) fails e and e.message.contains("wouldn't have ended yet")

    vic.send(applying_now(vic, maze, [ninth]))
    withdraw_from(vic, maze)
    expect set_minutes(sam, maze, 480) fails e and e.message.contains("wouldn't have ended yet")

    wait_until(2, hour: 12)
    expect set_minutes(sam, maze, 121) fails e and e.message.contains("wouldn't have ended yet")
    set_minutes(sam, maze, 120)
    expect sam.send(Server.studies.one(maze)).details.minutes == 120
  })
}

test "a cut in pay stops an application that hasn't seen it, and spares one that's in" {
  play(() => {
    (rae, vic, wen) = (researcher("rae"), joined("vic"), joined("wen"))
    doors = post_study(rae, "Doors")
    session = add_session(rae, doors, 4)
    vic.send(applying(doors, [session]))
    set_pay(rae, doors, 5.00)
    expect wen.send(applying(doors, [session])) fails e and e.code == "changed_elsewhere"
    expect application_to(vic, doors).pay == 20.00
  })
}

test "every screen keeps to the pay that they applied for" {
  play(() => {
    (rae, vic) = (researcher("rae"), joined("vic"))
    doors = post_study(rae, "Doors")
    book(rae, vic, doors, add_session(rae, doors, 1))
    set_pay(rae, doors, 5.00)

    tab = vic.open_tab("/plan")
    expect tab.is_visible("Dates found for 1 of 1, paying $20 in all.")
    expect tab.is_visible("$20 · 60 min · Room 1")
    tab.visit("/sessions")
    expect tab.texts(css(".stats dd")) == ["1", "$20", "0", "$0"]

    wait(2h)
    record(rae, vic, doors, true)
    tab.reload()
    expect tab.texts(css(".stats dd")) == ["0", "$0", "1", "$20"]
    expect rae.open_tab("/lab/{doors}").texts(css(".stats dd")) == ["0", "0", "1", "$20"]
  })
}

test "my plan shows the pay that I applied for, even on a loop, until I withdraw" {
  play(() => {
    Cast { rae, sam, vic, doors, rooms } = Cast()
    _ = (add_sessions(rae, doors, [2, 9, 16]), add_session(sam, rooms, 20))
    shortlist(vic, [doors, rooms])
    offer(vic, doors, [9])
    set_pay(rae, doors, 25.00)
    tab = vic.open_tab("/plan")
    expect tab.texts(css(".step h3")) == ["Doors", "Rooms"]
    expect tab.texts(css(".step p.muted"))[0] == "$20 · 60 min · Room 1"
    expect tab.is_visible("Dates found for 2 of 2, paying $40 in all.")

    name_spoilers(sam, rooms, [doors])
    tab.reload()
    expect tab.texts(css(".loop li"))[0].starts_with("Doors · $20")
    withdraw_from(vic, doors)
    tab.reload()
    expect tab.texts(css(".loop li"))[0].starts_with("Doors · $25")
  })
}

test "saving my dates keeps my place and the higher pay, and applying again starts afresh" {
  play(() => {
    (Cast { sam, vic, .. }, wen) = (Cast(), joined("wen"))
    maze = post_study(sam, "Maze")
    (early, late) = (add_session(sam, maze, 2), add_session(sam, maze, 3))
    for volunteer in [copy vic, copy wen] { volunteer.send(applying(maze, [early])) }

    set_pay(sam, maze, 5.00)
    vic.send(applying_now(vic, maze, [late]))
    expect queue(sam, maze) == ["vic", "Their pay: $20", "wen", "Their pay: $20"]
    expect own_pay(vic, maze) == ["Your pay: $20"]

    set_pay(sam, maze, 25.00)
    vic.send(applying_now(vic, maze, [late]))
    expect queue(sam, maze) == ["vic", "Their pay: $25", "wen", "Their pay: $20"]
    expect own_pay(vic, maze) == ["Your pay: $25"] and own_pay(wen, maze) == ["Your pay: $20"]

    set_pay(sam, maze, 5.00)
    withdraw_from(vic, maze)
    vic.send(applying_now(vic, maze, [late]))
    expect queue(sam, maze) == ["wen", "Their pay: $20", "vic", "Their pay: $5"]
  })
}

fn queue(by: TestClient, study_id: Str) -> List<Text> {
  by.open_tab("/lab/{study_id}").texts(css(".applicant h3, .applicant .agreed-pay"))
}

fn own_pay(volunteer: TestClient, study_id: Str) -> List<Text> {
  volunteer.open_tab("/studies/{study_id}").texts(css(".agreed-pay"))
}
