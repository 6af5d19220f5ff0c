// What a volunteer is told of a date, an offer or a booking that doesn't suit their times.
import test_tabs { css }
import server/scenarios { TestClient, wait }
import ./applicants
import ./main { play }
import ./testing/accounts { joined }
import ./testing/bookings { accepting, application_to, book, offer, withdraw_from }
import ./testing/cast { Cast }
import ./testing/lab { add_session, add_sessions, name_spoilers, post_study }
import ./testing/screens { busy, page_of, remarks, steps, timings, too_close }
import ./testing/secrets { add_busy_hours, go_away, shortlist, take_rest }

with scenarios, test_tabs

fn plan_notes(volunteer: TestClient) -> List<Text> {
  volunteer.open_tab("/plan").texts(css(".unsuitable"))
}

fn statuses(volunteer: TestClient, address: Str) -> List<Text> {
  volunteer.open_tab(address).texts(css(".application-status p"))
}

test "a real clash comes before being busy, and that before a session that I've just done" {
  play(() => {
    Cast { rae, sam, vic, doors, .. } = Cast()
    maze = post_study(sam, "Maze")
    for (hour, minute) in [(10, 30), (11, 0), (12, 0), (13, 0)] {
      _ = add_session(sam, maze, 1, hour, minute)
    }

    book(rae, vic, doors, add_session(rae, doors, 1))
    take_rest(vic, 120)
    add_busy_hours(vic, 1, 11, 12)
    wait(1h)
    tab = page_of(vic, maze)
    doors_today = "your Mar 1 session of “Doors”."
    expect remarks(tab) == ["It overlaps {doors_today}", busy, "Too close to {doors_today}", ""]
    expect tab.count(css(".date input")) == 3
  })
}

test "a researcher can accept a date that's too close, and only I see both bookings marked" {
  play(() => {
    Cast { rae, sam, vic, doors, .. } = Cast()
    (maze, at_eleven) = (post_study(sam, "Maze"), "Tue, Mar 2 at 11:00 AM")
    for minute in [0, 30] { _ = add_session(sam, maze, 2, 11, minute) }
    take_rest(vic, 31)
    book(rae, vic, doors, add_session(rae, doors, 2))
    tab = page_of(vic, maze)
    tab.click(at_eleven)
    tab.click("Apply")
    expect tab.screen().contains("You've ticked {at_eleven}. {too_close}")
    tab.click("Apply anyway")
    expect plan_notes(vic) == ["You offered {at_eleven}. {too_close} Change your dates"]

    sam.send(accepting(vic, maze, application_to(vic, maze).offered[0].slot.id))
    both: List<Text> = ["Too close to your Mar 2 session of “Maze”.", too_close]
    expect plan_notes(vic) == both
    expect vic.open_tab("/sessions").texts(css(".application-status .warning")) == both
    expect [doors, maze].map(id => statuses(vic, "/studies/{id}")[1]) == both
    for (by, id) in [(rae, doors), (sam, maze)] {
      screen = by.open_tab("/lab/{id}?tab=participants").screen()
      expect screen.contains("Booked")
        and not screen.contains("Too close")
        and not screen.contains("clashes")
    }
  })
}

test "a booking is only marked while it's still to come" {
  play(() => {
    Cast { rae, sam, vic, doors, .. } = Cast()
    maze = post_study(sam, "Maze")
    book(rae, vic, doors, add_session(rae, doors, 2))
    book(sam, vic, maze, add_session(sam, maze, 2, hour: 11))
    take_rest(vic, 1)
    wait(25h + 30m)
    expect [doors, maze].map(id => application_to(vic, id).unsuitable) == [none, some(too_close)]
  })
}

test "my offers and my place stay when I'm busy for them, and each of my screens says so" {
  play(() => {
    Cast { sam, vic, .. } = Cast()
    maze = post_study(sam, "Maze")
    _ = add_sessions(sam, maze, [2, 3, 9])
    for volunteer in [copy vic, joined("wen")] { offer(volunteer, maze, [2, 3]) }
    applicants = sam.send(Server.applicants.list(maze))
    (second, third) = ("Tue, Mar 2 at 10:00 AM", "Wed, Mar 3 at 10:00 AM")

    go_away(vic, 2, 2)
    expect steps(vic) == ["Maze: offered 3"]
    expect plan_notes(vic) == ["You offered {second}. {busy} Change your dates"]
    for address in ["/sessions", "/studies/{maze}"] {
      expect statuses(vic, address) == ["Offered {second} · {busy}", "Offered {third}"]
    }

    tab = vic.open_tab("/plan")
    tab.click("Change your dates")
    expect tab.address() == "/studies/{maze}"

    go_away(vic, 3, 3)
    expect steps(vic) == ["Maze: suggested 9"]
    expect plan_notes(vic) == ["You offered {second} and {third}. {busy} Change your dates"]
    expect sam.send(Server.applicants.list(maze)) == applicants and applicants[0].name == "vic"
    expect applicants[0].offered.map(it => it.availability) == [:free, :free]

    sam.send(accepting(vic, maze, applicants[0].offered[0].slot.id))
    expect timings(vic) == [second] and plan_notes(vic) == [busy]
    for address in ["/sessions", "/studies/{maze}"] {
      expect statuses(vic, address) == ["{second} · Room 1 · $20", busy]
    }
  })
}

test "my plan says so once for a study that's on two loops, until a spoiler rules its offer out" {
  play(() => {
    Cast { rae, sam, vic, doors, rooms } = Cast()
    hands = post_study(sam, "Hands", [doors])
    name_spoilers(sam, rooms, [doors])
    name_spoilers(rae, doors, [rooms, hands])
    _ = add_sessions(rae, doors, [4])
    offer(vic, doors, [4])
    shortlist(vic, [rooms, hands])
    go_away(vic, 1, 4)
    note: Text = "You offered Thu, Mar 4 at 10:00 AM. {busy} Change your dates"
    expect vic.open_tab("/plan").count(css(".loop")) == 2 and plan_notes(vic) == [note]

    book(sam, vic, rooms, add_session(sam, rooms, 1))
    expect plan_notes(vic) == [busy]
    wait(1h)
    expect vic.open_tab("/plan").texts(css(".out-of-reach a")).has("Doors")
    expect plan_notes(vic) == []
  })
}

test "an offer that really clashes shows only that, until the clash is gone" {
  play(() => {
    Cast { rae, sam, vic, doors, .. } = Cast()
    maze = post_study(sam, "Maze")
    _ = add_sessions(sam, maze, [2, 3])
    offer(vic, maze, [2, 3])
    book(rae, vic, doors, add_session(rae, doors, 2))
    go_away(vic, 2, 2)
    (second, third) = ("Tue, Mar 2 at 10:00 AM", "Wed, Mar 3 at 10:00 AM")
    offers: List<Text> = ["Offered {second} · It now clashes.", "Offered {third}"]
    expect statuses(vic, "/studies/{maze}") == offers
    expect remarks(page_of(vic, maze))[0] == "It overlaps your Mar 2 session of “Doors”."
    expect statuses(vic, "/sessions") == ["{second} · Room 1 · $20", busy] + offers
    cards = vic.open_tab("/plan").texts(css(".step"))
    expect cards.map(card => (card.contains("Doors"), card.contains("busy")))
      == [(true, true), (false, false)]

    withdraw_from(vic, doors)
    for address in ["/sessions", "/studies/{maze}"] {
      expect statuses(vic, address)[0] == "Offered {second} · {busy}"
    }

    expect plan_notes(vic) == ["You offered {second}. {busy} Change your dates"]
  })
}

test "a booking that clashes still says that it doesn't suit me" {
  play(() => {
    Cast { rae, sam, vic, doors, .. } = Cast()
    maze = post_study(sam, "Maze")
    book(sam, vic, maze, add_session(sam, maze, 2))
    book(rae, vic, doors, add_session(rae, doors, 3))
    name_spoilers(rae, doors, [maze])
    go_away(vic, 3, 3)
    shown = statuses(vic, "/studies/{doors}")
    expect shown[1] == busy and shown[2].contains("Too late") and plan_notes(vic) == [busy]
  })
}
