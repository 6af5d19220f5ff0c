// What a volunteer's times do to their plan, their warnings and the dates that they're shown.
import test_tabs { css }
import server/scenarios { TestClient, kill, start, wait }
import ./applicants
import ./applications
import ./main { play, play_in }
import ./my_times
import ./testing/accounts { joined }
import ./testing/bookings { accepting, application_to, book, offer, offered_days, withdraw_from }
import ./testing/cast { Cast }
import ./testing/dates { tuesday }
import ./testing/lab { add_session, add_sessions, name_spoilers, post_study, set_minutes }
import ./testing/screens { boxes, page_of, remarks, steps, suggests, timings }
import ./testing/secrets { add_busy_hours, go_away, shortlist, take_rest, times_of }

with scenarios, test_tabs

const busy: Text = "You're busy then."
const too_close: Text = "Too close to your Mar 2 session of “Doors”."
const costs_doors: Text = "This would leave no date for “Doors”."

test "my plan and its warnings pass over my busy hours, until I remove them" {
  play(() => {
    Cast { rae, sam, vic, doors, rooms } = Cast()
    _ = add_sessions(rae, doors, [2, 10])
    _ = add_sessions(sam, rooms, [5, 12])
    shortlist(vic, [doors, rooms])
    expect steps(vic) == ["Doors: suggested 2", "Rooms: suggested 5"]
    expect remarks(page_of(vic, doors)) + remarks(page_of(vic, rooms))
      == [suggests, "", suggests, ""]

    add_busy_hours(vic, tuesday, 9, 12)
    for _ in 0..2 {
      expect steps(vic) == ["Doors: suggested 10", "Rooms: suggested 12"]
      expect remarks(page_of(vic, doors)) == [busy, suggests]
      expect remarks(page_of(vic, rooms)) == [costs_doors, suggests]

      // The chart only has a dot for Rooms on the 5th.
      expect vic.open_tab("/plan").count(css("circle.open")) == 1
      kill()
      start([])
    }

    vic.send(Server.my_times.remove(times_of(vic).entries[0].id))
    expect steps(vic) == ["Doors: suggested 2", "Rooms: suggested 5"]
  })
}

test "my busy hours are on the lab's clock" {
  play_in("JST-9", () => {
    Cast { rae, vic, doors, .. } = Cast()
    _ = add_sessions(rae, doors, [2, 3], hour: 8)
    shortlist(vic, [doors])
    add_busy_hours(vic, tuesday, 8, 9)
    expect steps(vic) == ["Doors: suggested 3"]
  })
}

test "my plan leaves me my rest, and names the study that it's in the way of" {
  play(() => {
    Cast { rae, sam, vic, doors, .. } = Cast()
    (maze, at_doors) = (post_study(sam, "Maze"), add_session(rae, doors, 2))
    for minute in [0, 30] { _ = add_session(sam, maze, 2, 11, minute) }
    shortlist(vic, [doors, maze])
    first: Text = "Suggested: Tue, Mar 2 at 10:00 AM"
    expect timings(vic) == [first, "Suggested: Tue, Mar 2 at 11:00 AM"]

    take_rest(vic, 30)
    expect timings(vic) == [first, "Suggested: Tue, Mar 2 at 11:30 AM"]
    expect remarks(page_of(vic, maze)) == [costs_doors, suggests]

    take_rest(vic, 31)
    expect timings(vic) == [first, "None of its dates fits with “Doors”."]
    book(rae, vic, doors, at_doors)
    expect steps(vic) == ["Doors: booked 2", "Maze: blocked by Doors"]
    expect remarks(page_of(vic, maze)) == [too_close, too_close]
  })
}

test "a study keeps its place if I'm busy for all its dates, and is warned of as if it had none" {
  play(() => {
    Cast { rae, sam, vic, doors, rooms } = Cast()
    _ = add_sessions(rae, doors, [2])
    _ = add_sessions(sam, rooms, [4, 12])
    go_away(vic, 1, 5)
    shortlist(vic, [rooms, doors])
    expect vic.open_tab("/plan").texts(css(".steps h3")) == ["Doors", "Rooms"]
    expect timings(vic)
      == ["You're busy for all of its open dates.", "Suggested: Fri, Mar 12 at 10:00 AM"]
    expect remarks(page_of(vic, rooms)) == [busy + " " + costs_doors, costs_doors]

    _ = add_sessions(rae, doors, [10])
    expect steps(vic) == ["Doors: suggested 10", "Rooms: suggested 12"]
    expect remarks(page_of(vic, rooms)) == [busy + " " + costs_doors, suggests]
  })
}

test "an offered date that I'm busy for leaves my plan, but can still be ruled out" {
  play(() => {
    Cast { rae, sam, vic, doors, rooms } = Cast()
    _ = add_sessions(rae, doors, [2, 10])
    _ = add_sessions(sam, rooms, [5])
    offer(vic, doors, [10])
    go_away(vic, 10, 10)
    expect steps(vic) == ["Doors: suggested 2"]
    expect remarks(page_of(vic, rooms))
      == ["This would rule out every date that you offered for “Doors”."]

    go_away(vic, 2, 2)
    expect remarks(page_of(vic, rooms)) == [costs_doors]
  })
}

// ## Applying

test "I can offer a date that doesn't suit me, after a question that says why" {
  play(() => {
    Cast { rae, sam, vic, doors, .. } = Cast()
    maze = post_study(sam, "Maze")
    for (day, hour) in [(2, 11), (3, 10), (4, 10)] { _ = add_session(sam, maze, day, hour) }
    book(rae, vic, doors, add_session(rae, doors, 2))
    take_rest(vic, 31)
    go_away(vic, 3, 4)
    tab = page_of(vic, maze)
    for when in ["Tue, Mar 2 at 11", "Wed, Mar 3 at 10", "Thu, Mar 4 at 10"] {
      tab.click("{when}:00 AM")
    }

    tab.click("Apply")
    expect tab.is_visible("A date that you've ticked doesn't suit you")
    expect tab.screen().contains(
      "You've ticked Tue, Mar 2 at 11:00 AM. {too_close} You've ticked Wed, Mar 3 at 10:00 AM and Thu, Mar 4 at 10:00 AM. {busy}"
    )
    tab.click("Change my dates")
    expect vic.send(Server.applications.mine()).size == 1

    tab.click("Apply")
    tab.click("Apply anyway")
    expect application_to(vic, maze).offered.size == 3
  })
}

test "the question gives both a date's warning and its reason" {
  play(() => {
    Cast { sam, vic, doors, rooms, .. } = Cast()
    _ = add_sessions(sam, rooms, [4])
    shortlist(vic, [doors])
    go_away(vic, 4, 4)
    tab = page_of(vic, rooms)
    tab.click("Thu, Mar 4 at 10:00 AM")
    tab.click("Apply")
    expect tab.is_visible("This could cost you “Doors”")
    expect tab.screen().contains("You've ticked Thu, Mar 4 at 10:00 AM. {busy}")
  })
}

test "a real clash comes before being busy, and that before a session that I've just done" {
  play(() => {
    Cast { rae, sam, vic, doors, .. } = Cast()
    maze = post_study(sam, "Maze")
    for (hour, minute) in [(10, 30), (11, 0), (12, 0), (13, 0)] {
      _ = add_session(sam, maze, 1, hour, minute)
    }

    book(rae, vic, doors, add_session(rae, doors, 1))
    take_rest(vic, 120)
    add_busy_hours(vic, 1, 11, 12)
    wait(1h)
    tab = page_of(vic, maze)
    doors_today = "your Mar 1 session of “Doors”."
    expect remarks(tab) == ["It overlaps {doors_today}", busy, "Too close to {doors_today}", ""]
    expect tab.count(css(".date input")) == 3
  })
}

test "I'm busy for any part of a session but its edges, and can tick all the others at once" {
  play(() => {
    Cast { sam, vic, .. } = Cast()
    maze = post_study(sam, "Maze")
    add_busy_hours(vic, tuesday, 11, 12)
    go_away(vic, 4, 5)
    for (hour, minute) in [(10, 0), (10, 1), (11, 59), (12, 0)] {
      _ = add_session(sam, maze, 2, hour, minute)
    }

    for (day, hour, minute) in [(3, 23, 0), (3, 23, 1), (5, 23, 59), (6, 0, 0)] {
      _ = add_session(sam, maze, day, hour, minute)
    }

    tab = page_of(vic, maze)
    expect remarks(tab) == ["", busy, busy, "", "", busy, busy, ""]

    tab.click("Tue, Mar 2 at 11:59 AM")
    tab.reload()
    expect boxes(tab) == "--x-----"
    tab.click("Tick all that suit me")
    expect boxes(tab) == "x--xx--x"
    expect vic.send(Server.applications.mine()).is_empty()

    set_minutes(sam, maze, 59)
    tab.reload()
    expect remarks(tab) == ["", "", busy, "", "", "", busy, ""]
  })
}

test "ticking all that suit me leaves out full dates and warnings, and only Apply sends them" {
  play(() => {
    Cast { rae, sam, vic, doors, rooms } = Cast()
    _ = add_sessions(rae, doors, [4])
    _ = add_sessions(sam, rooms, [3, 8, 9, 10])
    book(sam, joined("wen"), rooms, add_session(sam, rooms, 11))
    shortlist(vic, [doors])
    offer(vic, rooms, [3, 8])
    go_away(vic, 8, 8)
    tab = page_of(vic, rooms)
    expect boxes(tab) == "xx--."
    tab.type(css("textarea"), "Mornings are best.")
    for _ in 0..2 {
      tab.click("Tick all that suit me")
      expect boxes(tab) == "--xx."
      tab.click("Wed, Mar 10 at 10:00 AM")
    }

    expect offered_days(vic, rooms) == [3, 8]
    tab.click("Save my dates")
    sent = application_to(vic, rooms)
    expect sent.offered.map(it => it.slot.day.day) == [9] and sent.note == "Mornings are best."
  })
}

// ## What's already arranged

fn plan_notes(volunteer: TestClient) -> List<Text> {
  volunteer.open_tab("/plan").texts(css(".unsuitable"))
}

fn statuses(volunteer: TestClient, address: Str) -> List<Text> {
  volunteer.open_tab(address).texts(css(".application-status p"))
}

test "a researcher can accept a date that's too close, and only I see both bookings marked" {
  play(() => {
    Cast { rae, sam, vic, doors, .. } = Cast()
    (maze, at_eleven) = (post_study(sam, "Maze"), "Tue, Mar 2 at 11:00 AM")
    for minute in [0, 30] { _ = add_session(sam, maze, 2, 11, minute) }
    take_rest(vic, 31)
    book(rae, vic, doors, add_session(rae, doors, 2))
    tab = page_of(vic, maze)
    tab.click(at_eleven)
    tab.click("Apply")
    expect tab.screen().contains("You've ticked {at_eleven}. {too_close}")
    tab.click("Apply anyway")
    expect plan_notes(vic) == ["You offered {at_eleven}. {too_close} Change your dates"]

    sam.send(accepting(vic, maze, application_to(vic, maze).offered[0].slot.id))
    both: List<Text> = ["Too close to your Mar 2 session of “Maze”.", too_close]
    expect plan_notes(vic) == both
    expect vic.open_tab("/sessions").texts(css(".application-status .warning")) == both
    expect [doors, maze].map(id => statuses(vic, "/studies/{id}")[1]) == both
    for (by, id) in [(rae, doors), (sam, maze)] {
      screen = by.open_tab("/lab/{id}?tab=participants").screen()
      expect screen.contains("Booked")
        and not screen.contains("Too close")
        and not screen.contains("clashes")
    }
  })
}

test "a booking is only marked while it's still to come" {
  play(() => {
    Cast { rae, sam, vic, doors, .. } = Cast()
    maze = post_study(sam, "Maze")
    book(rae, vic, doors, add_session(rae, doors, 2))
    book(sam, vic, maze, add_session(sam, maze, 2, hour: 11))
    take_rest(vic, 1)
    wait(25h + 30m)
    expect [doors, maze].map(id => application_to(vic, id).unsuitable) == [none, some(too_close)]
  })
}

test "my offers and my place stay when I'm busy for them, and each of my screens says so" {
  play(() => {
    Cast { sam, vic, .. } = Cast()
    maze = post_study(sam, "Maze")
    _ = add_sessions(sam, maze, [2, 3, 9])
    for volunteer in [copy vic, joined("wen")] { offer(volunteer, maze, [2, 3]) }
    applicants = sam.send(Server.applicants.list(maze))
    (second, third) = ("Tue, Mar 2 at 10:00 AM", "Wed, Mar 3 at 10:00 AM")

    go_away(vic, 2, 2)
    expect steps(vic) == ["Maze: offered 3"]
    expect plan_notes(vic) == ["You offered {second}. {busy} Change your dates"]
    for address in ["/sessions", "/studies/{maze}"] {
      expect statuses(vic, address) == ["Offered {second} · {busy}", "Offered {third}"]
    }

    tab = vic.open_tab("/plan")
    tab.click("Change your dates")
    expect tab.address() == "/studies/{maze}"

    go_away(vic, 3, 3)
    expect steps(vic) == ["Maze: suggested 9"]
    expect plan_notes(vic) == ["You offered {second} and {third}. {busy} Change your dates"]
    expect sam.send(Server.applicants.list(maze)) == applicants and applicants[0].name == "vic"
    expect applicants[0].offered.map(it => it.availability) == [:free, :free]

    sam.send(accepting(vic, maze, applicants[0].offered[0].slot.id))
    expect timings(vic) == [second] and plan_notes(vic) == [busy]
    for address in ["/sessions", "/studies/{maze}"] {
      expect statuses(vic, address) == ["{second} · Room 1 · $20", busy]
    }
  })
}

test "my plan says so once for a study that's on two loops, until a spoiler rules its offer out" {
  play(() => {
    Cast { rae, sam, vic, doors, rooms } = Cast()
    hands = post_study(sam, "Hands", [doors])
    name_spoilers(sam, rooms, [doors])
    name_spoilers(rae, doors, [rooms, hands])
    _ = add_sessions(rae, doors, [4])
    offer(vic, doors, [4])
    shortlist(vic, [rooms, hands])
    go_away(vic, 1, 4)
    note: Text = "You offered Thu, Mar 4 at 10:00 AM. {busy} Change your dates"
    expect vic.open_tab("/plan").count(css(".loop")) == 2 and plan_notes(vic) == [note]

    book(sam, vic, rooms, add_session(sam, rooms, 1))
    expect plan_notes(vic) == [busy]
    wait(1h)
    expect vic.open_tab("/plan").texts(css(".out-of-reach a")).has("Doors")
    expect plan_notes(vic) == []
  })
}

test "an offer that really clashes shows only that, until the clash is gone" {
  play(() => {
    Cast { rae, sam, vic, doors, .. } = Cast()
    maze = post_study(sam, "Maze")
    _ = add_sessions(sam, maze, [2, 3])
    offer(vic, maze, [2, 3])
    book(rae, vic, doors, add_session(rae, doors, 2))
    go_away(vic, 2, 2)
    (second, third) = ("Tue, Mar 2 at 10:00 AM", "Wed, Mar 3 at 10:00 AM")
    offers: List<Text> = ["Offered {second} · It now clashes.", "Offered {third}"]
    expect statuses(vic, "/studies/{maze}") == offers
    expect remarks(page_of(vic, maze))[0] == "It overlaps your Mar 2 session of “Doors”."
    expect statuses(vic, "/sessions") == ["{second} · Room 1 · $20", busy] + offers
    cards = vic.open_tab("/plan").texts(css(".step"))
    expect cards.map(card => (card.contains("Doors"), card.contains("busy")))
      == [(true, true), (false, false)]

    withdraw_from(vic, doors)
    for address in ["/sessions", "/studies/{maze}"] {
      expect statuses(vic, address)[0] == "Offered {second} · {busy}"
    }

    expect plan_notes(vic) == ["You offered {second}. {busy} Change your dates"]
  })
}

test "my plan doesn't say that I'm busy for a study whose only date is an offer that clashes" {
  play(() => {
    Cast { rae, sam, vic, doors, .. } = Cast()
    maze = post_study(sam, "Maze")
    _ = add_sessions(sam, maze, [2])
    offer(vic, maze, [2])
    book(rae, vic, doors, add_session(rae, doors, 2))
    go_away(vic, 2, 3)
    expect steps(vic) == ["Doors: booked 2", "Maze: blocked by Doors"]

    // Only my times are in the way of this one.
    _ = add_sessions(sam, maze, [3])
    expect steps(vic) == ["Doors: booked 2", "Maze: busy"]
  })
}

test "a booking that clashes still says that it doesn't suit me" {
  play(() => {
    Cast { rae, sam, vic, doors, .. } = Cast()
    maze = post_study(sam, "Maze")
    book(sam, vic, maze, add_session(sam, maze, 2))
    book(rae, vic, doors, add_session(rae, doors, 3))
    name_spoilers(rae, doors, [maze])
    go_away(vic, 3, 3)
    shown = statuses(vic, "/studies/{doors}")
    expect shown[1] == busy and shown[2].contains("Too late") and plan_notes(vic) == [busy]
  })
}
