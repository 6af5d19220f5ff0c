// What a volunteer is warned of, on a study's page and in their plan.
import test_tabs { css }
import server/scenarios { TestClient }
import ./applicants
import ./applications
import ./testing/accounts { joined, researcher }
import ./testing/bookings { accepting, application_to, book, offer, withdraw_from }
import ./testing/cast { Cast }
import ./testing/lab { add_session, name_spoilers, post_study }
import ./testing/screens { remarks, suggests }
import ./testing/secrets { shortlist }
import ./testing/server { play }

// Posts a study with a session at 10:00 on each of these days of March, and returns its id.
fn post_on(by: TestClient, title: Str, days: List<Int>, spoilers: List<Text> = []) -> Text {
  id = post_study(by, title, spoilers)
  for day in days { _ = add_session(by, id, day) }
  id
}

// Maze spoils Rooms, which spoils Doors. Rae runs them all.
data Chain { rae: TestClient, vic: TestClient, doors: Text, rooms: Text, maze: Text }

fn Chain.new(doors_days: List<Int>, rooms_days: List<Int>, maze_days: List<Int>) -> Chain {
  rae = researcher("rae")
  maze = post_on(rae, "Maze", maze_days)
  rooms = post_on(rae, "Rooms", rooms_days, [maze])
  doors = post_on(rae, "Doors", doors_days, [rooms])
  Chain { rae, vic: joined("vic"), doors, rooms, maze }
}

test "a date that leaves no room for the middle of a chain is warned of, and can still be had"
    with scenarios, test_tabs {
  play(() => {
    Chain { rae, vic, doors, rooms, maze } = Chain([4], [3, 9], [5, 15])
    shortlist(vic, [doors, rooms, maze])
    tab = vic.open_tab("/studies/{maze}")
    expect remarks(tab) == ["This would leave no date for “Rooms”.", suggests]

    tab.click("Fri, Mar 5 at 10:00 AM")
    tab.click("Mon, Mar 15 at 10:00 AM")
    tab.click("Apply")
    expect tab.is_visible("This could cost you “Rooms”")
    tab.click("Apply anyway")
    tab.visit("/plan")
    expect tab.texts(css(".step:nth-child(3) h3")) == ["Maze"]
    expect tab.texts(css(".step:nth-child(3) .warning"))
      == ["A date that you offered would leave no date for “Rooms”."]

    offered = rae.send(Server.applicants.list(maze))[0].offered
    expect offered.map(date => date.availability) == [:free, :free]
    rae.send(accepting(vic, maze, offered[0].slot.id))
    tab.reload()
    expect tab.is_visible("None of its dates fits with “Maze” and “Doors”.")
  })
}

test "a study that isn't in the plan doesn't lengthen a chain" with scenarios, test_tabs {
  play(() => {
    Chain { vic, rooms, maze, .. } = Chain([4], [3, 9], [5, 15])
    shortlist(vic, [rooms, maze])
    expect remarks(vic.open_tab("/studies/{maze}")) == [suggests, ""]
  })
}

test "a late date for the start of a chain can cost its end" with scenarios, test_tabs {
  play(() => {
    Chain { vic, doors, rooms, maze, .. } = Chain([2, 8], [5, 12], [10])
    shortlist(vic, [doors, rooms, maze])
    expect remarks(vic.open_tab("/studies/{doors}"))
      == [suggests, "This would leave no date for “Maze”."]
  })
}

test "in a longer chain, only the study that would lose its date is named"
    with scenarios, test_tabs {
  play(() => {
    (rae, vic) = (researcher("rae"), joined("vic"))
    d = post_on(rae, "D", [7, 12])
    c = post_on(rae, "C", [5, 8], [d])
    b = post_on(rae, "B", [3, 6], [c])
    shortlist(vic, [post_on(rae, "A", [4], [b]), b, c, d])
    expect remarks(vic.open_tab("/studies/{d}")) == ["This would leave no date for “C”.", suggests]
  })
}

test "a date that would close a loop names the studies on it" with scenarios, test_tabs {
  play(() => {
    Chain { rae, vic, doors, rooms, maze } = Chain([4], [9], [2])
    name_spoilers(rae, maze, [doors])
    shortlist(vic, [doors, rooms])
    expect remarks(vic.open_tab("/studies/{maze}"))
      == ["This would leave no date for “Doors” and “Rooms”."]
  })
}

test "a date that I couldn't be accepted for still names what it rules out by itself"
    with scenarios, test_tabs {
  play(() => {
    Cast { rae, sam, doors, rooms, .. } = Cast()
    _ = add_session(rae, doors, 9)
    for day in [5, 12] { _ = add_session(sam, rooms, day) }
    shortlist(sam, [doors])
    expect remarks(sam.open_tab("/studies/{rooms}"))
      == ["This would leave no date for “Doors”.", ""]
  })
}

// ## Applications that are waiting

test "a date that would rule out every date that was offered to another study is warned of"
    with scenarios, test_tabs {
  play(() => {
    Chain { vic, doors, rooms, .. } = Chain([2, 10], [5, 12], [])
    offer(vic, doors, [10])
    tab = vic.open_tab("/studies/{rooms}")
    expect remarks(tab) == ["This would rule out every date that you offered for “Doors”.", ""]

    tab.click("Fri, Mar 5 at 10:00 AM")
    tab.click("Apply")
    expect tab.is_visible("This could cost you “Doors”")
    expect tab.screen().contains("would rule out every date that you offered for “Doors”.")
    expect vic.send(Server.applications.mine()).size == 1
    tab.click("Apply anyway")
    tab.visit("/plan")
    expect tab.texts(css(".step h3")) == ["Doors", "Rooms"]
    expect tab.texts(css(".step .warning")) == [
      "A date that you offered would rule out every date that you offered for “Rooms”.",
      "A date that you offered would rule out every date that you offered for “Doors”.",
    ]

    withdraw_from(vic, rooms)
    offer(vic, doors, [2, 10])
    tab.visit("/studies/{rooms}")
    expect remarks(tab) == ["", ""]
  })
}

test "so is a date that would leave the offered dates of a spoiler too early"
    with scenarios, test_tabs {
  play(() => {
    Chain { vic, doors, rooms, .. } = Chain([2, 10], [5, 12], [])
    offer(vic, rooms, [5])
    expect remarks(vic.open_tab("/studies/{doors}"))
      == ["", "This would rule out every date that you offered for “Rooms”."]
  })
}

test "a study that would have no date at all is only named for that" with scenarios, test_tabs {
  play(() => {
    Chain { vic, doors, rooms, .. } = Chain([10], [5, 12], [])
    offer(vic, doors, [10])
    expect remarks(vic.open_tab("/studies/{rooms}"))
      == ["This would leave no date for “Doors”.", ""]
  })
}

test "a date can overlap one study's offered date and leave none for another"
    with scenarios, test_tabs {
  play(() => {
    Chain { rae, vic, doors, rooms, .. } = Chain([10], [5], [])
    offer(vic, post_on(rae, "Hands", [5, 6]), [5])
    shortlist(vic, [doors])
    expect remarks(vic.open_tab("/studies/{rooms}")) == [
      "This would leave no date for “Doors”. This would rule out every date that you offered for “Hands”.",
    ]
  })
}

test "the plan doesn't blame an offered date for what its own suggestion would cost"
    with scenarios, test_tabs {
  play(() => {
    Chain { rae, vic, doors, rooms, .. } = Chain([], [5, 12], [])
    offer(vic, rooms, [5])
    shortlist(vic, [doors])
    book(rae, joined("wen"), rooms, application_to(vic, rooms).offered[0].slot.id)
    tab = vic.open_tab("/plan")
    expect tab.is_visible("Suggested: Fri, Mar 12 at 10:00 AM")
    expect tab.texts(css(".step .warning")) == ["That date would leave no date for “Doors”."]
  })
}

// ## Studies with the same title

test "the question before I apply names both of two studies with the same title"
    with scenarios, test_tabs {
  play(() => {
    Chain { rae, vic, doors, rooms, .. } = Chain([9], [5], [])
    shortlist(vic, [doors])
    offer(vic, post_on(rae, "Doors", [2, 10], [rooms]), [10])
    tab = vic.open_tab("/studies/{rooms}")
    tab.click("Fri, Mar 5 at 10:00 AM")
    tab.click("Apply")
    expect tab.is_visible("This could cost you “Doors” and “Doors”")
    expect tab.screen().contains("A date that you've ticked would rule out every date")
  })
}

test "it names each study once, whatever its title, its loss and the number of dates that cost it"
    with scenarios, test_tabs {
  (title, first_day, second_day) = (each("Doors", "Hands"), each(2, 11), each(3, 12))
  play(() => {
    Chain { rae, vic, doors, rooms, .. } = Chain([first_day, 9], [5, 6], [])
    offer(vic, doors, [9])
    offer(vic, post_on(rae, title, [second_day, 10], [rooms]), [10])
    tab = vic.open_tab("/studies/{rooms}")
    for date in ["Fri, Mar 5", "Sat, Mar 6"] { tab.click("{date} at 10:00 AM") }
    tab.click("Apply")
    named = tab.texts(css("dialog h2"))[0].split_text("“").list()[1..]
    expect named.map(it => Text(it.cut_text("”").0)).sorted().join(" ") == "Doors {title}"
  })
}
