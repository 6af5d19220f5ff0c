// What a volunteer is warned of, on a study's page and in their plan.
import test_tabs { css }
import server/scenarios
import ./applicants
import ./applications
import ./main { play }
import ./testing/accounts { joined, researcher }
import ./testing/bookings { accepting, application_to, book, offer, withdraw_from }
import ./testing/cast { Cast, Chain }
import ./testing/lab { add_session, add_sessions, name_spoilers, post_study }
import ./testing/screens { remarks, suggests }
import ./testing/secrets { shortlist }

test "a date that leaves no room for the middle of a chain is warned of, and can still be had"
    with scenarios, test_tabs {
  play(() => {
    Chain { rae, vic, doors, rooms, maze } = Chain([4], [3, 9], [5, 15])
    shortlist(vic, [doors, rooms, maze])
    tab = vic.open_tab("/studies/{maze}")
    expect remarks(tab) == ["This would leave no date for “Rooms”.", suggests]

    tab.click("Fri, Mar 5 at 10:00 AM")
    tab.click("Mon, Mar 15 at 10:00 AM")
    tab.click("Apply")
    expect tab.is_visible("This could cost you “Rooms”")
    tab.click("Apply anyway")
    tab.visit("/plan")
    expect tab.texts(css(".step:nth-child(3) h3")) == ["Maze"]
    expect tab.texts(css(".step:nth-child(3) .warning"))
      == ["A date that you offered would leave no date for “Rooms”."]

    offered = rae.send(Server.applicants.list(maze))[0].offered
    expect offered.map(date => date.availability) == [:free, :free]
    rae.send(accepting(vic, maze, offered[0].slot.id))
    tab.reload()
    expect tab.is_visible("None of its dates fits with “Maze” and “Doors”.")
  })
}

test "a study that isn't in the plan doesn't lengthen a chain" with scenarios, test_tabs {
  play(() => {
    Chain { vic, rooms, maze, .. } = Chain([4], [3, 9], [5, 15])
    shortlist(vic, [rooms, maze])
    expect remarks(vic.open_tab("/studies/{maze}")) == [suggests, ""]
  })
}

test "a late date for the start of a chain can cost its end" with scenarios, test_tabs {
  play(() => {
    Chain { vic, doors, rooms, maze, .. } = Chain([2, 8], [5, 12], [10])
    shortlist(vic, [doors, rooms, maze])
    expect remarks(vic.open_tab("/studies/{doors}"))
      == [suggests, "This would leave no date for “Maze”."]
  })
}

test "in a longer chain, only the study that would lose its date is named"
    with scenarios, test_tabs {
  play(() => {
    (rae, vic) = (researcher("rae"), joined("vic"))
    d = post_study(rae, "D", days: [7, 12])
    c = post_study(rae, "C", [d], days: [5, 8])
    b = post_study(rae, "B", [c], days: [3, 6])
    shortlist(vic, [post_study(rae, "A", [b], days: [4]), b, c, d])
    expect remarks(vic.open_tab("/studies/{d}")) == ["This would leave no date for “C”.", suggests]
  })
}

test "a date that would close a loop names the studies on it" with scenarios, test_tabs {
  play(() => {
    Chain { rae, vic, doors, rooms, maze } = Chain([4], [9], [2])
    name_spoilers(rae, maze, [doors])
    shortlist(vic, [doors, rooms])
    expect remarks(vic.open_tab("/studies/{maze}"))
      == ["This would leave no date for “Doors” and “Rooms”."]
  })
}

test "a date that I couldn't be accepted for still names what it rules out by itself"
    with scenarios, test_tabs {
  play(() => {
    Cast { rae, sam, doors, rooms, .. } = Cast()
    _ = add_session(rae, doors, 9)
    _ = add_sessions(sam, rooms, [5, 12])
    shortlist(sam, [doors])
    expect remarks(sam.open_tab("/studies/{rooms}"))
      == ["This would leave no date for “Doors”.", ""]
  })
}

// ## Applications that are waiting

test "a date that would rule out every date that was offered to another study is warned of"
    with scenarios, test_tabs {
  play(() => {
    Chain { vic, doors, rooms, .. } = Chain([2, 10], [5, 12], [])
    offer(vic, doors, [10])
    tab = vic.open_tab("/studies/{rooms}")
    expect remarks(tab) == ["This would rule out every date that you offered for “Doors”.", ""]

    tab.click("Fri, Mar 5 at 10:00 AM")
    tab.click("Apply")
    expect tab.is_visible("This could cost you “Doors”")
    expect tab.screen().contains("would rule out every date that you offered for “Doors”.")
    expect vic.send(Server.applications.mine()).size == 1
    tab.click("Apply anyway")
    tab.visit("/plan")
    expect tab.texts(css(".step h3")) == ["Doors", "Rooms"]
    expect tab.texts(css(".step .warning")) == [
      "A date that you offered would rule out every date that you offered for “Rooms”.",
      "A date that you offered would rule out every date that you offered for “Doors”.",
    ]

    withdraw_from(vic, rooms)
    offer(vic, doors, [2, 10])
    tab.visit("/studies/{rooms}")
    expect remarks(tab) == ["", ""]
  })
}

test "so is a date that would leave the offered dates of a spoiler too early"
    with scenarios, test_tabs {
  play(() => {
    Chain { vic, doors, rooms, .. } = Chain([2, 10], [5, 12], [])
    offer(vic, rooms, [5])
    expect remarks(vic.open_tab("/studies/{doors}"))
      == ["", "This would rule out every date that you offered for “Rooms”."]
  })
}

test "a study that would have no date at all is only named for that" with scenarios, test_tabs {
  play(() => {
    Chain { vic, doors, rooms, .. } = Chain([10], [5, 12], [])
    offer(vic, doors, [10])
    expect remarks(vic.open_tab("/studies/{rooms}"))
      == ["This would leave no date for “Doors”.", ""]
  })
}

test "a date can overlap one study's offered date and leave none for another"
    with scenarios, test_tabs {
  play(() => {
    Chain { rae, vic, doors, rooms, .. } = Chain([10], [5], [])
    offer(vic, post_study(rae, "Hands", days: [5, 6]), [5])
    shortlist(vic, [doors])
    expect remarks(vic.open_tab("/studies/{rooms}")) == [
      "This would leave no date for “Doors”. This would rule out every date that you offered for “Hands”.",
    ]
  })
}

test "the plan doesn't blame an offered date for what its own suggestion would cost"
    with scenarios, test_tabs {
  play(() => {
    Chain { rae, vic, doors, rooms, .. } = Chain([], [5, 12], [])
    offer(vic, rooms, [5])
    shortlist(vic, [doors])
    book(rae, joined("wen"), rooms, application_to(vic, rooms).offered[0].slot.id)
    tab = vic.open_tab("/plan")
    expect tab.is_visible("Suggested: Fri, Mar 12 at 10:00 AM")
    expect tab.texts(css(".step .warning")) == ["That date would leave no date for “Doors”."]
  })
}
