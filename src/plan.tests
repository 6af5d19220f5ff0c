// My plan, with no times to work around: its order, its dates, its loops and its chart.
import test_tabs { css }
import server/scenarios { becomes_true, wait }
import ./main { play }
import ./studies
import ./testing/accounts { joined }
import ./testing/bookings { applying, book, offered_days, turning_down }
import ./testing/cast { Cast }
import ./testing/lab { add_session, add_sessions, name_spoilers, post_study }
import ./testing/screens { steps }
import ./testing/secrets { shortlist }

with scenarios

test "the plan follows a volunteer from shortlist to booking, and passes over a full date" {
  play(() => {
    Cast { rae, sam, vic, doors, rooms } = Cast()
    shortlist(vic, [rooms, doors])
    expect steps(vic) == ["Doors: no dates", "Rooms: no dates"]

    [full, ninth, twelfth] = add_sessions(rae, doors, [4, 9, 12]) else never
    _ = add_sessions(sam, rooms, [5, 9, 10, 15], hour: 15)
    expect steps(vic) == ["Doors: suggested 4", "Rooms: suggested 5"]
    book(rae, joined("wen"), doors, full)
    expect steps(vic) == ["Doors: suggested 9", "Rooms: suggested 10"]
    vic.send(applying(doors, [twelfth]))
    expect steps(vic) == ["Doors: offered 12", "Rooms: suggested 15"]
    book(rae, vic, doors, ninth)
    expect steps(vic) == ["Doors: booked 9", "Rooms: suggested 10"]
  })
}

test "the plan leaves an offered date if another would keep both open" {
  play(() => {
    Cast { rae, sam, vic, doors, rooms } = Cast()
    vic.send(applying(rooms, [add_session(sam, rooms, 5)]))
    shortlist(vic, [doors])
    _ = add_session(rae, doors, 9)
    expect steps(vic) == ["Doors: suggested 9", "Rooms: blocked by Doors"]
    _ = add_session(sam, rooms, 12)
    expect steps(vic) == ["Doors: suggested 9", "Rooms: suggested 12"]
    expect vic.send(Server.plan.mine()).steps[1].puts_at_risk.map(it => it.title) == ["Doors"]
  })
}

test "it still keeps to the offered dates of a study that has nothing to do with that" {
  play(() => {
    Cast { rae, sam, vic, doors, rooms } = Cast()
    hands = post_study(rae, "Hands")
    _ = (add_session(rae, doors, 9), add_session(sam, rooms, 12), add_session(rae, hands, 2))
    vic.send(applying(rooms, [add_session(sam, rooms, 5)]))
    vic.send(applying(hands, [add_session(rae, hands, 20)]))
    shortlist(vic, [doors])
    expect steps(vic) == ["Doors: suggested 9", "Rooms: suggested 12", "Hands: offered 20"]
  })
}

test "a study gives up its earliest date if that lets the others be done" {
  play(() => {
    Cast { rae, sam, vic, doors, rooms } = Cast()
    hands = post_study(rae, "Hands")
    _ = add_sessions(rae, doors, [4, 20])
    _ = add_sessions(rae, hands, [4, 9])
    _ = add_session(sam, rooms, 5)
    shortlist(vic, [doors, rooms, hands])
    expect steps(vic) == ["Doors: suggested 4", "Rooms: suggested 5", "Hands: suggested 9"]
  })
}

test "a booked spoiler blocks later dates, and once it has begun the study is out of reach" {
  play(() => {
    Cast { rae, sam, vic, doors, rooms } = Cast()
    over = post_study(rae, "Over")
    _ = add_session(rae, doors, 9)
    shortlist(vic, [doors, rooms, over])
    rae.send(Server.studies.close(over))
    book(sam, vic, rooms, add_session(sam, rooms, 1))
    expect steps(vic) == ["Doors: blocked by Rooms", "Rooms: booked 1"]

    wait(1h)
    expect steps(vic).is_empty()
    expect vic.send(Server.plan.mine()).out_of_reach.map(it => it.reason) == [
      "You've done “Rooms”, which spoils it.",
      "You've already taken part.",
      "It's no longer taking applications.",
    ]
  })
}

test "a spoiler waits until tomorrow for a study that was done this morning" {
  play(() => {
    Cast { rae, sam, vic, doors, rooms } = Cast()
    book(rae, vic, doors, add_session(rae, doors, 1))
    _ = add_sessions(sam, rooms, [1, 2], hour: 16)
    shortlist(vic, [rooms])
    wait(3h)
    expect steps(vic) == ["Rooms: suggested 2"]
  })
}

test "a study that closes stays in the plan for the dates that were already offered" {
  play(() => {
    Cast { rae, vic, doors, .. } = Cast()
    (_, late) = (add_session(rae, doors, 4), add_session(rae, doors, 9))
    vic.send(applying(doors, [late]))
    rae.send(Server.studies.close(doors))
    expect steps(vic) == ["Doors: offered 9"]
    expect vic.send(Server.plan.mine()).steps[0].open_days.map(day => day.day) == [9]
  })
}

test "no booking is blamed for a date that a closed study would never have given" {
  play(() => {
    Cast { rae, vic, doors, .. } = Cast()
    hands = post_study(rae, "Hands")
    vic.send(applying(doors, [add_session(rae, doors, 1)]))
    _ = add_sessions(rae, doors, [9, 12])
    book(rae, vic, hands, add_session(rae, hands, 9))
    rae.send(Server.studies.close(doors))
    wait(2h)
    expect steps(vic) == ["Hands: booked 9", "Doors: no dates"]
  })
}

// ## Through the page

test "a volunteer reads their plan, and applies for a date that it suggests" with test_tabs {
  play(() => {
    Cast { rae, sam, vic, doors, rooms } = Cast()
    tab = vic.open_tab("/plan")
    expect tab.is_visible("Browse the studies")
    hands = post_study(rae, "Hands", [rooms])
    _ = add_session(rae, doors, 9)
    _ = add_sessions(sam, rooms, [5, 12])
    shortlist(vic, [rooms, hands, doors])
    tab.reload()

    expect tab.texts(css(".steps h3")) == ["Doors", "Hands", "Rooms"]
    expect tab.texts(css(".order-number")) == ["1", "2", "3"]
    expect tab.texts(css(".timing")) == [
      "Suggested: Tue, Mar 9 at 10:00 AM",
      "It has no open dates just now.",
      "Suggested: Fri, Mar 12 at 10:00 AM",
    ]
    expect tab.texts(css(".caution")) == [
      "Has to follow “Hands” and “Doors”, which it spoils.",
      "That date would leave no date for “Hands”.",
    ]
    expect tab.is_visible("Dates found for 2 of 3, paying $40 in all.")

    tab.click("Drop Hands")
    tab.click("Apply to Rooms")
    tab.click("Apply")
    expect tab.texts(css(".steps .badge")) == ["Applied"]
    expect offered_days(vic, rooms) == [12]

    sam.send(turning_down(vic, rooms))
    expect becomes_true(15s, () => tab.is_visible("Your last application to it was declined."))
  })
}

test "a loop is pointed out, and dropping one of its studies puts the rest in order"
    with test_tabs {
  play(() => {
    Cast { rae, sam, vic, doors, rooms } = Cast()
    hands = post_study(rae, "Hands", [doors])
    name_spoilers(sam, rooms, [hands])
    shortlist(vic, [doors, hands, rooms, post_study(sam, "Colors")])

    tab = vic.open_tab("/plan")
    expect tab.texts(css(".loop a")) == ["Doors", "Rooms", "Hands"]
    expect tab.texts(css(".loop small"))
      == ["has to come before “Rooms”", "has to come before “Hands”", "has to come before “Doors”"]
    expect tab.texts(css(".steps h3")) == ["Colors"]
    tab.click("Drop Rooms")
    expect tab.count(css(".loop")) == 0
    expect tab.texts(css(".steps h3")) == ["Hands", "Doors", "Colors"]
  })
}

test "a loop through a booking offers Withdraw, and a spoiled study says what spoiled it"
    with test_tabs {
  play(() => {
    Cast { sam, vic, doors, rooms, .. } = Cast()
    name_spoilers(sam, rooms, [doors])
    book(sam, vic, rooms, add_session(sam, rooms, 1))
    shortlist(vic, [doors])
    tab = vic.open_tab("/plan")
    expect tab.is_visible("Drop Doors") and tab.is_visible("Withdraw from Rooms")
    wait(1h)
    tab.reload()
    expect tab.count(css(".loop")) == 0
    expect tab.texts(css(".out-of-reach small")) == ["You've done “Rooms”, which spoils it."]
  })
}

test "the chart puts each study on its day, and joins it to the one that it has to follow"
    with test_tabs {
  play(() => {
    Cast { rae, sam, vic, doors, rooms } = Cast()
    book(rae, vic, doors, add_session(rae, doors, 6))
    hands = post_study(rae, "Hands")
    _ = add_session(rae, hands, 2)
    _ = add_sessions(sam, rooms, [4, 9, 16, 30])
    shortlist(vic, [rooms, hands])

    // It runs from the 2nd to the 16th, so a day is 6% wide. The 4th is too early for Rooms, and
    // the 30th is too far off to show.
    tab = vic.open_tab("/plan")
    expect tab.texts(css(".chart li")) == ["Hands", "Doors", "Rooms"]
    expect tab.texts(css(".tick")) == ["Mar 2", "Mar 6", "Mar 10", "Mar 14"]
    expect tab.count(css("g.planned")) == 3
    expect tab.count(
      css(
        "g circle[cx='8%'][cy='48'], g.booked circle[cx='32%'][cy='88'], g circle[cx='50%'][cy='128']"
      )
    ) == 3
    expect tab.attribute(css("circle.open"), "cx") == "92%"
    expect ["x1", "y1", "x2", "y2"].map(name => tab.attribute(css("line.link"), name) else "")
      == ["32%", "88", "50%", "128"]
  })
}
