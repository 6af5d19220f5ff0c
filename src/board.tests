// The board's cards, and a study's page.
import test_tabs { css, open_tab }
import server/scenarios { anonymous, becomes_true, wait }
import ./main { play }
import ./studies
import ./testing/accounts { join_by_form, joined, researcher, signed_in }
import ./testing/bookings { application_to, applying, book }
import ./testing/cast { Cast }
import ./testing/lab { add_session, add_sessions, name_spoilers, post_study, study_details }
import ./testing/secrets { shortlist }

with scenarios, test_tabs

test "a newcomer joins and finds an empty board, and a visitor sees nothing" {
  play(() => {
    tab = open_tab("/")
    expect tab.is_visible("Some studies give away the trick of others.")
    join_by_form(tab, "vic")
    expect tab.is_visible("No study is looking for volunteers just now. Come back soon.")
    expect anonymous().send(Server.board.list()) fails e and e.kind is :signed_out
  })
}

test "the board has the newest study first, and can be searched and filtered" {
  play(() => {
    rae = researcher("rae")
    _ = post_study(rae, "Far doors")
    drift = Details { ..study_details("Drift"), topic: :motion, minutes: 45, pay: 12.50 }
    _ = rae.send(Server.studies.post(drift))

    tab = joined("vic").open_tab("/")
    expect tab.texts(css(".study h2")) == ["Drift", "Far doors"]
    expect tab.texts(css(".byline")) == ["Motion · rae", "Depth and size · rae"]
    expect tab.texts(css(".facts li")) == ["$12.50", "45 min", "Room 1", "$20", "60 min", "Room 1"]

    tab.type("Search studies", "DOORS rae")
    expect tab.texts(css(".study h2")) == ["Far doors"]
    tab.type("Topic", "motion")
    expect tab.is_visible("No study matches that.")
    tab.type("Search studies", "")
    expect tab.texts(css(".study h2")) == ["Drift"]
  })
}

test "a study's page says which to do before it, and which after" {
  play(() => {
    Cast { rae, vic, doors, rooms, .. } = Cast()
    _ = post_study(rae, "Hands", [doors])
    rae.send(Server.studies.close(post_study(rae, "Over", [doors])))
    tab = vic.open_tab("/")
    tab.click("Doors")
    expect tab.texts(css(".first a")) == ["Hands"] and tab.texts(css(".later a")) == ["Rooms"]
    tab.click("Rooms")
    expect tab.address() == "/studies/{rooms}"
    expect tab.texts(css(".first a")) == ["Doors"] and tab.count(css(".later")) == 0
    expect tab.is_visible("There are no dates just now.")
  })
}

test "it names a closed study that it spoils, to a volunteer who is still waiting for that" {
  play(() => {
    Cast { rae, vic, doors, rooms, .. } = Cast()
    vic.send(applying(doors, [add_session(rae, doors, 9)]))
    rae.send(Server.studies.close(doors))
    tab = vic.open_tab("/studies/{rooms}")
    expect tab.texts(css(".first a")) == ["Doors"]
    expect not tab.screen().contains("Any order will do")
  })
}

test "a volunteer ticks dates, changes them, is booked and withdraws, even if a reply is lost" {
  play(() => {
    Cast { rae, vic, doors, .. } = Cast()
    _ = add_sessions(rae, doors, [4, 9])
    tab = vic.open_tab("/studies/{doors}")
    tab.click("Apply")
    expect tab.is_visible("Tick at least one date that you can make.")
    tab.click("Thu, Mar 4 at 10:00 AM")
    tab.type(css("textarea"), "I wear contacts.")
    tab.set_network(:lost_reply(1))
    tab.click("Apply")
    wait(45s)
    expect tab.texts(css(".application-status p")) == ["Offered Thu, Mar 4 at 10:00 AM"]
    expect application_to(vic, doors).standing.attempt == 1

    tab.click("Tue, Mar 9 at 10:00 AM")
    tab.click("Save my dates")
    expect tab.count(css(".application-status p")) == 2
    expect application_to(vic, doors).note == "I wear contacts."
    lab = rae.open_tab("/lab/{doors}")
    lab.click("Accept vic for Tue, Mar 9 at 10:00 AM")
    lab.click("Participants")
    expect lab.is_visible("I wear contacts.")

    expect becomes_true(15s, () => tab.is_visible("Booked")) and not tab.is_visible("Save my dates")
    tab.reload()
    tab.click("Withdraw from Doors")
    tab.click("Withdraw")
    expect tab.is_visible("Withdrawn") and tab.is_visible("Apply")
  })
}

test "a date that's full or clashes with a booking says why, and the server refuses it too" {
  play(() => {
    Cast { rae, sam, vic, doors, rooms } = Cast()
    hands = post_study(rae, "Hands", [doors])
    book(rae, vic, hands, add_session(rae, hands, 4))
    book(sam, vic, rooms, add_session(sam, rooms, 11))
    [early, full, free, late] = [4, 8, 9, 11].map(
      day => add_session(rae, doors, day, 14, places: if day == 9 { 3 } else { 1 })
    ) else never
    book(rae, joined("wen"), doors, full)
    book(rae, joined("xia"), doors, free)

    tab = vic.open_tab("/studies/{doors}")
    reasons: List<Text> = [
      "Too early: it would spoil your Mar 4 session of “Hands”.",
      "Too late: your Mar 11 session of “Rooms” spoils it.",
    ]
    expect tab.texts(css(".why")) == reasons
    expect tab.texts(css(".places")) == ["1 place left", "Full", "2 places left", "1 place left"]
    expect tab.count(css("[type=checkbox]")) == 1
    expect vic.send(applying(doors, [free, early])) fails e and e.message == reasons[0]
    expect vic.send(applying(doors, [late])) fails e and e.message == reasons[1]
    expect vic.send(applying(doors, [full])) fails e and e.message == "That session is full."
  })
}

test "a researcher isn't offered their own study, and only an admin is offered Close" {
  play(() => {
    Cast { rae, vic, doors, .. } = Cast()
    _ = add_session(rae, doors, 4)
    expect not rae.open_tab("/studies/{doors}").is_visible("Apply")
    tab = vic.open_tab("/studies/{doors}")
    expect not tab.is_visible("Close as admin")
    signed_in("admin").open_tab("/studies/{doors}").click("Close as admin")
    expect becomes_true(15s, () => tab.is_visible("This study is no longer taking applications."))
  })
}

test "each card says how it bears on the shortlist, and when it's next on" {
  play(() => {
    Cast { rae, sam, vic, doors, rooms } = Cast()
    _ = post_study(rae, "Hands", [doors])
    book(rae, joined("wen"), doors, add_session(rae, doors, 4))
    _ = add_session(rae, doors, 9)
    tab = vic.open_tab("/")
    expect tab.count(css(".caution")) == 0
    expect tab.texts(css(".next-day")) == ["No open dates", "Next on Tue, Mar 9", "No open dates"]

    // The cards are Hands, Doors and Rooms.
    tab.click("Shortlist Doors")
    expect tab.texts(css(".caution"))
      == ["Do this before “Doors”.", "Do “Doors” first, or this will rule you out."]
    name_spoilers(sam, rooms, [doors])
    tab.reload()
    expect tab.texts(css(".caution"))[1] == "You can't do both this and “Doors”."

    book(sam, vic, rooms, add_session(sam, rooms, 1))
    wait(1h)
    tab.reload()
    expect tab.texts(css(".caution")) == ["You've done “Rooms”, which spoils this."]
    expect tab.texts(css(".foot .badge")) == ["Booked"]
  })
}

test "wherever I apply, I'm told that the researcher may work out my other studies" {
  play(() => {
    Cast { rae, vic, doors, .. } = Cast()
    _ = add_session(rae, doors, 9)
    shortlist(vic, [doors])
    notice = "They can see whether a date clashes with your other studies, and may be able to work out which."
    tab = vic.open_tab("/studies/{doors}")
    expect tab.texts(css("form small"))[0].ends_with(notice)
    tab.visit("/plan")
    tab.click("Apply to Doors")
    expect tab.texts(css("dialog"))[0].contains(notice)
  })
}
