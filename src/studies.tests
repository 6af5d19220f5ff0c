import test_tabs { css }
import server/scenarios
import ./main { play }
import ./testing/accounts { joined, researcher }
import ./testing/lab { name_spoilers, post_study, study_details }

test "a volunteer can't post a study" with scenarios {
  play(() => {
    expect post_study(joined("vic"), "Doors") fails e
      and e.message == "This is for researchers. An admin can make you one."
  })
}

test "a researcher posts a study that names a spoiler, and then edits it"
    with scenarios, test_tabs {
  play(() => {
    (rae, rooms) = (researcher("rae"), post_study(researcher("sam"), "Rooms"))
    tab = rae.open_tab("/lab")
    expect tab.is_visible("You haven't posted a study yet.")
    tab.click("Post a study")
    tab.type("Title", "Doors")
    tab.type(css("textarea"), "Walk to a door.")
    tab.type("Where", "Room 2")
    tab.type("Length in minutes", "2")
    tab.type("Pay in USD", "12.50")
    tab.type("Studies that would spoil this one", "roo")
    tab.click(css("[role=option]", text: "Rooms (sam)"))
    tab.click("Post study")
    expect tab.is_visible("A session lasts from 5 to 480 minutes.")
    tab.type("Length in minutes", "30")
    tab.click("Post study")
    expect tab.texts(css(".facts li")) == ["$12.50", "30 min", "Room 2"]
    expect rae.send(Server.studies.mine()).map(study => study.details.spoilers) == [[rooms]]

    tab.click("Edit")
    tab.type("Title", "Far doors")
    tab.type("How to reach you", "Call 555 0100")
    tab.click(css(".chip-remove"))
    tab.click("Save")
    expect tab.texts(css("h1")) == ["Far doors"]
    expect rae.send(Server.studies.mine())[0].details.spoilers.is_empty()
    tab.click("View")
    expect tab.is_visible("Call 555 0100")
  })
}

test "a spoiler has to be another study that's on the board, named once" with scenarios {
  play(() => {
    rae = researcher("rae")
    (doors, rooms) = (post_study(rae, "Doors"), post_study(rae, "Rooms"))
    expect name_spoilers(rae, doors, [doors]) fails e and e.message == "A study can't spoil itself."
    expect name_spoilers(rae, doors, [rooms, rooms]) fails e and e.message.contains("just once")
    expect post_study(rae, "Hands", ["nothing"]) fails e
      and e.message.contains("isn't on the board")
  })
}

test "an edit from a screen that's out of date doesn't undo a newer one" with scenarios {
  play(() => {
    rae = researcher("rae")
    (doors, rooms) = (post_study(rae, "Doors"), post_study(rae, "Rooms"))
    name_spoilers(rae, doors, [rooms])
    late = Edit.of(study_details("Doors"), study_details("Far doors"))
    expect rae.send(Server.studies.revise(doors, late)) fails _
    expect rae.send(Server.studies.one(doors)).details.spoilers == [rooms]
  })
}
