// A volunteer keeps the length and the pay that they agreed to.
import test_tabs { css }
import server/scenarios { TestClient }
import ./applicants { Cast, accepting, record }
import ./applications { applying }
import ./main { play }
import ./sessions { add_session, wait_until }
import ./studies { post_study, set_minutes }

with scenarios, test_tabs

test "a study isn't made longer while anyone is waiting for it, booked for it or still at it" {
  play(() => {
    Cast { sam, vic, .. } = Cast()
    maze = post_study(sam, "Maze")
    session = add_session(sam, maze, 2)
    vic.send(applying(maze, [session]))

    tab = sam.open_tab("/lab/{maze}/edit")
    tab.type("Length in minutes", "61")
    tab.type("Where", "Room 2")
    tab.click("Save")
    expect tab.screen().contains("It can't be made longer while anyone is waiting for an answer")
    expect vic.open_tab("/studies/{maze}").texts(css(".facts li")) == ["$20", "60 min", "Room 1"]

    set_minutes(sam, maze, 45)
    sam.send(accepting(vic, maze, session))
    expect set_minutes(sam, maze, 60) fails e and e.message.contains("wouldn't have ended yet")
    wait_until(2, hour: 12)
    record(sam, vic, maze, true)
    expect set_minutes(sam, maze, 180) fails e and e.message.contains("wouldn't have ended yet")
    expect sam.send(Server.studies.one(maze)).details.minutes == 45
    set_minutes(sam, maze, 90)
    expect sam.send(Server.studies.one(maze)).details.minutes == 90
  })
}
