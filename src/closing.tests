// An admin's decisions stick: closing a study, and disabling or demoting someone.
import calls { Seen }
import test_tabs { css }
import server/scenarios { TestClient }
import ./account { signed_in }
import ./applicants { accepting, book }
import ./applications { application_to, applying }
import ./main { play }
import ./people { invited }
import ./sessions { add_session }
import ./studies { post_study, researcher }
import ./board

with scenarios, test_tabs

fn on_the_board(viewer: TestClient) -> List<Text> {
  viewer.send(Server.board.list()).map(it => it.details.title)
}

test "a study that an admin has closed stays closed until an admin reopens it" {
  play(() => {
    (sam, admin) = (researcher("sam"), signed_in("admin"))
    maze = post_study(sam, "Maze")
    admin.open_tab("/studies/{maze}").click("Close as admin")
    for _ in 0..2 {
      expect sam.send(Server.studies.reopen(maze)) fails e and e.kind is :forbidden
      sam.send(Server.studies.close(maze))
    }

    lab = sam.open_tab("/lab")
    expect lab.texts(css(".study-rows .badge")) == ["Closed by an admin"]
    lab.click("Maze")
    expect lab.screen().contains("Closed by an admin") and not lab.is_visible("Reopen")

    office = admin.open_tab("/")
    office.click("Closed studies")
    expect office.texts(css(".study-rows h2, .study-rows p")) == ["Maze", "Posted by sam"]
    office.click("Reopen Maze")
    expect office.is_visible("No study is closed by an admin.") and on_the_board(sam) == ["Maze"]

    lab.reload()
    lab.click("Close to applicants")
    office.reload()
    expect office.count(css(".study-rows li")) == 0
    lab.click("Reopen")
    expect on_the_board(sam) == ["Maze"]
  })
}

test "disabling a researcher closes their studies, and a disabled volunteer isn't accepted" {
  play(() => {
    ((rae, rae_id), (vic, vic_id)) = (invited("rae", :researcher), invited("vic"))
    ((wen, _), admin) = (invited("wen"), signed_in("admin"))
    doors = post_study(rae, "Doors")
    session = add_session(rae, doors, 4, places: 2)
    vic.send(applying(doors, [session]))
    book(rae, wen, doors, session)

    admin.send(Server.people.set_disabled(rae_id, true))
    expect on_the_board(vic) == []
    expect [vic, wen].map(it => application_to(it, doors).standing.status) == [:waiting, :accepted]
    office = admin.open_tab("/closed")
    office.click("Reopen Doors")
    expect office.screen().contains("can't be reopened until its researcher is")
    admin.send(Server.people.set_disabled(rae_id, false))
    expect on_the_board(vic) == []
    office.click("Reopen Doors")
    expect on_the_board(vic) == ["Doors"]

    (acceptance, rae_again) = (accepting(vic, doors, session), signed_in("rae"))
    admin.send(Server.people.set_disabled(vic_id, true))
    expect rae_again.send(acceptance) fails e and e.message.contains("account is disabled")
    admin.send(Server.people.set_disabled(vic_id, false))
    rae_again.send(acceptance)
  })
}

test "a disabled volunteer can still be declined" {
  play(() => {
    (rae, (vic, vic_id)) = (researcher("rae"), invited("vic"))
    doors = post_study(rae, "Doors")
    vic.send(applying(doors, [add_session(rae, doors, 4)]))
    seen = Seen.of(application_to(vic, doors).standing)
    signed_in("admin").send(Server.people.set_disabled(vic_id, true))
    rae.send(Server.applicants.turn_down(seen, ""))
    expect rae.send(Server.applicants.list(doors))[0].standing.status is :declined
  })
}
