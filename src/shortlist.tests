import calls { Seen }
import test_tabs { css }
import server/scenarios { TestClient, anonymous, kill, start, wait }
import server/two_worlds
import ./applicants
import ./applications
import ./board
import ./main { play }
import ./testing/accounts { joined, researcher, signed_in }
import ./testing/bookings { accepting, applying }
import ./testing/cast { Cast }
import ./testing/lab { add_session, add_sessions, name_spoilers, post_study }
import ./testing/secrets { add_any_hours, shortlist }

fn shortlisted(volunteer: TestClient) -> List<Text> {
  volunteer.send(Server.board.list()).filter(it => it.is_shortlisted).map(it => it.details.title)
}

test "a heart shortlists a study, lasts through a restart, and can be taken back"
    with scenarios, test_tabs {
  play(() => {
    Cast { vic, doors, .. } = Cast()
    tab = vic.open_tab("/")
    tab.click("Shortlist Doors")
    tab.click("Shortlist Rooms")
    tab.click("Shortlist Rooms")
    kill()
    start([])
    expect shortlisted(vic) == ["Doors"]
    tab.visit("/studies/{doors}")
    expect tab.texts(css(".heart")) == ["Shortlisted"]
  })
}

test "a heart goes back if it can't be saved" with scenarios, test_tabs {
  play(() => {
    tab = Cast().vic.open_tab("/")
    tab.set_network(:offline)
    tab.click("Shortlist Doors")
    expect tab.count(css(".heart[aria-pressed=true]")) == 1
    wait(1m)
    expect tab.count(css(".heart[aria-pressed=true]")) == 0
  })
}

test "a shortlist holds thirty real studies, each once" with scenarios {
  play(() => {
    (rae, vic) = (researcher("rae"), joined("vic"))
    ids = List.filled_by(31, i => post_study(rae, "Study {i}"))
    shortlist(vic, ids[..30])
    shortlist(vic, ids[..1])
    expect shortlist(vic, ids[30..]) fails e and e.message.contains("holds 30 studies")
    expect shortlist(vic, ["nothing"]) fails e and e.kind is :not_found
    expect shortlisted(vic).size == 30
  })
}

test "nobody else can tell what's on a shortlist, even its owner's researcher or an admin"
    with scenarios {
  set_time_limit(5m)
  two_worlds.run(play, worlds => {
    Cast { rae, sam, vic, doors, rooms } = Cast()
    _ = add_session(rae, doors, 10)
    vic.send(applying(rooms, [add_session(sam, rooms, 9)]))
    add_any_hours(rae)
    _ = worlds.secretly(
      owner: vic,
      outsiders: [rae, sam, signed_in("admin"), joined("wen"), anonymous()],
      () => vic.post_call(Server.shortlist.set(doors, true)),
    )
  })
}

// Maze spoils Rooms, which spoils Doors. Shortlisting Doors makes Maze on the 5th cost Vic Rooms.
test "nor can they tell what a shortlist warns of, and an acceptance goes ahead in spite of it"
    with scenarios {
  set_time_limit(5m)
  two_worlds.run(play, worlds => {
    (Cast { rae, sam, vic, doors, rooms }, wen) = (Cast(), joined("wen"))
    (maze, hands) = (post_study(rae, "Maze"), post_study(sam, "Hands"))
    name_spoilers(sam, rooms, [maze])
    _ = (add_session(rae, doors, 4), add_session(sam, rooms, 3), add_session(sam, hands, 6))
    at_maze = add_sessions(rae, maze, [5, 15])
    at_rooms = add_session(sam, rooms, 9)
    vic.send(applying(maze, at_maze))
    vic.send(applying(rooms, [at_rooms]))
    vic.send(applying(hands, [add_session(sam, hands, 5)]))
    shortlist(wen, [rooms, maze])
    add_any_hours(wen)
    expect first_warnings(vic, maze) == ("", "Rooms Hands")

    outsiders: List<TestClient> = [copy rae, copy sam, signed_in("admin"), wen]
    _ = worlds.secretly(owner: vic, outsiders: outsiders, () => {
      reply = vic.post_call(Server.shortlist.set(doors, true))
      expect first_warnings(vic, maze) == ("Rooms", "Hands")
      reply
    })

    expect rae.send(Server.applicants.list(maze))[0].offered.map(it => it.availability)
      == [:free, :free]
    theirs = Seen.of(sam.send(Server.applicants.list(rooms))[0].standing)
    for outsider in outsiders {
      expect outsider.send(Server.applications.withdraw(theirs)) fails e and e.kind is :not_found
    }

    rae.send(accepting(vic, maze, at_maze[0]))
    expect sam.send(accepting(vic, rooms, at_rooms)) fails e and e.message.contains("would clash")
  })
}

// The studies that the first date would leave with no date, and with no offered date.
fn first_warnings(volunteer: TestClient, study_id: Str) -> (Text, Text) {
  first = volunteer.send(Server.board.study(study_id)).dates[0]
  (
    first.rules_out.map(it => it.title).join(" "),
    first.rules_out_offers.map(it => it.title).join(" "),
  )
}
