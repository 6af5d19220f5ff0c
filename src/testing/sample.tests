// A board with realistic studies on it, for looking at the screens:
//
//     stet eval src/main.stet 'sample.Board().maya.open_tab("/plan").screenshot("plan")'
import server/scenarios { TestClient, wait }
import /share/money { Money }
import ../board
import ../rows/study { Details, Topic }
import ../sessions
import ../studies
import ./accounts { invited, researcher }
import ./bookings { accepting, applying_now, record }
import ./lab { add_session, name_spoilers }
import ./secrets { shortlist }

// Maya is a volunteer, and Ines runs the study `doors`.
pub data Board { maya: TestClient, ines: TestClient, doors: Text, rooms: Text }

pub fn Board.new() -> Board {
  (ines, tomas) = (researcher("Ines Okafor"), researcher("Tomas Lindqvist"))
  (maya, jun, omar) = (invited("Maya Chen").0, invited("Jun Park").0, invited("Omar Haddad").0)
  glow = post(tomas, "Matching lights at dusk", :color, 30, 12.00, [9, 16])
  flow = post(tomas, "Which way are you drifting?", :motion, 40, 15.00, [5, 12, 19])
  gaze = post(ines, "Spot the odd one out", :attention, 25, 10.00, [3, 11])
  hand = post(tomas, "Reaching with a virtual hand", :body, 50, 22.50, [8, 10, 17])
  maze = post(ines, "Corridors without a map", :space, 75, 35.00, [4, 15, 22])
  rooms = post(tomas, "Walking in endless rooms", :space, 60, 30.00, [3, 9, 11, 18])
  doors = post(ines, "How far is that door?", :depth, 45, 20.00, [4, 10, 16])
  name_spoilers(ines, doors, [rooms, hand])
  name_spoilers(tomas, rooms, [maze])
  name_spoilers(tomas, flow, [gaze])
  name_spoilers(ines, gaze, [flow])

  (dusk, first_door) = (add_session(tomas, glow, 1), add_session(ines, doors, 1, places: 2))
  for (by, volunteer, study, session) in [
    (tomas, maya, glow, dusk),
    (ines, omar, doors, first_door),
  ] {
    offer_all(volunteer, study)
    by.send(accepting(volunteer, study, session))
  }

  wait(3h)
  record(tomas, maya, glow, true)

  offer_all(maya, doors, "I wear contact lenses. Is that all right?")
  offer_all(maya, hand)
  offer_all(jun, doors)
  offer_all(jun, rooms)
  tomas.send(accepting(jun, rooms, tomas.send(Server.sessions.upcoming(rooms))[1].id))
  tomas.send(accepting(maya, hand, tomas.send(Server.sessions.upcoming(hand))[1].id))
  shortlist(maya, [maze, rooms, doors, flow, gaze, glow])
  Board { maya, ines, doors, rooms }
}

fn post(
  by: TestClient,
  title: Str,
  topic: Topic,
  minutes: Int,
  pay: Money,
  days: List<Int>,
) -> Text {
  summary = "You'll wear a headset, explore a few quiet scenes and tell us what you see. There are no right answers, and you can take a break whenever you like."
  requirements = "18 or over, with normal or corrected sight, and no history of motion sickness."
  id = by.send(Server.studies.post(Details {
    title,
    topic,
    summary,
    requirements,
    contact: "visionlab@example.com",
    place: "Vision Lab, room {minutes}",
    minutes,
    pay,
  }))

  for day in days {
    _ = add_session(by, id, day, hour: 9 + (day + minutes) % 8, places: 2)
  }

  id
}

fn offer_all(volunteer: TestClient, study_id: Str, note: Str = "") {
  session_ids = volunteer.send(Server.board.study(study_id)).dates.map(it => it.date.slot.id)
  volunteer.send(applying_now(volunteer, study_id, session_ids, note))
}
