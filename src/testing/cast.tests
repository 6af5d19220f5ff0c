// The people and studies that scenes start from.
import server/scenarios { TestClient, wait }
import ../sessions
import ./accounts { joined, researcher }
import ./bookings { accepting, application_to, applying_now, moving }
import ./lab { add_sessions, canceling, post_study }

// Rae runs Doors, which Sam's study Rooms spoils. Vic is a volunteer.
pub data Cast { rae: TestClient, sam: TestClient, vic: TestClient, doors: Text, rooms: Text }

pub fn Cast.new() -> Cast {
  (rae, sam) = (researcher("rae"), researcher("sam"))
  rooms = post_study(sam, "Rooms")
  doors = post_study(rae, "Doors", [rooms])
  Cast { rae, sam, vic: joined("vic"), doors, rooms }
}

// Doors has one place on each of 2, 9 and 16 March. Vic offered them all, and is booked for the
// 2nd.
pub data Booked {
  rae: TestClient,
  sam: TestClient,
  vic: TestClient,
  doors: Text,
  rooms: Text,
  second: Text,
  ninth: Text,
  sixteenth: Text,
}

pub fn Booked.new() -> Booked {
  Cast { rae, sam, vic, doors, rooms } = Cast()
  [sixteenth, second, ninth] = add_sessions(rae, doors, [16, 2, 9]) else never
  vic.send(applying_now(vic, doors, [sixteenth, second, ninth], "I wear glasses."))
  rae.send(accepting(vic, doors, second))
  wait(10s)
  Booked { rae, sam, vic, doors, rooms, second, ninth, sixteenth }
}

pub fn Booked.move_to(self, session_id: Str) { @rae.send(moving(@vic, @doors, session_id)) }

// The day that Vic is booked for, if they still are.
pub fn Booked.day(self) -> Int? {
  own = application_to(@vic, @doors)
  if own.standing.status is :accepted { own.booked.map(slot => Int(slot.day.day)) } else { none }
}

pub fn Booked.taken(self) -> List<Int> {
  @rae.send(Server.sessions.upcoming(@doors)).map(it => it.taken)
}

pub fn Booked.cancel(self, session_id: Str) { @rae.send(canceling(@rae, @doors, session_id)) }

// Maze spoils Rooms, which spoils Doors. Rae runs them all.
pub data Chain { rae: TestClient, vic: TestClient, doors: Text, rooms: Text, maze: Text }

pub fn Chain.new(doors_days: List<Int>, rooms_days: List<Int>, maze_days: List<Int>) -> Chain {
  rae = researcher("rae")
  maze = post_study(rae, "Maze", days: maze_days)
  rooms = post_study(rae, "Rooms", [maze], days: rooms_days)
  doors = post_study(rae, "Doors", [rooms], days: doors_days)
  Chain { rae, vic: joined("vic"), doors, rooms, maze }
}
