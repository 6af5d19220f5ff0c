// What a researcher does in a scene to their studies and those studies' dates.
import calls { Edit, Seen }
import server/scenarios { TestClient }
import /share/money { Money }
import ../rows/study { Details }
import ../sessions { Series }
import ../studies
import ./dates { clock, march }

// A study that takes an hour and pays 20.
pub fn study_details(title: Str, spoilers: List<Text> = []) -> Details {
  Details { title, summary: "Look around.", place: "Room 1", minutes: 60, pay: 20.00, spoilers }
}

// It gets a session at 10:00 on each of these days of March. Returns the study's id.
pub fn post_study(
  by: TestClient,
  title: Str,
  spoilers: List<Text> = [],
  days: List<Int> = [],
) -> Text {
  id = by.send(Server.studies.post(study_details(title, spoilers)))
  _ = add_sessions(by, id, days)
  id
}

pub fn edit_study(by: TestClient, id: Str, change: fn(Details) -> Details) {
  saved = by.send(Server.studies.one(id)).details
  _ = by.send(Server.studies.revise(id, Edit.of(saved, change(saved))))
}

pub fn name_spoilers(by: TestClient, id: Str, spoilers: List<Text>) {
  edit_study(by, id, saved => Details { ..saved, spoilers })
}

pub fn set_minutes(by: TestClient, id: Str, minutes: Int) {
  edit_study(by, id, saved => Details { ..saved, minutes })
}

pub fn set_pay(by: TestClient, id: Str, pay: Money) {
  edit_study(by, id, saved => Details { ..saved, pay })
}

// Adds a session on that day of March, and returns its id.
pub fn add_session(
  by: TestClient,
  study_id: Str,
  day: Int,
  hour: Int = 10,
  minute: Int = 0,
  places: Int = 1,
) -> Text {
  series = Series { day: march(day), time: clock(hour, minute), places }
  by.send(Server.sessions.add(study_id, series))
  sessions = by.send(Server.sessions.upcoming(study_id))
  (sessions.first_where(it => it.day == series.day and it.time == series.time) else never).id
}

pub fn add_sessions(by: TestClient, study_id: Str, days: [Int], hour: Int = 10) -> List<Text> {
  days.map(day => add_session(by, study_id, day, hour))
}

// The call that cancels the session, with the bookings that it has now.
pub fn canceling(by: TestClient, study_id: Str, session_id: Str) -> calls.ExportCall<()> {
  shown = by.send(Server.sessions.upcoming(study_id)).first_where(it => it.id == session_id)
  Server.sessions.cancel(study_id, Seen.of(shown else panic("that session isn't to come")))
}
