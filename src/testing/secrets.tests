// What a volunteer does in a scene to their shortlist and their times, which only they can see.
import calls { Edit }
import server/scenarios { TestClient }
import ../my_times { OwnTimes }
import ../rows/times { Rest }
import ../shortlist
import ./dates { clock, march }

pub fn shortlist(volunteer: TestClient, study_ids: [Text]) {
  for id in study_ids { volunteer.send(Server.shortlist.set(id, true)) }
}

// An `until` of 0 is midnight.
pub fn add_busy_hours(volunteer: TestClient, weekday: Int, from: Int, until: Int) {
  volunteer.send(Server.my_times.add_hours(weekday, clock(from), clock(until)))
}

// two_worlds can't make up a time of day, so its scenes give it a call to start from.
pub fn add_any_hours(outsider: TestClient) { add_busy_hours(outsider, 7, 1, 2) }

// These are days of March.
pub fn go_away(volunteer: TestClient, first: Int, last: Int) {
  volunteer.send(Server.my_times.add_days_away(march(first), march(last)))
}

pub fn take_rest(volunteer: TestClient, minutes: Rest) {
  _ = volunteer.send(Server.my_times.set_rest(Edit.of(times_of(volunteer).rest, minutes)))
}

pub fn times_of(volunteer: TestClient) -> OwnTimes { volunteer.send(Server.my_times.mine()) }
