// What a volunteer and a researcher do in a scene to an application. A helper that ends in "ing"
// only makes the call, for the application as it stands now. A scene can then send that late, twice
// or as someone else.
import calls { Seen }
import server/scenarios { TestClient }
import ../applicants
import ../applications { OwnApplication, Terms }
import ../board
import ../state { Offer, Standing }
import ./lab { study_details }

// Their current application, which comes before any that it has displaced.
pub fn application_to(volunteer: TestClient, study_id: Str) -> OwnApplication {
  all = volunteer.send(Server.applications.mine())
  all.first_where(it => it.standing.study_id == study_id) else panic("they haven't applied")
}

pub fn offered_days(volunteer: TestClient, study_id: Str) -> List<Int> {
  application_to(volunteer, study_id).offered.map(date => Int(date.slot.day.day))
}

fn seen_now(volunteer: TestClient, study_id: Str) -> Seen<Standing> {
  Seen.of(application_to(volunteer, study_id).standing)
}

// ## The volunteer

// The call that applies for the first time to a study from `post_study`.
pub fn applying(study_id: Str, session_ids: List<Text>) -> calls.ExportCall<()> {
  terms = Seen.of(Terms(study_id, study_details("Any")))
  Server.applications.apply(terms, Seen.of(none), Offer { session_ids })
}

// The call that applies, or changes the dates, from the study's page as it is now.
pub fn applying_now(
  volunteer: TestClient,
  study_id: Str,
  session_ids: List<Text>,
  note: Str = "",
) -> calls.ExportCall<()> {
  page = volunteer.send(Server.board.study(study_id))
  offered = Offer { session_ids, note }
  Server.applications.apply(Seen.of(page.terms), Seen.of(page.application?.standing), offered)
}

// Offers every date that the study has on these days of March.
pub fn offer(volunteer: TestClient, id: Str, days: List<Int>) {
  slots = volunteer.send(Server.board.study(id)).dates.map(it => it.date.slot)
  volunteer.send(
    applying_now(volunteer, id, slots.filter(it => days.has(Int(it.day.day))).map(it => it.id))
  )
}

pub fn withdrawing(volunteer: TestClient, study_id: Str) -> calls.ExportCall<()> {
  Server.applications.withdraw(seen_now(volunteer, study_id))
}

pub fn withdraw_from(volunteer: TestClient, study_id: Str) {
  volunteer.send(withdrawing(volunteer, study_id))
}

// ## The researcher

pub fn accepting(volunteer: TestClient, study_id: Str, session_id: Str) -> calls.ExportCall<()> {
  Server.applicants.accept(seen_now(volunteer, study_id), session_id)
}

pub fn book(by: TestClient, volunteer: TestClient, study_id: Str, session_id: Str) {
  volunteer.send(applying_now(volunteer, study_id, [session_id]))
  by.send(accepting(volunteer, study_id, session_id))
}

pub fn moving(volunteer: TestClient, study_id: Str, session_id: Str) -> calls.ExportCall<()> {
  Server.applicants.move(seen_now(volunteer, study_id), session_id)
}

// This declines an application that's waiting, or calls off a booking.
pub fn turning_down(volunteer: TestClient, study_id: Str, reply: Str = "") -> calls.ExportCall<()> {
  Server.applicants.turn_down(seen_now(volunteer, study_id), reply)
}

pub fn record(by: TestClient, volunteer: TestClient, study_id: Str, did_attend: Bool) {
  by.send(Server.applicants.record_attendance(seen_now(volunteer, study_id), did_attend))
}
