// What a volunteer and a researcher do in a scene to an application. A helper that ends in "ing"
// only makes the call, so that a scene can send it late, twice or as someone else.
import calls { Seen }
import server/scenarios { TestClient }
import ../applicants
import ../applications { OwnApplication, Terms }
import ../board
import ../state { Offer }
import ./lab { study_details }

// Their current application, which comes before any that it has displaced.
pub fn application_to(volunteer: TestClient, study_id: Str) -> OwnApplication {
  all = volunteer.send(Server.applications.mine())
  all.first_where(it => it.standing.study_id == study_id) else panic("they haven't applied")
}

// ## The volunteer

// The call that applies for the first time to a study from `post_study`.
pub fn applying(study_id: Str, session_ids: List<Text>) -> calls.ExportCall<()> {
  terms = Seen.of(Terms(study_id, study_details("Any")))
  Server.applications.apply(terms, Seen.of(none), Offer { session_ids })
}

// Applies, or changes the dates, from the study's page as it is now.
pub fn applying_now(
  volunteer: TestClient,
  study_id: Str,
  session_ids: List<Text>,
) -> calls.ExportCall<()> {
  page = volunteer.send(Server.board.study(study_id))
  Server.applications.apply(Seen.of(page.terms), Seen.of(page.application?.standing), Offer {
    session_ids,
  })
}

pub fn offer(volunteer: TestClient, id: Str, days: List<Int>) {
  slots = volunteer.send(Server.board.study(id)).dates.map(it => it.date.slot)
  volunteer.send(
    applying_now(volunteer, id, slots.filter(it => days.has(Int(it.day.day))).map(it => it.id))
  )
}

pub fn withdraw_from(volunteer: TestClient, study_id: Str) {
  volunteer.send(
    Server.applications.withdraw(Seen.of(application_to(volunteer, study_id).standing))
  )
}

// ## The researcher

// The call that accepts the volunteer's application as it stands now.
pub fn accepting(volunteer: TestClient, study_id: Str, session_id: Str) -> calls.ExportCall<()> {
  Server.applicants.accept(Seen.of(application_to(volunteer, study_id).standing), session_id)
}

pub fn book(by: TestClient, volunteer: TestClient, study_id: Str, session_id: Str) {
  volunteer.send(applying_now(volunteer, study_id, [session_id]))
  by.send(accepting(volunteer, study_id, session_id))
}

// The call that moves the volunteer's booking as it stands now.
pub fn moving(volunteer: TestClient, study_id: Str, session_id: Str) -> calls.ExportCall<()> {
  Server.applicants.move(Seen.of(application_to(volunteer, study_id).standing), session_id)
}

pub fn record(by: TestClient, volunteer: TestClient, study_id: Str, did_attend: Bool) {
  seen = Seen.of(application_to(volunteer, study_id).standing)
  by.send(Server.applicants.record_attendance(seen, did_attend))
}
