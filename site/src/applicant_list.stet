// The applications that are waiting for a researcher's answer.
import avatar { Avatar }
import calls
import widgets/toasts
import ../../src/applicants { Applicant }
import ./answer_parts { DateRow, TurnDownButton }
import ./wording

pub view ApplicantList(waiting: [Applicant], has_dates: Bool) {
  if waiting.is_empty() {
    <p class="empty">
      if has_dates {
        "Nobody is waiting for an answer."
      } else {
        "Add some dates, so that volunteers can apply."
      }
    </p>
  }
  <ul class="study-rows">
    for applicant in waiting key applicant.standing.volunteer_id {
      <ApplicantRow applicant={applicant}/>
    }
  </ul>
}

view ApplicantRow(applicant: Applicant) {
  live decision = calls.deciding_on(applicant.standing)

  <li class="card applicant">
    <Avatar name={applicant.name}/>
    <div class="grow">
      <h3>{applicant.name}</h3>
      <p class="muted">{applicant.email}</p>
      <p class="agreed-pay">"Their pay: " <strong>{wording.pay(applicant.pay)}</strong></p>
      if not applicant.note.is_blank() { <p class="note">"“{applicant.note}”"</p> }
    </div>
    <div class="offers">
      if applicant.offered.is_empty() {
        <p class="warning">"Their dates have passed or been canceled."</p>
      }
      for date in applicant.offered key date.slot.id {
        <DateRow
          date={date}
          verb="Accept"
          label="Accept {applicant.name} for"
          on.pick={
            done = "{applicant.name} is booked for {wording.slot(date.slot)}."
            await Server.applicants.accept(@decision.seen, date.slot.id)
            toasts.show(done, kind: :success)
          }
        />
      }
    </div>
    <TurnDownButton applicant={applicant} verb="Decline"/>
  </li>
}
