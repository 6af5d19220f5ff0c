// The button and the dialog with which a researcher moves a booking to another date.
import calls
import widgets/dialog
import widgets/toasts
import ../../src/applicants { Applicant }
import ../../src/applications { Slot }
import ./answer_parts { DateRow }
import ./wording

pub view MoveButton(applicant: Applicant) {
  live decision = calls.deciding_on(applicant.standing)
  var is_asking = false

  <button class="ghost small" aria-label="Move {applicant.name}" on.click={@is_asking = true}>
    "Move"
  </button>
  if @is_asking {
    <dialog.Dialog aria-label="Move {applicant.name}" on.close={@is_asking = false}>
      <MoveChoices
        applicant={applicant}
        on.pick={
          done = "{applicant.name} is now booked for {wording.slot(value)}."
          await Server.applicants.move(@decision.seen, value.id)
          @is_asking = false
          toasts.show(done, kind: :success)
        }
        on.back={@is_asking = false}
      />
    </dialog.Dialog>
  }
}

view MoveChoices(applicant: Applicant, on.pick: Slot, on.back) {
  live dates =
    Server.applicants.other_dates(applicant.standing.study_id, applicant.standing.volunteer_id)

  <div class="move stack">
    <hgroup>
      <h2>"Move {applicant.name}"</h2>
      if applicant.booked is some(slot) { <p>"They're booked for {wording.slot(slot)}."</p> }
    </hgroup>
    if @dates is some(dates) {
      if not dates.any(date => date.availability is :free) {
        <p class="warning">"There's no other date to move them to."</p>
      }
      for date in dates key date.slot.id {
        <DateRow
          date={date}
          verb="Move here"
          label="Move {applicant.name} to"
          on.pick={await on.pick(date.slot)}
        />
      }
    }
    <footer><button type="button" on.click={on.back()}>"Back"</button></footer>
  </div>
}
