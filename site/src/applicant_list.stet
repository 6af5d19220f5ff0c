// The applications that are waiting for a researcher's answer.
import avatar { Avatar }
import calls
import icons { Icon }
import widgets/dialog
import widgets/toasts
import ../../src/applicants { Applicant, OfferedDate }
import ./wording

pub view ApplicantList(waiting: [Applicant], has_dates: Bool) {
  if waiting.is_empty() {
    <p class="empty">
      if has_dates {
        "Nobody is waiting for an answer."
      } else {
        "Add some dates, so that volunteers can apply."
      }
    </p>
  }
  <ul class="study-rows">
    for applicant in waiting key applicant.standing.volunteer_id {
      <ApplicantRow applicant={applicant}/>
    }
  </ul>
}

view ApplicantRow(applicant: Applicant) {
  live decision = calls.deciding_on(applicant.standing)

  <li class="card applicant">
    <Avatar name={applicant.name}/>
    <div class="grow">
      <h3>{applicant.name}</h3>
      <p class="muted">{applicant.email}</p>
      <p class="agreed-pay">"Their pay: " <strong>{wording.pay(applicant.pay)}</strong></p>
      if not applicant.note.is_blank() { <p class="note">"“{applicant.note}”"</p> }
    </div>
    <div class="offers">
      if applicant.offered.is_empty() {
        <p class="warning">"Their dates have passed or been canceled."</p>
      }
      for date in applicant.offered key date.slot.id {
        <Offer
          name={applicant.name}
          date={date}
          on.accept={
            done = "{applicant.name} is booked for {wording.slot(date.slot)}."
            await Server.applicants.accept(@decision.seen, date.slot.id)
            toasts.show(done, kind: :success)
          }
        />
      }
    </div>
    <TurnDownButton applicant={applicant} verb="Decline"/>
  </li>
}

view Offer(name: Str, date: OfferedDate, on.accept) {
  live when = wording.slot(date.slot)

  <div class="offer">
    <span>{@when}</span>
    match date.availability {
      :free => <button
        class="small primary"
        aria-label="Accept {name} for {@when}"
        on.click={await on.accept()}
      >
        <Icon name={icons.check}/>
        "Accept"
      </button>
      :full => <span class="badge">"Full"</span>
      :clashes => <span class="badge danger">"Clashes with another study"</span>
    }
  </div>
}

// Declines an application or cancels a booking, with a message for the volunteer.
pub view TurnDownButton(applicant: Applicant, verb: Str) {
  live decision = calls.deciding_on(applicant.standing)
  var is_asking = false

  <button class="ghost small" aria-label="{verb} {applicant.name}" on.click={@is_asking = true}>
    {verb}
  </button>
  if @is_asking {
    <dialog.Dialog aria-label="{verb} {applicant.name}?" on.close={@is_asking = false}>
      <form
        on.submit={
          await Server.applicants.turn_down(@decision.seen, form)
          @is_asking = false
        }
      >
        <h2>"{verb} {applicant.name}?"</h2>
        <label>"A message for them, if you like" <textarea name="reply" rows="2"></textarea></label>
        <footer>
          <button class="danger">{verb}</button>
          <button type="button" on.click={@is_asking = false}>"Back"</button>
        </footer>
      </form>
    </dialog.Dialog>
  }
}
