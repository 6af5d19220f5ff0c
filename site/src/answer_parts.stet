// The pieces with which a researcher answers someone, in both Applicants and Participants.
import calls
import icons { Icon }
import widgets/dialog
import ../../src/applicants { Applicant, ApplicantDate }
import ./wording

// The button's full label is `label` and then the date.
pub view DateRow(date: ApplicantDate, verb: Str, label: Str, on.pick) {
  live when = wording.slot(date.slot)

  <div class="offer">
    <span>{@when}</span>
    match date.availability {
      :free => <button
        class="small primary"
        aria-label="{label} {@when}"
        on.click={await on.pick()}
      >
        <Icon name={icons.check}/>
        {verb}
      </button>
      :full => <span class="badge">"Full"</span>
      :not_offered => <span class="badge">"Not offered"</span>
      :clashes => <span class="badge danger">"Clashes with another study"</span>
    }
  </div>
}

// Declines an application or cancels a booking, with a message for the volunteer.
pub view TurnDownButton(applicant: Applicant, verb: Str) {
  live decision = calls.deciding_on(applicant.standing)
  var is_asking = false

  <button class="ghost small" aria-label="{verb} {applicant.name}" on.click={@is_asking = true}>
    {verb}
  </button>
  if @is_asking {
    <dialog.Dialog aria-label="{verb} {applicant.name}?" on.close={@is_asking = false}>
      <form
        on.submit={
          await Server.applicants.turn_down(@decision.seen, form)
          @is_asking = false
        }
      >
        <h2>"{verb} {applicant.name}?"</h2>
        <label>"A message for them, if you like" <textarea name="reply" rows="2"></textarea></label>
        <footer>
          <button class="danger">{verb}</button>
          <button type="button" on.click={@is_asking = false}>"Back"</button>
        </footer>
      </form>
    </dialog.Dialog>
  }
}
