// The applications that are waiting for a researcher's answer, and the buttons that change a
// booking.
import avatar { Avatar }
import calls
import icons { Icon }
import widgets/dialog
import widgets/toasts
import ../../src/applicants { Applicant, ApplicantDate }
import ../../src/applications { Slot }
import ./wording

pub view ApplicantList(waiting: [Applicant], has_dates: Bool) {
  if waiting.is_empty() {
    <p class="empty">
      if has_dates {
        "Nobody is waiting for an answer."
      } else {
        "Add some dates, so that volunteers can apply."
      }
    </p>
  }
  <ul class="study-rows">
    for applicant in waiting key applicant.standing.volunteer_id {
      <ApplicantRow applicant={applicant}/>
    }
  </ul>
}

view ApplicantRow(applicant: Applicant) {
  live decision = calls.deciding_on(applicant.standing)

  <li class="card applicant">
    <Avatar name={applicant.name}/>
    <div class="grow">
      <h3>{applicant.name}</h3>
      <p class="muted">{applicant.email}</p>
      <p class="agreed-pay">"Their pay: " <strong>{wording.pay(applicant.pay)}</strong></p>
      if not applicant.note.is_blank() { <p class="note">"“{applicant.note}”"</p> }
    </div>
    <div class="offers">
      if applicant.offered.is_empty() {
        <p class="warning">"Their dates have passed or been canceled."</p>
      }
      for date in applicant.offered key date.slot.id {
        <DateRow
          date={date}
          verb="Accept"
          label="Accept {applicant.name} for"
          on.pick={
            done = "{applicant.name} is booked for {wording.slot(date.slot)}."
            await Server.applicants.accept(@decision.seen, date.slot.id)
            toasts.show(done, kind: :success)
          }
        />
      }
    </div>
    <TurnDownButton applicant={applicant} verb="Decline"/>
  </li>
}

// The button's full label is `label` and then the date.
view DateRow(date: ApplicantDate, verb: Str, label: Str, on.pick) {
  live when = wording.slot(date.slot)

  <div class="offer">
    <span>{@when}</span>
    match date.availability {
      :free => <button
        class="small primary"
        aria-label="{label} {@when}"
        on.click={await on.pick()}
      >
        <Icon name={icons.check}/>
        {verb}
      </button>
      :full => <span class="badge">"Full"</span>
      :not_offered => <span class="badge">"Not offered"</span>
      :clashes => <span class="badge danger">"Clashes with another study"</span>
    }
  </div>
}

// Declines an application or cancels a booking, with a message for the volunteer.
pub view TurnDownButton(applicant: Applicant, verb: Str) {
  live decision = calls.deciding_on(applicant.standing)
  var is_asking = false

  <button class="ghost small" aria-label="{verb} {applicant.name}" on.click={@is_asking = true}>
    {verb}
  </button>
  if @is_asking {
    <dialog.Dialog aria-label="{verb} {applicant.name}?" on.close={@is_asking = false}>
      <form
        on.submit={
          await Server.applicants.turn_down(@decision.seen, form)
          @is_asking = false
        }
      >
        <h2>"{verb} {applicant.name}?"</h2>
        <label>"A message for them, if you like" <textarea name="reply" rows="2"></textarea></label>
        <footer>
          <button class="danger">{verb}</button>
          <button type="button" on.click={@is_asking = false}>"Back"</button>
        </footer>
      </form>
    </dialog.Dialog>
  }
}

pub view MoveButton(applicant: Applicant) {
  live decision = calls.deciding_on(applicant.standing)
  var is_asking = false

  <button class="ghost small" aria-label="Move {applicant.name}" on.click={@is_asking = true}>
    "Move"
  </button>
  if @is_asking {
    <dialog.Dialog aria-label="Move {applicant.name}" on.close={@is_asking = false}>
      <MoveChoices
        applicant={applicant}
        on.pick={
          done = "{applicant.name} is now booked for {wording.slot(value)}."
          await Server.applicants.move(@decision.seen, value.id)
          @is_asking = false
          toasts.show(done, kind: :success)
        }
        on.back={@is_asking = false}
      />
    </dialog.Dialog>
  }
}

view MoveChoices(applicant: Applicant, on.pick: Slot, on.back) {
  live dates =
    Server.applicants.other_dates(applicant.standing.study_id, applicant.standing.volunteer_id)

  <div class="move stack">
    <hgroup>
      <h2>"Move {applicant.name}"</h2>
      if applicant.booked is some(slot) { <p>"They're booked for {wording.slot(slot)}."</p> }
    </hgroup>
    if @dates is some(dates) {
      if not dates.any(date => date.availability is :free) {
        <p class="warning">"There's no other date to move them to."</p>
      }
      for date in dates key date.slot.id {
        <DateRow
          date={date}
          verb="Move here"
          label="Move {applicant.name} to"
          on.pick={await on.pick(date.slot)}
        />
      }
    }
    <footer><button type="button" on.click={on.back()}>"Back"</button></footer>
  </div>
}
