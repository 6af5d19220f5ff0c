// The pieces that show a volunteer their own application.
import calls
import widgets/dialog
import ../../src/applications { OwnApplication }
import ../../src/rows/application { Status }
import ./wording

pub view StatusBadge(application: OwnApplication) {
  live status = application.standing.status

  <span class="badge {tone(@status)}">{wording.status(@status)}</span>
}

pub table tone(status: Status) -> Literal {
  :waiting               => "primary"
  :accepted or :attended => "success"
  :missed or :canceled   => "warning"
  else                   => ""
}

pub view ApplicationStatus(application: OwnApplication) {
  <div class="application-status">
    if application.standing.status is :waiting {
      if application.offered.is_empty() {
        <p class="warning">"The dates that you offered have passed or been canceled."</p>
      }
      for date in application.offered key date.slot.id {
        <p>
          "Offered {wording.slot(date.slot)}"
          if date.conflict is not none {
            <span class="danger">" · It now clashes."</span>
          } else if date.places_left == 0 {
            <span class="warning">" · It has filled up."</span>
          }
          if date.unsuitable is some(why) { <span class="warning">" · {why}"</span> }
        </p>
      }
    } else if application.booked is some(slot) {
      <p>
        <strong>{wording.slot(slot)}</strong>
        " · {application.study.place} · {wording.pay(application.pay)}"
      </p>
    }
    if application.unsuitable is some(why) { <p class="warning">{why}</p> }
    if application.conflict is some(conflict) {
      <p class="danger">
        "A study has changed since you were booked. {conflict} Withdraw from one, or tell its researcher."
      </p>
    }
    if not application.reply.is_blank() { <p class="muted">"“{application.reply}”"</p> }
  </div>
}

// This draws nothing if it's too late to withdraw.
pub view WithdrawButton(application: OwnApplication) {
  live decision = calls.deciding_on(application.standing)
  live status = application.standing.status
  live title = application.study.title

  if @status is :waiting or (@status is :accepted and not application.has_begun) {
    <button
      class="ghost small end"
      aria-label="Withdraw from {@title}"
      on.click={
        is_sure = await dialog.confirm(
          "Withdraw from “{@title}”?",
          detail: "You can apply again while it's open.",
          accept: "Withdraw",
          decline: "Stay in",
          is_destructive: true,
        )
        if is_sure { await Server.applications.withdraw(@decision.seen) }
      }
    >
      "Withdraw"
    </button>
  }
}
