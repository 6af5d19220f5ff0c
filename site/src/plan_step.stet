// One study in a volunteer's plan, with its date and what to do about it.
import calls
import icons { Icon }
import widgets/dialog
import /share/money { Money }
import ../../src/applications { Slot }
import ../../src/board { Link }
import ../../src/plan { Entry, Risk, Step }
import ../../src/shortlist
import ../../src/state { Offer }
import ../../src/warnings { Loss }
import ./application_parts { WithdrawButton }
import ./wording

// An application keeps its own pay, whatever the study offers now.
pub fn pay_of(entry: Entry) -> Money { entry.application?.pay else entry.details.pay }

pub view StepRow(step: Step, number: Int) {
  live entry = step.entry

  <li class="card step">
    <span
      class="order-number"
      class.undated={step.timing is :blocked(_) | :busy | :no_dates}
      aria-hidden="true"
    >
      "{number}"
    </span>
    <div class="grow">
      <h3><a href="/studies/{@entry.id}">{@entry.details.title}</a></h3>
      <p class="timing"><When step={step}/></p>
      <p class="muted">
        "{wording.pay(pay_of(@entry))} · {@entry.details.minutes} min · {@entry.details.place}"
      </p>
      <Cautions step={step}/>
    </div>
    <div class="row">
      <DropButton entry={@entry}/>
      match step.timing {
        :booked(_) => <span class="badge success">"Booked"</span>
        :offered(_) => <span class="badge primary">"Applied"</span>
        :suggested(slot) if @entry.application is none => <ApplyButton entry={@entry} slot={slot}/>
        :suggested(_) => <a class="button" href="/studies/{@entry.id}">"Change your dates"</a>
        else => ""
      }
    </div>
  </li>
}

view When(step: Step) {
  match step.timing {
    :booked(slot) | :offered(slot) => <strong>{wording.slot(slot)}</strong>
    :suggested(slot) => <span>"Suggested: "<strong>{wording.slot(slot)}</strong></span>
    :blocked(others) => <span class="danger">"None of its dates fits with {titles(others)}."</span>
    :busy => <span class="danger">"You're busy for all of its open dates."</span>
    :no_dates => <span class="muted">"It has no open dates just now."</span>
  }
}

view Cautions(step: Step) {
  if step.entry.standing?.status == :declined {
    <p class="caution warning">
      <Icon name={icons.info}/>"Your last application to it was declined."
    </p>
  }
  if not step.follows.is_empty() {
    <p class="caution follows">
      <Icon name={icons.corner_down_right}/>
      "Has to follow {titles(step.follows)}, which it spoils."
    </p>
  }
  <Risks date="That date" risks={step.puts_at_risk.filter(risk => not risk.is_from_offer)}/>
  <Risks
    date="A date that you offered"
    risks={step.puts_at_risk.filter(risk => risk.is_from_offer)}
  />
  if step.entry.application?.conflict is some(conflict) {
    <p class="caution danger"><Icon name={icons.triangle_alert}/>{conflict}</p>
  }
  <UnsuitableDates entry={step.entry}/>
}

// What to say of the study's booking or its offered dates, if they don't suit the volunteer.
pub fn unsuitable_notes(entry: Entry) -> List<Text> {
  application = entry.application else return []
  if application.unsuitable is some(why) { return [why] }
  if application.standing.status is not :waiting { return [] }
  wording.unsuitable_dates(application.offered).map((why, dates) => "You offered {dates}. {why}")
}

pub view UnsuitableDates(entry: Entry) {
  for note in unsuitable_notes(entry) {
    <p class="caution warning unsuitable">
      <Icon name={icons.calendar_x}/>
      <span>
        {note}
        if entry.standing?.status == :waiting {
          " " <a href="/studies/{entry.id}">"Change your dates"</a>
        }
      </span>
    </p>
  }
}

view Risks(date: Str, risks: [Risk]) {
  for loss in Loss.all {
    lost = risks.filter(risk => risk.loss == loss).map(risk => risk.title)
    if lost.is_empty() { continue }
    <p class="caution warning">
      <Icon name={icons.triangle_alert}/>"{date} {wording.warning(loss, lost)}"
    </p>
  }
}

fn titles(links: [Link]) -> Text { wording.titles(links.map(link => link.title)) }

view ApplyButton(entry: Entry, slot: Slot) {
  live terms = calls.deciding_on(entry.terms)
  live standing = calls.deciding_on(entry.standing)

  <button
    aria-label="Apply to {entry.details.title}"
    on.click={
      offer = Offer { session_ids: [slot.id] }
      question = "Apply to “{entry.details.title}” for {wording.slot(slot)}?"
      if await dialog.confirm(question, detail: small_print(entry), accept: "Apply") {
        await Server.applications.apply(@terms.seen, @standing.seen, offer)
      }
    }
  >
    "Apply for this date"
  </button>
}

fn small_print(entry: Entry) -> Text {
  sharing = "The researcher will see your name and email address. {wording.clash_notice}"
  requirements = entry.details.requirements
  if requirements.is_blank() { sharing } else { "{sharing} Who can take part: {requirements}" }
}

// An application keeps a study in the plan, so that has to be withdrawn first.
pub view DropButton(entry: Entry) {
  if entry.application is some(application) {
    <WithdrawButton application={application}/>
  } else {
    <button
      class="ghost small"
      aria-label="Drop {entry.details.title}"
      on.click={await Server.shortlist.set(entry.id, false)}
    >
      "Drop"
    </button>
  }
}
