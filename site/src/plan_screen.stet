// A volunteer's plan. Loops come first, since they need a decision.
import icons { Icon }
import ../../src/plan { Entry, OutOfReach, Step }
import ./layout { Shell }
import ./plan_chart { PlanChart, planned_day }
import ./plan_loop { Loop }
import ./plan_step { DropButton, StepRow, UnsuitableDates, pay_of, unsuitable_notes }
import ./wording

view PlanScreen() at "/plan" in Shell {
  live plan = await Server.plan.mine()

  <title>"My plan"</title>
  <header>
    <hgroup>
      <h1>"My plan"</h1>
      <p>"Your shortlist and applications, in an order that spoils none of them."</p>
    </hgroup>
    <div class="row">
      <span class="badge"><Icon name={icons.lock}/>"Only you can see this"</span>
      <a class="button" href="/plan/times"><Icon name={icons.calendar_clock}/>"My times"</a>
    </div>
  </header>
  if @plan.steps.is_empty() and @plan.loops.is_empty() {
    <p class="empty">
      "Tap the heart on a few studies, and they'll be put in order here."
      <a href="/">"Browse the studies"</a>
    </p>
  }
  for members in @plan.loops key members.map(it => it.id).join(" ") { <Loop members={members}/> }
  <UnsuitableOnLoops entries={@plan.on_loops.filter(it => not unsuitable_notes(it).is_empty())}/>
  if not @plan.steps.is_empty() { <Steps steps={@plan.steps}/> }
  if not @plan.out_of_reach.is_empty() { <OutOfReachList studies={@plan.out_of_reach}/> }
}

// A study can be on many loops, so this is said once, below them all.
view UnsuitableOnLoops(entries: [Entry]) {
  if entries.is_empty() { return }

  <div class="stack">
    <h2>"On a loop, at times that don't suit you"</h2>
    <ul class="study-rows">
      for entry in entries {
        <li class="card">
          <div class="grow">
            <h3><a href="/studies/{entry.id}">{entry.details.title}</a></h3>
            <UnsuitableDates entry={entry}/>
          </div>
        </li>
      }
    </ul>
  </div>
}

view Steps(steps: [Step]) {
  live dated = steps.filter(step => planned_day(step) is not none)
  live pay = wording.total_pay(@dated.map(step => pay_of(step.entry)))

  <div class="stack">
    <hgroup>
      <h2>"Do them in this order"</h2>
      <p class="plan-total">
        "Dates found for {@dated.size} of {steps.size}, paying {@pay} in all."
      </p>
    </hgroup>
    if @dated.size > 1 { <PlanChart steps={steps}/> }
    <ol class="study-rows steps">
      for i, step in steps key step.entry.id { <StepRow step={step} number={i + 1}/> }
    </ol>
  </div>
}

view OutOfReachList(studies: [OutOfReach]) {
  <div class="stack">
    <h2>"Done or out of reach"</h2>
    <ul class="list out-of-reach">
      for study in studies key study.entry.id {
        <li>
          <div>
            <a href="/studies/{study.entry.id}">{study.entry.details.title}</a>
            <small>{study.reason}</small>
          </div>
          <DropButton entry={study.entry}/>
        </li>
      }
    </ul>
  </div>
}
