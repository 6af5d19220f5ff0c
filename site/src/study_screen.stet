// One study, as a volunteer sees it: what it is, what it has to come before or after, and its
// dates.
import icons { Icon }
import ../../src/board { Link, StudyPage }
import ./advice { AdviceNotes }
import ./application_parts { ApplicationStatus, StatusBadge, WithdrawButton }
import ./apply_form { ApplyForm }
import ./date_boxes { study_ticks }
import ./layout { Shell }
import ./shortlist_button { ShortlistButton }
import ./study_parts { Facts, Pattern }
import ./wording
import ../../src/studies

view StudyScreen(id: Text) at "/studies/{id}" in Shell {
  live study = await Server.board.study(id)
  live details = @study.listing.details

  <title>{@details.title}</title>
  <Pattern topic={@details.topic} class="banner"/>
  <header>
    <hgroup>
      <h1>{@details.title}</h1>
      <p>"{wording.topic(@details.topic)} · {@study.listing.researcher}"</p>
    </hgroup>
    <div class="row">
      if @study.may_manage {
        <a class="button" href="/lab/{id}">"Manage this study"</a>
      } else {
        if @study.may_close {
          <button class="ghost" on.click={await Server.studies.close(id)}>"Close as admin"</button>
        }
        <ShortlistButton
          study_id={id}
          title={@details.title}
          is_saved={@study.listing.is_shortlisted}
          has_words
        />
      }
    </div>
  </header>
  <div class="halves">
    <div class="about">
      <Facts details={@details}/>
      <p class="summary">{@details.summary}</p>
      if not @details.requirements.is_blank() {
        <div><h2>"Who can take part"</h2><p>{@details.requirements}</p></div>
      }
      if not @details.contact.is_blank() {
        <div><h2>"Questions?"</h2><p>{@details.contact}</p></div>
      }
      <Order spoils={@study.spoils} spoilers={@study.spoilers}/>
    </div>
    <div class="card stack">
      <AdviceNotes advice={@study.listing.advice}/>
      <TakingPart study={@study}/>
    </div>
  </div>
}

view Order(spoils: [Link], spoilers: [Link]) {
  <div class="order">
    <h2>"Which first?"</h2>
    if spoils.is_empty() and spoilers.is_empty() {
      <p class="muted">
        "Any order will do. This study spoils no other on the board, and none spoils it."
      </p>
    }
    if not spoils.is_empty() {
      <div class="link-group first">
        <Icon name={icons.triangle_alert}/>
        <p>"Taking part rules you out of these, so do any that you want on an earlier day."</p>
        <Links links={spoils}/>
      </div>
    }
    if not spoilers.is_empty() {
      <div class="link-group later">
        <Icon name={icons.eye_off}/>
        <p>"These would spoil this study for you, so leave them for a later day."</p>
        <Links links={spoilers}/>
      </div>
    }
  </div>
}

view Links(links: [Link]) {
  <ul class="chips">
    for link in links { <li><a href="/studies/{link.id}">{link.title}</a></li> }
  </ul>
}

view TakingPart(study: StudyPage) {
  live status = study.application?.standing.status
  live ticks = study_ticks(study)

  if study.application is some(application) {
    <div class="row">
      <h2>"Your application"</h2>
      <StatusBadge application={application}/>
      <WithdrawButton application={application}/>
    </div>
    <ApplicationStatus application={application}/>
    if @status is some(:waiting) {
      <p class="agreed-pay">"Your pay: " <strong>{wording.pay(application.pay)}</strong></p>
    }
  }
  if @status is some(:accepted | :attended) { return }

  <h2>
    if @status is some(:waiting) { "Change your dates" } else { "Dates" }
  </h2>
  if not study.is_open {
    <p class="muted">"This study is no longer taking applications."</p>
  } else if study.dates.is_empty() {
    <p class="muted">"There are no dates just now."</p>
  } else {
    <ApplyForm study={study} ticks={@ticks} key={@ticks.attempt}/>
  }
}
