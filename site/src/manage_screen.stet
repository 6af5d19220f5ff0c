// Where a researcher runs one of their studies.
import icons { Icon }
import widgets/tabs
import ../../src/applicants { Applicant }
import ../../src/sessions
import ../../src/studies { OwnStudy }
import ./applicant_list { ApplicantList }
import ./layout { Shell }
import ./participant_table { ParticipantTable }
import ./session_list { SessionList }
import ./study_parts { Facts }
import ./wording

table Tab      | label: Str {
  applicants   | "Applicants"
  participants | "Participants"
  dates        | "Dates"
}

view ManageScreen(id: Text, edit tab: Tab = :applicants) at "/lab/{id}" in Shell {
  live study = await Server.studies.one(id)
  live dates = await Server.sessions.upcoming(id)
  live everyone = await Server.applicants.list(id)
  live waiting = @everyone.filter(it => it.standing.status is :waiting)

  <title>{@study.details.title}</title>
  <Heading study={@study}/>
  <Totals everyone={@everyone}/>
  <tabs.Tabs
    id="study"
    aria-label="This study"
    items={Tab.all}
    selected={@tab}
    on.select={@tab = value}
  >
    view label(each_tab) { {each_tab.label} }
  </tabs.Tabs>
  <tabs.Panel id="study">
    match @tab {
      :applicants => <ApplicantList waiting={@waiting} has_dates={not @dates.is_empty()}/>
      :participants => <ParticipantTable
        answered={@everyone.filter(it => it.standing.status is not :waiting)}
      />
      :dates => <SessionList study_id={id} sessions={@dates}/>
    }
  </tabs.Panel>
}

view Heading(study: OwnStudy) {
  <header>
    <div>
      <h1>{study.details.title}</h1>
      <Facts details={study.details}/>
    </div>
    <div class="row end">
      <a class="button ghost" href="/studies/{study.id}"><Icon name={icons.eye}/>"View"</a>
      <a class="button" href="/lab/{study.id}/edit"><Icon name={icons.pencil}/>"Edit"</a>
      if study.is_open {
        <button on.click={await Server.studies.close(study.id)}>"Close to applicants"</button>
      } else if study.is_closed_by_admin {
        <span class="badge warning">"Closed by an admin"</span>
      } else {
        <button on.click={await Server.studies.reopen(study.id)}>"Reopen"</button>
      }
    </div>
  </header>
  if not study.is_open {
    <p class="alert">
      "This study is off the board, and takes no new applications. Its bookings stand."
      if study.is_closed_by_admin { " Only an admin can reopen it." }
    </p>
  }
}

view Totals(everyone: [Applicant]) {
  live attended = everyone.filter(it => it.standing.status is :attended)

  <dl class="stats">
    <div><dt>"Waiting"</dt><dd>"{everyone.count(it => it.standing.status is :waiting)}"</dd></div>
    <div><dt>"Booked"</dt><dd>"{everyone.count(it => it.standing.status is :accepted)}"</dd></div>
    <div><dt>"Took part"</dt><dd>"{@attended.size}"</dd></div>
    <div><dt>"Their pay"</dt><dd>{wording.total_pay(@attended.map(it => it.pay))}</dd></div>
  </dl>
}
