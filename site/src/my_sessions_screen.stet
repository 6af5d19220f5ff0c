// A volunteer's bookings, the applications that are waiting, and all that's over.
import ../../src/applications { OwnApplication }
import ./application_parts { ApplicationStatus, StatusBadge, WithdrawButton }
import ./layout { Shell }
import ./study_parts { Pattern }
import ./wording

view MySessionsScreen() at "/sessions" in Shell {
  live all = await Server.applications.mine()
  live by_date =
    @all.sorted_by(it => it.booked.map(slot => slot.day.at(slot.time)) else Moment.epoch())
  live to_come = @by_date.filter(is_to_come)
  live waiting = @all.filter(it => it.standing.status is :waiting)
  live earlier =
    @by_date.filter(it => it.standing.status is not :waiting and not is_to_come(it)).reversed()
  live attended = @all.filter(it => it.standing.status is :attended)

  <title>"My sessions"</title>
  <h1>"My sessions"</h1>
  if @all.is_empty() {
    <p class="empty">"You haven't applied for anything yet." <a href="/">"Find a study"</a></p>
    return
  }

  <dl class="stats">
    <div><dt>"Coming up"</dt><dd>"{@to_come.size}"</dd></div>
    <div><dt>"They'll pay"</dt><dd>{wording.total_pay(@to_come.map(it => it.pay))}</dd></div>
    <div><dt>"Taken part in"</dt><dd>"{@attended.size}"</dd></div>
    <div><dt>"Earned"</dt><dd>{wording.total_pay(@attended.map(it => it.pay))}</dd></div>
  </dl>
  <Group heading="Coming up" applications={@to_come} class="to-come"/>
  <Group heading="Waiting for an answer" applications={@waiting} class="waiting"/>
  <Group heading="Earlier" applications={@earlier} class="earlier"/>
}

fn is_to_come(application: OwnApplication) -> Bool {
  application.standing.status is :accepted and not application.has_begun
}

fn key_of(application: OwnApplication) -> Text {
  "{application.standing.study_id} {application.standing.attempt}"
}

view Group(heading: Str, applications: [OwnApplication], ...div) {
  if applications.is_empty() { return }

  <div class="stack" ...>
    <h2>{heading}</h2>
    <ul class="study-rows">
      for application in applications key key_of(application) {
        <li class="card">
          <Pattern topic={application.study.topic} class="swatch"/>
          <div class="grow">
            <h3>
              <a href="/studies/{application.standing.study_id}">{application.study.title}</a>
            </h3>
            <ApplicationStatus application={application}/>
          </div>
          <WithdrawButton application={application}/>
          <StatusBadge application={application}/>
        </li>
      }
    </ul>
  </div>
}
