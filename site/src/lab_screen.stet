// A researcher's own studies.
import icons { Icon }
import ./layout { Shell }
import ./study_parts { Facts, Pattern }
import ../../src/studies

view LabScreen() at "/lab" in Shell {
  live studies = await Server.studies.mine()

  <title>"My lab"</title>
  <header>
    <hgroup>
      <h1>"My lab"</h1>
      <p>"The studies that you've posted."</p>
    </hgroup>
    <a class="button primary" href="/lab/new"><Icon name={icons.plus}/>"Post a study"</a>
  </header>
  if @studies.is_empty() { <p class="empty">"You haven't posted a study yet."</p> }
  <ul class="study-rows">
    for study in @studies {
      <li class="card">
        <Pattern topic={study.details.topic} class="swatch"/>
        <div class="grow">
          <h2><a href="/lab/{study.id}">{study.details.title}</a></h2>
          <Facts details={study.details}/>
        </div>
        if study.waiting > 0 { <span class="badge primary">"{study.waiting} waiting"</span> }
        if study.is_closed_by_admin {
          <span class="badge warning">"Closed by an admin"</span>
        } else if not study.is_open {
          <span class="badge">"Closed"</span>
        } else if study.upcoming_dates == 0 {
          <span class="badge warning">"Needs dates"</span>
        } else {
          <span class="badge">"{study.upcoming_dates.with_noun("date", "dates")} to come"</span>
        }
      </li>
    }
  </ul>
}
