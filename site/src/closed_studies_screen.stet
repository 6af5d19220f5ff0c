// The admins' list of the studies that only they can reopen.
import ./layout { Shell }
import ./study_parts { Pattern }
import ../../src/studies

view ClosedStudiesScreen() at "/people/closed-studies" in Shell {
  live studies = await Server.studies.closed_by_admins()

  <title>"Closed studies"</title>
  <hgroup>
    <h1>"Closed studies"</h1>
    <p>
      "An admin closed these, or disabled or demoted their researchers. Only an admin can reopen them."
    </p>
  </hgroup>
  if @studies.is_empty() { <p class="empty">"No study is closed by an admin."</p> }
  <ul class="study-rows">
    for study in @studies {
      <li class="card">
        <Pattern topic={study.topic} class="swatch"/>
        <div class="grow">
          <h2><a href="/studies/{study.id}">{study.title}</a></h2>
          <p class="muted">"Posted by {study.researcher}"</p>
        </div>
        <button aria-label="Reopen {study.title}" on.click={await Server.studies.reopen(study.id)}>
          "Reopen"
        </button>
      </li>
    }
  </ul>
}
