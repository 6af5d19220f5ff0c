// Where a researcher runs one of their studies.
import icons { Icon }
import ./layout { Shell }
import ./session_list { SessionList }
import ./study_parts { Facts }
import ../../src/studies
import ../../src/sessions

view ManageScreen(id: Text) at "/lab/{id}" in Shell {
  live study = await Server.studies.one(id)
  live sessions = await Server.sessions.upcoming(id)

  <title>{@study.details.title}</title>
  <header>
    <hgroup>
      <h1>{@study.details.title}</h1>
      <Facts details={@study.details}/>
    </hgroup>
    <div class="row">
      <a class="button" href="/lab/{id}/edit"><Icon name={icons.pencil}/>"Edit"</a>
      if @study.is_open {
        <button on.click={await Server.studies.close(id)}>"Close to applicants"</button>
      } else {
        <button on.click={await Server.studies.reopen(id)}>"Reopen"</button>
      }
    </div>
  </header>
  if not @study.is_open {
    <p class="alert">
      "This study is off the board, and takes no new applications. Its bookings stand."
    </p>
  }
  <section>
    <h2>"Dates"</h2>
    <SessionList study_id={id} sessions={@sessions}/>
  </section>
}
