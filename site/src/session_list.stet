// A study's upcoming dates, where its researcher adds, resizes and cancels them.
import calls
import editing { Draft }
import icons { Icon }
import widgets/dialog
import ../../src/sessions { OwnSession }
import ./layout { Field }
import ./wording

pub view SessionList(study_id: Text, sessions: [OwnSession]) {
  <div class="halves">
    if sessions.is_empty() {
      <p class="empty">"Add a date, so that volunteers can apply."</p>
    } else {
      <ul class="list sessions">
        for session in sessions { <SessionRow study_id={study_id} session={session}/> }
      </ul>
    }
    <NewSessionForm study_id={study_id}/>
  </div>
}

view NewSessionForm(study_id: Text) {
  <form
    class="card"
    on.submit={
      await Server.sessions.add(study_id, form)
      form.reset()
    }
  >
    <div class="pairs">
      <Field label="Day" name="day" type="date" required/>
      <Field label="Time" name="time" type="time" required/>
      <Field label="Places" name="places" inputmode="numeric" value="1" required/>
      <label>
        "Repeat"
        <select name="weeks" value="1">
          <option value="1">"Just once"</option>
          for weeks in 2..=12 { <option value="{weeks}">"For {weeks} weeks"</option> }
        </select>
      </label>
    </div>
    <button class="primary"><Icon name={icons.calendar_plus}/>"Add date"</button>
  </form>
}

view SessionRow(study_id: Text, session: OwnSession) {
  live decision = calls.deciding_on(session)
  live when = wording.when(session.day, session.time)
  var is_editing = false

  <li>
    <div>
      <span class="when">{@when}</span>
      <small>"{session.taken} of {session.places} booked"</small>
    </div>
    if @is_editing {
      <PlacesEditor study_id={study_id} session={session} on.close={@is_editing = false}/>
    } else {
      <button
        class="ghost small"
        aria-label="Change the places on {@when}"
        on.click={@is_editing = true}
      >
        "Places"
      </button>
      <button
        class="ghost small"
        aria-label="Cancel {@when}"
        on.click={
          is_sure = await dialog.confirm(
            "Cancel the session on {@when}?",
            detail: if session.taken > 0 {
              "That cancels {session.taken.with_noun("booking", "bookings")}, and sends an email about it."
            } else {
              "Nobody is booked for it."
            },
            accept: "Cancel session",
            decline: "Keep it",
            is_destructive: true,
          )
          if is_sure { await Server.sessions.cancel(study_id, @decision.seen) }
        }
      >
        "Cancel"
      </button>
    }
  </li>
}

view PlacesEditor(study_id: Text, session: OwnSession, on.close) {
  var draft = Draft.of(session.places)

  <form
    class="row places"
    edits={edit @draft}
    key={session.id}
    on.submit={
      await Server.sessions.set_places(study_id, session.id, form)
      on.close()
    }
  >
    <input
      aria-label="Number of places"
      inputmode="numeric"
      value={edit @draft}
      required
      autofocus
    />
    <button class="small">"Save"</button>
    <button type="button" class="ghost small" on.click={on.close()}>"Back"</button>
  </form>
}
