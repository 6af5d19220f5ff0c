// The form in which a volunteer ticks the dates that they can make.
import calls
import widgets/toasts
import ../../src/applications { OpenDate }
import ../../src/board { StudyPage }
import ./wording

pub view ApplyForm(study: StudyPage) {
  live decision = calls.deciding_on(study.terms)
  live is_waiting = study.application?.standing.status == :waiting
  live offered = if @is_waiting { study.application?.offered else [] } else { [] }

  <form
    on.submit={
      await Server.applications.apply(@decision.seen, form)
      toasts.show("Your application is in.", kind: :success)
    }
  >
    <fieldset name="session_ids" aria-label="Dates that you can make">
      for date in study.dates key date.slot.id {
        <DateChoice
          date={date}
          is_offered={@offered.any(it => it.slot.id == date.slot.id)}
          is_locked={study.is_mine}
        />
      }
    </fieldset>
    if not study.is_mine and study.dates.any(is_available) {
      <label>
        "A note for the researcher, if you like"
        <textarea name="note" rows="2" value={study.application?.note else ""}></textarea>
        <small>
          "Tick every date that you can make, and they'll pick one. They see your name and email address, and never your shortlist."
        </small>
      </label>
      <button class="primary">
        if @is_waiting { "Save my dates" } else { "Apply" }
      </button>
    }
  </form>
}

fn is_available(date: OpenDate) -> Bool { date.places_left > 0 and date.conflict is none }

// A date that can't be had has no box, so that a tick from earlier isn't sent.
view DateChoice(date: OpenDate, is_offered: Bool, is_locked: Bool) {
  live when = wording.slot(date.slot)

  <label class="date" class.unavailable={not is_available(date)}>
    if is_available(date) and not is_locked {
      <input
        type="checkbox"
        name="session_ids"
        value={date.slot.id}
        checked={is_offered}
        aria-label={@when}
      />
    }
    <span class="when">{@when}</span>
    <span class="places">
      if date.places_left == 0 {
        "Full"
      } else {
        "{date.places_left.with_noun("place", "places")} left"
      }
    </span>
    if date.conflict is some(conflict) { <span class="why danger">{conflict}</span> }
  </label>
}
