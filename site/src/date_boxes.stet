// The boxes on a study's page, in which a volunteer ticks the dates that they can make.
//
// No handler here changes the ticks itself. It changes a var of its own, and a task passes that on.
// That's for the sake of a reload, which only puts back a form's boxes and note if no handler has
// changed a var around the form, or a collection (`stet doc WEB.typing`). The ticks are both.
import ../../src/applications { OpenDate }
import ../../src/board { StudyDate, StudyPage }

// A date that can't be had has no box, so that a tick from earlier isn't sent.
pub fn has_box(date: OpenDate) -> Bool { date.places_left > 0 and date.conflict is none }

pub fn has_warning(listed: StudyDate) -> Bool {
  not listed.rules_out.is_empty() or not listed.rules_out_offers.is_empty()
}

pub fn is_trouble_free(listed: StudyDate) -> Bool {
  listed.date.unsuitable is none and not has_warning(listed)
}

// Make this outside the form, which goes away while the study is closed or the volunteer is booked.
pub helper study_ticks(study: StudyPage) {
  // How the volunteer has left each box, by its date's id. That outlasts the box.
  var left = Map<Text, Bool>()

  // This goes up each time that they apply or save their dates, from any tab.
  pub live attempt = study.application?.standing.attempt else 0

  // A box that they haven't set shows whether its date is offered.
  pub fn is_ticked(id: Str) -> Bool {
    is_offered = study.application is some(sent)
      and sent.standing.status is :waiting
      and sent.offered.any(date => date.slot.id == id)
    @left.get(id) else is_offered
  }

  pub fn set(id: Str, is_on: Bool) { @left[id] = is_on }

  // This also unticks any date that has no box.
  pub fn tick_all_that_suit() {
    @left = Map.of(study.dates, it => (it.date.slot.id, has_box(it.date) and is_trouble_free(it)))
  }

  // A save settles the boxes that are there, and says nothing of a date that has none.
  task forget_saved {
    restart on @attempt

    for listed in study.dates {
      if has_box(listed.date) { _ = @left.swap_remove(listed.date.slot.id) }
    }
  }
}

pub view DateBox(ticks: study_ticks, id: Text, ...input) {
  // Each box needs its own, since a reload sets them all before any task runs.
  var clicked: Bool? = none

  task pass_on {
    restart on @clicked

    if @clicked.take() is some(is_on) { ticks.set(id, is_on) }
  }

  <input
    type="checkbox"
    name="session_ids"
    value={id}
    checked={@clicked else ticks.is_ticked(id)}
    on.change={@clicked = checked}
    ...
  />
}

// Make this in the form's own view. Its var is then around the form, so that after a press a reload
// puts nothing back, where it would otherwise put back just the boxes that were set by hand. A save
// starts that view afresh, and a reload then works again.
pub helper tick_all_button(ticks: study_ticks) {
  var presses = 0

  pub fn press() { @presses += 1 }

  task pass_on {
    run while @presses > 0
    restart on @presses

    ticks.tick_all_that_suit()
  }
}
