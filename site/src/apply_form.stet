// The form in which a volunteer applies, and the question that it asks if a date could cost them.
import calls
import widgets/dialog
import ../../src/applications
import ../../src/board { Link, StudyDate, StudyPage }
import ../../src/state { Offer }
import ../../src/warnings { Loss }
import ./date_boxes { DateBox, has_box, has_warning, is_trouble_free, study_ticks, tick_all_button }
import ./wording

pub view ApplyForm(study: StudyPage, ticks: study_ticks) {
  live decision = calls.deciding_on(study.terms)
  live is_waiting = study.application?.standing.status == :waiting
  live tick_all = tick_all_button(ticks)

  action apply(offer: Offer) {
    skip if running

    // This is taken at the press, since the application may change while they're being asked.
    // allow(unchecked-edit): Apply has to work at once on a page that shows a withdrawal.
    seen = calls.Seen.of(study.application?.standing)
    ticked = study.dates.filter(listed => offer.session_ids.has(listed.date.slot.id))
    if not ticked.all(is_trouble_free) and not await is_worth_it(ticked) { return }
    await Server.applications.apply(@decision.seen, seen, offer)
  }

  <form on.submit={apply(form)}>
    <fieldset name="session_ids" aria-label="Dates that you can make">
      for listed in study.dates key listed.date.slot.id {
        <DateLabel listed={listed} ticks={ticks} is_locked={study.listing.is_mine}/>
      }
    </fieldset>
    if not study.listing.is_mine and study.dates.any(listed => has_box(listed.date)) {
      <button type="button" class="small" on.click={@tick_all.press()}>
        "Tick all that suit me"
      </button>
      <label>
        "A note for the researcher, if you like"
        <textarea name="note" rows="2" value={study.application?.note else ""}></textarea>
        <small>
          "Tick every date that you can make, and they'll pick one. They see your name and email address, and never your shortlist. {wording.clash_notice}"
        </small>
      </label>
      <button class="primary">
        if @is_waiting { "Save my dates" } else { "Apply" }
      </button>
    }
  </form>
}

fn is_worth_it(ticked: List<StudyDate>) -> Bool {
  no_date = each_once(ticked.flat_map(listed => listed.rules_out))
  no_offer = each_once(ticked.flat_map(listed => listed.rules_out_offers))
    .filter(study => not no_date.has(study))
  is_costly = ticked.any(has_warning)
  var detail: Text = if is_costly {
    "The researcher may pick any date that you've ticked, and not all of them leave room for the rest of your plan."
  } else {
    "The researcher may pick any date that you've ticked."
  }

  if not no_offer.is_empty() {
    detail += " A date that you've ticked {wording.warning(:offered_dates, titles_of(no_offer))}"
  }

  for why, dates in wording.unsuitable_dates(ticked.map(listed => listed.date)) {
    detail += " You've ticked {dates}. {why}"
  }

  await dialog.confirm(
    if is_costly {
      "This could cost you {wording.titles(titles_of(no_date + no_offer))}"
    } else {
      "A date that you've ticked doesn't suit you"
    },
    detail: detail,
    accept: "Apply anyway",
    decline: "Change my dates",
  )
}

fn each_once(studies: [Link]) -> List<Link> {
  var found = List<Link>()
  for study in Set.of(studies) { found.push(study) }
  found
}

fn titles_of(studies: [Link]) -> List<Text> { studies.map(study => study.title) }

view DateLabel(listed: StudyDate, ticks: study_ticks, is_locked: Bool) {
  live date = listed.date
  live when = wording.slot(@date.slot)

  <label class="date" class.unavailable={not has_box(@date)}>
    if has_box(@date) and not is_locked {
      <DateBox ticks={ticks} id={@date.slot.id} class="box" aria-label={@when}/>
    }
    <span class="when">{@when}</span>
    <span class="places">
      if @date.places_left == 0 {
        "Full"
      } else {
        "{@date.places_left.with_noun("place", "places")} left"
      }
    </span>
    if @date.conflict is some(conflict) {
      <span class="why danger">{conflict}</span>
    } else if not is_trouble_free(listed) {
      if @date.unsuitable is some(why) { <span class="why warning">{why}</span> }
      <WarningNote loss={:every_date} titles={titles_of(listed.rules_out)}/>
      <WarningNote loss={:offered_dates} titles={titles_of(listed.rules_out_offers)}/>
    } else if listed.is_suggested {
      <span class="why success">"Your plan suggests this date."</span>
    }
  </label>
}

view WarningNote(loss: Loss, titles: [Text]) {
  if not titles.is_empty() {
    <span class="why warning">"This {wording.warning(loss, titles)}"</span>
  }
}
