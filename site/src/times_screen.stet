// Where someone says when they're busy, and how long a rest they need.
import editing { Draft }
import icons { Icon }
import locale
import widgets/toasts
import ../../src/my_times
import ../../src/rows/times { Busy, BusyEntry, Rest }
import ./layout { Field, Shell }
import ./wording

view TimesScreen() at "/plan/times" in Shell {
  live own = await Server.my_times.mine()

  <title>"My times"</title>
  <header>
    <hgroup>
      <h1>"My times"</h1>
      <p>
        <a href="/plan">"My plan"</a>
        " works around these, by the lab's clock. They don't change your applications or bookings."
      </p>
    </hgroup>
    <span class="badge"><Icon name={icons.lock}/>"Only you can see this"</span>
  </header>
  <div class="halves">
    <div class="stack">
      <RestForm rest={@own.rest}/>
      <h2>"When you're busy"</h2>
      if @own.entries.is_empty() {
        <p class="empty">"Add the hours and days that you can't make."</p>
      } else {
        <ul class="list entries">
          for entry in @own.entries { <EntryRow entry={entry}/> }
        </ul>
      }
    </div>
    <div class="stack"><HoursForm/><DaysAwayForm/></div>
  </div>
}

view RestForm(rest: Rest) {
  var draft = Draft.of(rest)

  <form
    class="card"
    edits={edit @draft}
    key="rest"
    on.submit={
      await Server.my_times.set_rest(form)
      toasts.show("Your rest is saved.", kind: :success)
    }
  >
    <label>
      "Rest between sessions, in minutes"
      <input inputmode="numeric" value={edit @draft} required/>
    </label>
    <button>"Save my rest"</button>
  </form>
}

view EntryRow(entry: BusyEntry) {
  live when = in_words(entry.busy)

  <li>
    <div class="when">{@when}</div>
    <button
      class="ghost small"
      aria-label="Remove {@when}"
      on.click={await Server.my_times.remove(entry.id)}
    >
      "Remove"
    </button>
  </li>
}

fn in_words(busy: Busy) -> Text {
  match busy {
    :weekly(hours) => {
      until: Text = if hours.from < hours.until { locale.time(hours.until) } else { "midnight" }
      "Every {locale.weekday_name(hours.weekday)} from {locale.time(hours.from)} until {until}"
    }
    :away(days) if days.first == days.last => "Away on {wording.day(days.first)}"
    :away(days) => "Away from {wording.day(days.first)} to {wording.day(days.last)}"
  }
}

view HoursForm() {
  <form
    class="card"
    on.submit={
      await Server.my_times.add_hours(form)
      form.reset()
    }
  >
    <label>
      "Busy every"
      <select name="weekday" value="1">
        for weekday in 1..=7 {
          <option value="{weekday}">{locale.weekday_name(weekday)}</option>
        }
      </select>
    </label>
    <div class="pairs">
      <Field label="From" name="from" type="time" required/>
      <Field label="Until" name="until" type="time" required/>
    </div>
    <small class="muted">"To go on until midnight, enter 12:00 AM, or 00:00."</small>
    <button><Icon name={icons.clock_plus}/>"Add busy hours"</button>
  </form>
}

view DaysAwayForm() {
  <form
    class="card"
    on.submit={
      await Server.my_times.add_days_away(form)
      form.reset()
    }
  >
    <div class="pairs">
      <Field label="First day away" name="first" type="date" required/>
      <Field label="Last day away" name="last" type="date" required/>
    </div>
    <button><Icon name={icons.calendar_off}/>"Add days away"</button>
  </form>
}
