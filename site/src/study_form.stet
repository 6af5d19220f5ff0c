// The screens on which a researcher posts a study and edits it.
import editing { Draft }
import router
import text_search
import widgets/combobox
import /share/money { currency }
import ../../src/rows/study { Details, Topic }
import ../../src/studies { SpoilerChoice }
import ./layout { Field, Shell }
import ./wording

view NewStudyScreen() at "/lab/new" in Shell {
  live choices = await Server.studies.spoiler_choices()
  var draft = Draft<Details>.blank()

  <title>"Post a study"</title>
  <h1>"Post a study"</h1>
  <form
    class="study-form"
    edits={edit @draft}
    key={1}
    on.submit={
      id = await Server.studies.post(form)
      form.reset()
      router.push("/lab/{id}?tab=dates")
    }
  >
    <StudyFields study={edit @draft} choices={@choices}/>
    <footer>
      <button class="primary">"Post study"</button>
      <button type="button" on.click={router.push("/lab")}>"Cancel"</button>
    </footer>
  </form>
}

view EditStudyScreen(id: Text) at "/lab/{id}/edit" in Shell {
  live saved = await Server.studies.one(id)
  live choices = await Server.studies.spoiler_choices()
  var draft = Draft.of(@saved.details)

  <title>"Edit {@saved.details.title}"</title>
  <h1>"Edit study"</h1>
  <form
    class="study-form"
    edits={edit @draft}
    key={id}
    on.submit={
      await Server.studies.revise(id, form)
      router.push("/lab/{id}")
    }
  >
    <StudyFields study={edit @draft} choices={@choices.filter(choice => choice.id != id)}/>
    <footer>
      <button class="primary">"Save"</button>
      <button type="button" on.click={router.push("/lab/{id}")}>"Cancel"</button>
    </footer>
  </form>
}

view StudyFields(edit study: Draft<Details>, choices: [SpoilerChoice]) {
  <div class="fields">
    <div class="span-2"><Field label="Title" value={edit @study.title} required/></div>
    <label>
      "Topic"
      <select value={edit @study.topic}>
        for topic in Topic.all {
          <option value={topic.name}>{wording.topic(topic)}</option>
        }
      </select>
    </label>
    <div class="span-3">
      <label>
        "What volunteers will do"
        <textarea rows="4" value={edit @study.summary} required></textarea>
        <small>"Everyone on the board can read this, so leave out the trick."</small>
      </label>
    </div>
    <div class="span-3">
      <Field
        label="Who can take part"
        placeholder="Such as: no glasses, though contact lenses are fine"
        value={edit @study.requirements}
      />
    </div>
    <div class="span-3">
      <Field
        label="How to reach you"
        placeholder="An email address or a phone number"
        value={edit @study.contact}
      />
    </div>
    <Field label="Where" value={edit @study.place} required/>
    <Field label="Length in minutes" inputmode="numeric" value={edit @study.minutes} required/>
    <Field label="Pay in {currency}" inputmode="decimal" value={edit @study.pay} required/>
  </div>
  <SpoilerPicker spoilers={edit @study.spoilers} choices={choices}/>
}

view SpoilerPicker(edit spoilers: Draft<List<Text>>, choices: [SpoilerChoice]) {
  var typed = ""
  live options = choices.map(choice => combobox.Option {
    value: choice.id,
    label: "{choice.title} ({choice.researcher})",
  })

  live chosen =
    (@spoilers.value() else []).filter_map(id => @options.first_where(it => it.value == id))

  <div class="spoilers">
    <label for="spoilers">"Studies that would spoil this one"</label>
    <p class="muted">
      "Name any that reveal the trick you're testing. Nobody will be accepted for yours unless it comes on an earlier day than those."
    </p>
    <combobox.MultiSelect
      id="spoilers"
      placeholder="Search"
      form-part={edit @spoilers}
      form-problem={if not @typed.is_blank() { "Pick a study from the list, or clear this box." }}
      chosen={@chosen}
      options={@options.filter(option => text_search.contains(option.label, @typed))}
      on.search={@typed = value}
      on.change={@spoilers.set(value.map(option => option.value))}
    />
  </div>
}
