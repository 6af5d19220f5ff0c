// These tests break each rule in `State.rules` on purpose. The mutations never do, so nothing else
// would notice if a rule were weakened or removed.
import ./studies { study_details }

// Rae runs the study "doors".
fn sample_state() -> State {
  var sample = State {}
  sample.studies.insert("doors", study_of("rae"))
  sample
}

fn study_of(researcher_id: Str, spoilers: List<Text> = []) -> Study {
  Study { researcher_id, details: study_details("A study", spoilers) }
}

// Returns whether the rules let this user make this edit to the sample.
fn is_allowed(user_id: Str, role: Role, make_edit: fn(edit State)) -> Bool {
  before = sample_state()
  var after = copy before, tx = saved_state.fake_tx(user_id, Moment.epoch(), role.rank())
  make_edit(edit after)
  saved_state.run_rules(before, after, edit tx)
  tx.broken_rule is none
}

test "only an admin can set someone else's name" {
  expect is_allowed("vic", :volunteer, db => db.names.put("vic", "Vic"))
  expect not is_allowed("rae", :researcher, db => db.names.put("vic", "Vic"))
  expect is_allowed("ada", :admin, db => db.names.put("vic", "Vic"))
}

test "a study is only changed by its researcher or closed by an admin, and is never deleted" {
  expect is_allowed(
    "rae",
    :researcher,
    db => db.studies.put(each("doors", "new"), study_of("rae", ["x"])),
  )
  expect not is_allowed("rae", :volunteer, db => db.studies.put("new", study_of("rae")))
  expect not is_allowed(
    "rae",
    :researcher,
    db => db.studies.put(each("doors", "new"), study_of("sam")),
  )
  expect not is_allowed("sam", :admin, db => db.studies.put("doors", study_of(each("rae", "sam"), [
    "x",
  ])))
  expect not is_allowed("rae", :researcher, db => db.studies.remove("doors"))

  closed = Study { ..study_of("rae"), is_open: false }
  expect is_allowed("ada", :admin, db => db.studies.put("doors", closed))
  expect not is_allowed("sam", :researcher, db => db.studies.put("doors", closed))
}
