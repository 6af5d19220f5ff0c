// These tests break each rule in `State.rules` on purpose. The mutations never do, so nothing else
// would notice if a rule were weakened or removed.
import ./sessions { at_hour, march }
import ./studies { study_details }

// It's noon on 5 March. Rae runs the study "doors", whose sessions are named after their days.
fn sample_state() -> State {
  var sample = State {}
  sample.studies.insert("doors", study_of("rae"))
  for day in [4, 10, 11, 12] { sample.sessions.insert(("doors", "{day}"), session_on(day)) }
  sample
}

fn session_on(day: Int, places: Int = 1) -> Session {
  Session { day: march(day), time: at_hour(10), starts: march(day).at(at_hour(10)), places }
}

fn study_of(researcher_id: Str, spoilers: List<Text> = []) -> Study {
  Study { researcher_id, details: study_details("A study", spoilers) }
}

// Returns whether the rules let this user make this edit to the sample.
fn is_allowed(user_id: Str, role: Role, make_edit: fn(edit State)) -> Bool {
  before = sample_state()
  var after = copy before, tx = saved_state.fake_tx(user_id, march(5).at(at_hour(12)), role.rank())
  make_edit(edit after)
  saved_state.run_rules(before, after, edit tx)
  tx.broken_rule is none
}

test "only an admin can set someone else's name" {
  expect is_allowed("vic", :volunteer, db => db.names.put("vic", "Vic"))
  expect not is_allowed("rae", :researcher, db => db.names.put("vic", "Vic"))
  expect is_allowed("ada", :admin, db => db.names.put("vic", "Vic"))
}

test "a study is only changed by its researcher or closed by an admin, and is never deleted" {
  expect is_allowed(
    "rae",
    :researcher,
    db => db.studies.put(each("doors", "new"), study_of("rae", ["x"])),
  )
  expect not is_allowed("rae", :volunteer, db => db.studies.put("new", study_of("rae")))
  expect not is_allowed(
    "rae",
    :researcher,
    db => db.studies.put(each("doors", "new"), study_of("sam")),
  )
  expect not is_allowed("sam", :admin, db => db.studies.put("doors", study_of(each("rae", "sam"), [
    "x",
  ])))
  expect not is_allowed("rae", :researcher, db => db.studies.remove("doors"))

  closed = Study { ..study_of("rae"), is_open: false }
  expect is_allowed("ada", :admin, db => db.studies.put("doors", closed))
  expect not is_allowed("sam", :researcher, db => db.studies.put("doors", closed))
}

test "a session is only changed by its researcher, before it begins, and is never moved" {
  key = ("doors", each("10", "new"))
  expect is_allowed("rae", :researcher, db => db.sessions.put(key, session_on(10, places: 3)))
  expect not is_allowed("sam", :admin, db => db.sessions.put(key, session_on(10, places: 3)))
  expect not is_allowed("rae", :researcher, db => db.sessions.put(("doors", "10"), session_on(20)))
  expect not is_allowed("rae", :researcher, db => db.sessions.remove(("doors", "10")))

  canceled_late = Session { ..session_on(4), is_canceled: true }
  expect not is_allowed("rae", :researcher, db => db.sessions.put(("doors", "4"), canceled_late))
}
