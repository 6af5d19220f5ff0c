// These tests break each rule in `State.rules` on purpose. The mutations never do, so nothing else
// would notice if a rule were weakened or removed.
import ./rows/study { Details }
import ./testing/boards { session_at }
import ./testing/dates { clock, march }
import ./testing/lab { study_details }

// No other module may build a State, so `empty_board` in testing/boards.tests gets one from here.
pub fn empty_state() -> State { State {} }

// It's noon on 5 March. Rae runs the study "doors", whose sessions are named after their days. Vic
// has applied to it, Wen is booked for the 12th, and Xia was for the 4th.
fn sample_state() -> State {
  var sample = State {}
  sample.studies.insert("doors", study_of("rae"))
  for day in [4, 10, 11, 12] { sample.sessions.insert(("doors", "{day}"), session_at(day)) }
  sample.applications.insert(("vic", "doors"), application(:waiting))
  sample.applications.insert(("wen", "doors"), application(:accepted, "12"))
  sample.applications.insert(("xia", "doors"), application(:accepted, "4"))
  sample
}

fn noon() -> Moment { march(5).at(clock(12)) }

fn application(status: Status, session_id: Text? = none) -> Application {
  offered: List<Text> = ["4", "10", "11", "12"]
  Application { status, session_id, offered, applied_at: noon(), pay: 20.00, email: "", note: "" }
}

fn study_of(researcher_id: Str, spoilers: List<Text> = []) -> Study {
  Study { researcher_id, details: study_details("A study", spoilers) }
}

// Returns whether the rules let this user make this edit to the sample.
fn is_allowed(user_id: Str, role: Role, make_edit: fn(edit State)) -> Bool {
  is_allowed_from(sample_state(), user_id, role, make_edit)
}

fn is_allowed_from(before: State, user_id: Str, role: Role, make_edit: fn(edit State)) -> Bool {
  var after = copy before, tx = saved_state.fake_tx(user_id, noon(), role.rank())
  make_edit(edit after)
  saved_state.run_rules(before, after, edit tx)
  tx.broken_rule is none
}

test "only an admin can set someone else's name" {
  expect is_allowed("vic", :volunteer, db => db.names.put("vic", "Vic"))
  expect not is_allowed("rae", :researcher, db => db.names.put("vic", "Vic"))
  expect is_allowed("ada", :admin, db => db.names.put("vic", "Vic"))
}

test "a study is only changed by its researcher or closed and reopened by an admin, and is never deleted" {
  expect is_allowed(
    "rae",
    :researcher,
    db => db.studies.put(each("doors", "new"), study_of("rae", ["x"])),
  )
  expect not is_allowed("rae", :volunteer, db => db.studies.put("new", study_of("rae")))
  expect not is_allowed(
    "rae",
    :researcher,
    db => db.studies.put(each("doors", "new"), study_of("sam")),
  )
  expect not is_allowed("sam", :admin, db => db.studies.put("doors", study_of(each("rae", "sam"), [
    "x",
  ])))
  expect not is_allowed("rae", :researcher, db => db.studies.remove("doors"))

  closed = study_of("rae").closed_by_admin()
  expect is_allowed("ada", :admin, db => db.studies.put("doors", closed))
  expect not is_allowed(each("sam", "rae"), :researcher, db => db.studies.put("doors", closed))
  expect not is_allowed("ada", :admin, db => db.studies.put("doors", Study {
    ..study_of("rae"),
    is_open: false,
  }))
}

// Returns a change by an admin or by a new researcher, and that researcher's id.
fn tx_with_account(is_by_admin: Bool, is_disabled: Bool) -> (Tx, Text) {
  var tx = saved_state.fake_tx("ada", noon(), Role.admin.rank())
  id = members.add_account(edit tx, "new@example.com", members.no_password(), database).id
  members.set_role(edit tx, id, Role.researcher.rank(), members.allowed_by_app(), database)
  if is_disabled {
    members.disable(edit tx, id, members.allowed_by_app(), database)
  }

  if is_by_admin { return (tx, id) }
  var own = saved_state.fake_tx(id, noon(), Role.researcher.rank())
  own.members = tx.members
  (own, id)
}

test "only an admin undoes an admin's closing, and only while its researcher can answer applicants" {
  (is_by_admin, is_disabled) = (each(true, false), each(true, false))
  var (tx, id) = tx_with_account(is_by_admin, is_disabled)
  var before = State {}, after = State {}
  before.studies.put("maze", study_of(id).closed_by_admin())
  after = copy before
  after.studies.put("maze", study_of(id))
  saved_state.run_rules(before, after, edit tx)
  expect (tx.broken_rule is none) == (is_by_admin and not is_disabled)
}

test "nobody is accepted while their account is disabled" {
  is_disabled = each(true, false)
  var (tx, id) = tx_with_account(true, is_disabled)
  var before = sample_state()
  before.studies.put("doors", study_of("ada"))
  before.applications.put((id, "doors"), application(:waiting))
  var after = copy before
  after.applications.put((id, "doors"), application(:accepted, "10"))
  saved_state.run_rules(before, after, edit tx)
  expect (tx.broken_rule is none) != is_disabled
}

test "a study is never made longer than those who are waiting or still to finish agreed to" {
  (status, minutes) = (each(Status.all), each(59, 60, 120, 121))

  // The session began two hours ago.
  var before = State {}
  before.studies.put("doors", study_of("rae"))
  before.sessions.put(("doors", "5"), session_at(5))
  before.applications.put(("vic", "doors"), application(status, "5"))
  changed = Study { ..study_of("rae"), details: Details { ..study_details("A study"), minutes } }
  longest = match status {
    :waiting => 60
    :accepted | :attended | :missed => 120
    else => 480
  }

  expect is_allowed_from(before, "rae", :researcher, db => db.studies.put("doors", changed))
    == (minutes <= longest)

  // It makes no difference if the application has been set aside since.
  aside = Ended.of(application(status, "5")) else return
  before.ended.put(("vic", "doors", 1), aside)
  before.applications.put(("vic", "doors"), Application { ..application(:withdrawn), attempt: 2 })
  expect is_allowed_from(before, "rae", :researcher, db => db.studies.put("doors", changed))
    == (minutes <= longest)
}

test "a session is only changed by its researcher, before it begins, and keeps its day and time" {
  key = ("doors", each("10", "new"))
  expect is_allowed("rae", :researcher, db => db.sessions.put(key, session_at(10, places: 3)))
  expect not is_allowed("sam", :admin, db => db.sessions.put(key, session_at(10, places: 3)))
  expect not is_allowed("rae", :researcher, db => db.sessions.put(("doors", "10"), session_at(20)))
  expect not is_allowed("rae", :researcher, db => db.sessions.remove(("doors", "10")))

  canceled_late = Session { ..session_at(4), is_canceled: true }
  expect not is_allowed("rae", :researcher, db => db.sessions.put(("doors", "4"), canceled_late))
}

// Returns whether the user may save this as the volunteer's application to "doors".
fn may_save(user_id: Str, volunteer_id: Str, saved: Application) -> Bool {
  is_allowed(user_id, :admin, db => db.applications.put((volunteer_id, "doors"), saved))
}

test "only a volunteer applies or withdraws for themselves, at the study's pay" {
  expect may_save("yan", "yan", application(:waiting))
  expect not may_save(each("rae", "vic"), "yan", application(:waiting))
  expect not may_save("rae", "rae", application(:waiting))
  expect not may_save("yan", "yan", Application { ..application(:waiting), pay: 99.00 })
  expect may_save("vic", "vic", application(:withdrawn))
  expect not may_save("rae", "vic", application(:withdrawn))
}

test "an application keeps its place and its pay while it's waiting, and no longer" {
  (status, applied_at) = (each(Status.waiting, Status.withdrawn), each(Moment.epoch(), noon()))
  pay: Money = each(20.00, 30.00, 40.00)
  var before = sample_state()
  before.applications.put(("vic", "doors"), Application {
    ..application(status),
    applied_at: Moment.epoch(),
    pay: 30.00,
  })

  changed = Application { ..application(:waiting), applied_at, pay }
  expect is_allowed_from(
    before,
    "vic",
    :volunteer,
    db => db.applications.put(("vic", "doors"), changed),
  )
    == if status is :waiting {
      applied_at < noon() and pay == 30.00
    } else {
      applied_at == noon() and pay == 20.00
    }
}

test "only the study's researcher answers an application, and can't change its pay" {
  expect may_save("rae", "vic", application(:accepted, "10"))
  expect not may_save(each("vic", "sam"), "vic", application(:accepted, "10"))
  expect not may_save("rae", "yan", application(:accepted, "10"))
  expect not may_save("rae", "vic", Application { ..application(:accepted, "10"), pay: 1.00 })
}

fn moved_to(session_id: Text) -> Application {
  Application { ..application(:accepted, session_id), moves: 1 }
}

test "only the study's researcher moves a booking, before it begins, to a date that could be accepted" {
  expect may_save("rae", "wen", moved_to("10"))
  expect not may_save(each("wen", "sam"), "wen", moved_to("10"))
  expect not may_save("rae", "xia", moved_to("10"))
  expect not may_save("rae", "wen", moved_to(each("4", "unknown")))
  expect not is_allowed("rae", :researcher, db => {
    db.sessions.put(("doors", "20"), session_at(20))
    db.applications.put(("wen", "doors"), moved_to("20"))
  })
}

test "a move changes a booking's date and nothing else, and is counted" {
  expect not may_save(
    "rae",
    "wen",
    each(
      moved_to("12"),
      Application { ..moved_to("10"), moves: 0 },
      Application { ..moved_to("10"), pay: 25.00 },
      Application { ..moved_to("10"), note: "Another note." },
    ),
  )
}

test "a session that has begun stays on a volunteer's record" {
  expect may_save("wen", "wen", application(:withdrawn, "12"))
  expect not may_save("xia", "xia", each(application(:withdrawn, "4"), application(:waiting)))
  expect not may_save("rae", "xia", each(application(:canceled, "4"), application(:attended, "10")))
  expect not is_allowed("xia", :volunteer, db => db.applications.remove(("xia", "doors")))
}

test "a missed session is set aside, just as it was, when its volunteer applies again" {
  var before = sample_state()
  missed = application(:missed, "4")
  before.applications.put(("xia", "doors"), missed)
  aside = each(none, some(missed), some(Application { ..missed, pay: 1.00 }))
  expect is_allowed_from(before, "xia", :volunteer, db => {
    db.applications.put(("xia", "doors"), Application { ..application(:waiting), attempt: 2 })
    if aside is some(row) { db.ended.put(("xia", "doors", 1), row) }
  }) == (aside == missed)
}

// Xia missed the 3rd, and this is their second application.
fn with_second_try(second: Application) -> State {
  var sample = sample_state()
  sample.ended.put(("xia", "doors", 1), application(:missed, "3"))
  sample.applications.put(("xia", "doors"), Application { ..second, attempt: 2 })
  sample
}

test "nobody removes, changes or makes up a session that has been set aside" {
  (before, user_id) = (with_second_try(application(:waiting)), each("xia", "rae"))
  expect not is_allowed_from(before, user_id, :admin, db => db.ended.remove(("xia", "doors", 1)))
  key = ("xia", "doors", each(1, 2, 3))
  expect not is_allowed_from(
    before,
    user_id,
    :admin,
    db => db.ended.put(key, application(:missed, "4")),
  )
}

test "only its researcher corrects one to came, at its own pay, unless a later session has begun" {
  (user_id, later_id) = (each("rae", "xia"), each("4", "12"))
  pay: Money = each(20.00, 1.00)
  later = Application { ..application(:accepted, later_id), attempt: 2 }
  expect is_allowed_from(with_second_try(later), user_id, :admin, db => {
    db.ended.remove(("xia", "doors", 1))
    db.ended.put(("xia", "doors", 2), Application { ..later, status: :canceled })
    db.applications.put(("xia", "doors"), Application { ..application(:attended, "3"), pay })
  }) == (user_id == "rae" and later_id == "12" and pay == 20.00)
}

test "an acceptance is for a date that was offered, is still to come and has a place" {
  expect not may_save("rae", "vic", application(:accepted, each("4", "12", "unknown")))
  expect not is_allowed("rae", :researcher, db => {
    db.sessions.put(("doors", "20"), session_at(20))
    db.applications.put(("vic", "doors"), application(:accepted, "20"))
  })
}

// Returns whether Vic may be accepted for "doors" on the 11th, if they're booked for "rooms" then.
fn may_accept_with_rooms_on(
  day: Int,
  hour: Int,
  doors_spoilers: List<Text>,
  rooms_spoilers: List<Text>,
) -> Bool {
  var before = sample_state()
  before.studies.put("doors", study_of("rae", doors_spoilers))
  before.studies.put("rooms", study_of("sam", rooms_spoilers))
  before.sessions.put(("rooms", "1"), session_at(day, hour))
  before.applications.put(("vic", "rooms"), application(:accepted, "1"))
  is_allowed_from(
    before,
    "rae",
    :researcher,
    db => db.applications.put(("vic", "doors"), application(:accepted, "11")),
  )
}

test "no acceptance puts a spoiler on or before the day of a study that it spoils" {
  day = each(10, 11, 12)
  expect may_accept_with_rooms_on(day, 15, ["rooms"], []) == (day == 12)
  expect may_accept_with_rooms_on(day, 15, [], ["doors"]) == (day == 10)
}

test "nobody is accepted for two sessions at the same time" {
  hour = each(9, 10, 11)
  expect may_accept_with_rooms_on(11, hour, [], []) == (hour != 10)
}

test "a session isn't shrunk or canceled from under the people who are booked for it" {
  var before = sample_state()
  before.sessions.put(("doors", "12"), session_at(12, places: 3))
  before.applications.put(("vic", "doors"), application(:accepted, "12"))
  changed = each(session_at(12, places: 2), session_at(12), Session {
    ..session_at(12, places: 3),
    is_canceled: true,
  })

  expect is_allowed_from(
    before,
    "rae",
    :researcher,
    db => db.sessions.put(("doors", "12"), changed),
  ) == (changed.places == 2)
}

test "only its owner changes a shortlist" {
  vics = Private("vic", Shortlist { study_ids: ["doors"] })
  expect is_allowed("vic", :volunteer, db => db.shortlists.put("vic", vics))
  expect not is_allowed("ada", :admin, db => db.shortlists.put(each("vic", "ada"), vics))
}

test "only their owner changes someone's times" {
  vics = Private("vic", Times { rest: 30 })
  expect is_allowed("vic", :volunteer, db => db.times.put("vic", vics))
  expect not is_allowed("ada", :admin, db => db.times.put(each("vic", "ada"), vics))
}
