// Plays drawn histories of one study on the real server, and checks what each step does to the
// lists that its researcher and its volunteers are sent.
import calls { Seen }
import random
import server/scenarios { TestClient, wait }
import ./applicants { Applicant }
import ./applications
import ./board
import ./main { play }
import ./rows/application { Status }
import ./rows/study { Details }
import ./studies
import ./testing/accounts { joined, researcher }
import ./testing/bookings { applying_now }
import ./testing/lab { add_session, post_study, set_minutes }

with scenarios

type Action = apply | withdraw | accept | turn_down | came | missed | wait | set_minutes(Int)

// `line` is the application that the action was about. `details` are the study's as they were
// before it, and the lists are the researcher's.
data Step {
  action: Action,
  line: Applicant?,
  was_saved: Bool,
  details: Details,
  before: List<Applicant>,
  after: List<Applicant>,
}

data Lab { rae: TestClient, volunteers: List<TestClient>, study: Text }

// There's a session every two hours.
fn Lab.new() -> Lab {
  rae = researcher("rae")
  study = post_study(rae, "Doors")
  for day in 1..=4 {
    for hour in 0..24 by 2 {
      if day > 1 or hour >= 10 { _ = add_session(rae, study, day, hour, places: 2) }
    }
  }

  Lab { rae, volunteers: [joined("vic"), joined("wen")], study }
}

fn Lab.lines(self) -> List<Applicant> { @rae.send(Server.applicants.list(@study)) }

fn Lab.volunteer(self, line: Applicant) -> TestClient { @volunteers[Int(line.name == "wen")] }

// Some are listed again, so that people often miss a session and get as far as another.
const actions: List<Action> = [
  :apply, :apply, :apply, :accept, :accept, :accept, :wait, :wait, :wait, :missed, :missed, :missed,
  :came, :came, :withdraw, :turn_down, :set_minutes(40), :set_minutes(100),
]

fn is_likely_for(action: Action, line: Applicant) -> Bool {
  match action {
    :accept => line.standing.status is :waiting
    :came => line.standing.status is :missed
    :missed => is_live(line) and line.has_begun
    else => is_live(line)
  }
}

fn Lab.take_a_step(self, edit rng: random.Rng) -> Step {
  (action, before) = (actions[rng.below(actions.size)], @lines())
  likely = if rng.below(8) == 0 { before } else { before.filter(it => is_likely_for(action, it)) }
  line = likely.get(rng.below(max(1, likely.size))).map(it => copy it)
  details = @rae.send(Server.studies.one(@study)).details
  was_saved = @make(action, line, edit rng) catch e {
    expect e.kind is :invalid
    false
  }

  Step { action, line, was_saved, details, before, after: @lines() }
}

// A line may be one that has been set aside, which the helpers in testing/ can't reach.
fn Lab.make(self, action: Action, line: Applicant?, edit rng: random.Rng) -> Bool {
  match (action, line) {
    (:wait, _) => wait(1m * (60 + 30 * rng.below(3)))
    (:set_minutes(minutes), _) => set_minutes(@rae, @study, minutes)
    (:apply, _) => {
      volunteer = @volunteers[rng.below(2)]
      session_id = volunteer.send(Server.board.study(@study)).dates
          .get(rng.below(2))
          .map(it => it.date.slot.id)
        else return false
      volunteer.send(applying_now(volunteer, @study, [session_id]))
    }
    (_, none) => return false
    (:withdraw, some(it)) => @volunteer(it).send(Server.applications.withdraw(Seen.of(it.standing)))
    (:turn_down, some(it)) => @rae.send(Server.applicants.turn_down(Seen.of(it.standing), ""))
    (:accept, some(it)) => {
      session_id = it.offered.first()?.slot.id else return false
      @rae.send(Server.applicants.accept(Seen.of(it.standing), session_id))
    }
    (:came | :missed, some(it)) =>
      @rae.send(Server.applicants.record_attendance(Seen.of(it.standing), action is :came))
  }

  true
}

fn check_each_step(seed: u64, check: fn(Lab, Step)) {
  play(() => {
    var rng = random.new(seed)
    lab = Lab()
    for _ in 0..150 { check(lab, lab.take_a_step(edit rng)) }
  })
}

fn is_live(line: Applicant) -> Bool { line.standing.status is :waiting | :accepted | :attended }

fn is_on_record(line: Applicant) -> Bool {
  line.has_begun and line.standing.status is :accepted | :attended | :missed
}

fn lines_of(name: Str, all: [Applicant]) -> List<Applicant> { all.filter(it => it.name == name) }

test "a session that has begun stays on both lists, with its date and pay, and at most one counts" (
  seed: u64,
) {
  set_time_limit(2m)
  check_each_step(seed, (lab, step) => {
    for was in step.before.filter(is_on_record) {
      kept =
        lines_of(was.name, step.after).filter(it => is_on_record(it) and it.booked == was.booked)
      status = match step.action {
        :came if step.was_saved and step.line == was => Status.attended
        :missed if step.was_saved and step.line == was => :missed
        else => was.standing.status
      }

      expect kept.map(it => (it.standing.status, it.pay)) == [(status, was.pay)]
    }

    for i, name in ["vic", "wen"] {
      theirs = lines_of(name, step.after).sorted_by(it => it.standing.attempt)
      own = lab.volunteers[i].send(Server.applications.mine()).sorted_by(it => it.standing.attempt)
      expect own.map(it => (it.standing, it.booked, it.pay))
        == theirs.map(it => (it.standing, it.booked, it.pay))
      expect theirs.count(is_live) <= 1
    }
  })
}

test "a correction is only refused while another session has begun and isn't marked as missed" (
  seed: u64,
) {
  set_time_limit(2m)
  check_each_step(seed, (_, step) => {
    line = step.line else return
    if step.action is not :came | :missed or not is_on_record(line) { return }
    others = lines_of(line.name, step.before).filter(it => it != line)
    has_taken_part = others.any(it => is_on_record(it) and it.standing.status is not :missed)
    expect step.was_saved == (step.action is :missed or not has_taken_part)
    for was in others {
      is_canceled = step.action is :came and step.was_saved and is_live(was)
      expect lines_of(line.name, step.after)
          .filter(it => it.standing.attempt == was.standing.attempt)
          .map(it => it.standing.status)
        == [if is_canceled { :canceled } else { was.standing.status }]
    }
  })
}

test "a study can be made longer just when everyone has left, or would have by now" (seed: u64) {
  set_time_limit(2m)
  check_each_step(seed, (_, step) => {
    :set_minutes(minutes) = step.action else return
    has_left = step.before
      .filter(it => is_live(it) or it.standing.status is :missed)
      .all(
        line => line.booked is some(slot) and slot.day.at(slot.time) + 1m * minutes <= Clock.now()
      )
    expect step.was_saved == (minutes <= step.details.minutes or has_left)
  })
}

test "whatever has become of an application, dates that were sent before that are refused" (
  seed: u64,
) {
  set_time_limit(2m)
  play(() => {
    var rng = random.new(seed)
    lab = Lab()
    (vic, far_off) = (lab.volunteers[0], add_session(lab.rae, lab.study, 30))
    for _ in 0..100 {
      late = applying_now(vic, lab.study, [far_off])
      step = lab.take_a_step(edit rng)
      [was, now] =
        [step.before, step.after].map(all => lines_of("vic", all).map(it => it.standing)) else never
      if was != now {
        expect vic.send(late) fails e and e.code == "changed_elsewhere"
        expect lab.lines() == step.after
      }
    }
  })
}

// If the histories stopped having one of these, the tests above would still pass.
test "the histories have corrections of earlier sessions, whatever came after them" {
  set_time_limit(2m)
  var found = List<Text>()
  for seed in 0..4 {
    check_each_step(u64(seed), (_, step) => {
      line = step.line else return
      if not is_on_record(line) { return }
      latest = lines_of(line.name, step.before).max_by(it => it.standing.attempt) else never
      if step.action is :came and latest != line {
        found.push(if step.was_saved { latest.standing.status.name } else { "refused" })
      }
    })
  }

  kinds: List<Text> = ["waiting", "accepted", "missed", "refused"]
  expect kinds.filter(kind => not found.has(kind)) == []
}
