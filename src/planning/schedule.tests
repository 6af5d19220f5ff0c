import random
import ../testing/candidates { StudyNumber, linked_studies, visit }

fn study(id: Str, days: List<Int>, spoilers: List<Text> = [], hour: Int = 10) -> Candidate {
  Candidate { id, spoilers, dates: days.map(day => visit(id, day, hour, spoilers)) }
}

// Gives each study in order, with its suggested day, as in "a4 b? c9".
fn summary(studies: [Candidate], arranged: [Visit] = [], rest: Duration = 0s) -> Text {
  schedule = Schedule(studies, arranged, rest)
  steps = schedule.order.map(
    it => match schedule.suggested.first_where(date => date.study_id == it.id) {
      some(date) => "{it.id}{date.day.day}"
      none => "{it.id}?"
    }
  )

  steps.join(" ")
}

test "a spoiler waits for the day after the study that it spoils" {
  expect summary([study("b", [3, 5, 6, 7], hour: 15), study("a", [5, 9], ["b"]), study("c", [2])])
    == "c2 a5 b6"
}

test "a spoiler gets no date if they're all too early" {
  expect summary([study("b", [3, 5]), study("a", [5], ["b"])]) == "a5 b?"
}

test "a study with no dates goes last, unless it has to come before one that has" {
  expect summary([study("a", []), study("b", [4])]) == "b4 a?"
  expect summary([study("b", [4]), study("c", [9]), study("d", [2]), study("a", [], ["b"])])
    == "d2 a? b4 c9"
}

test "dates fit around what's arranged" {
  expect summary([study("b", [3, 4, 5])], [visit("a", 4, spoilers: ["b"])]) == "b5"
  expect summary([study("a", [4, 5], ["b"])], [visit("b", 4, hour: 15)]) == "a?"
}

test "of two studies that want the same hour, the one with no other date gets it" {
  expect summary([study("a", [4, 9]), study("b", [4])]) == "b4 a9"
}

test "two studies are kept a rest apart, and one moves to make room for that" {
  studies = [study("a", [4, 9]), study("b", [4], hour: 12)]
  expect summary(studies, rest: 60m) == "a4 b4"
  expect summary(studies, rest: 61m) == "b4 a9"
  expect summary([study("a", [4]), studies[1]], rest: 61m) == "a4 b?"
}

// Both x and z spoil w, and were offered too early. Their other date would cost two more studies if
// z took it, but nothing if x did.
test "a study whose offered dates don't fit gets another, even if the rest keep to theirs" {
  too_early = [visit("x", 2).starts]
  studies = [
    study("w", [5], ["x", "z"]),
    Candidate { ..study("x", [2, 21]), offered: too_early },
    Candidate { ..study("z", [2, 20], ["a", "b"]), offered: too_early },
    study("a", [10]),
    study("b", [11]),
  ]
  expect summary(studies) == "w5 z? a10 b11 x21"
}

test "the studies on a loop are set aside, and the rest are still ordered" {
  studies = [
    study("a", [3], ["b", "c"]),
    study("b", [4], ["a"]),
    study("c", [5], ["d"]),
    study("d", [2, 8]),
  ]
  expect summary(studies) == "c5 d8"
  expect Schedule(studies, [], 0s).loops.map(members => members.map(it => it.id).join("")) == ["ab"]
}

test "a visit rules a study out if it clashes with every date, or spoils one that has none" {
  expect rules_out(visit("b", 5), study("a", each([5, 9], []), ["b"]), 0s)
  expect not rules_out(visit("b", 5), study("a", [4, 9], ["b"]), 0s)
  expect rules_out(visit("a", 5, spoilers: ["b"]), study("b", [3, 4]), 0s)
  expect not rules_out(visit("a", 5, spoilers: ["b"]), study("b", []), 0s)
}

test "so does it if it's too close to every date" {
  rest = each(60m, 61m)
  expect rules_out(visit("b", 5, hour: each(8, 12)), study("a", [5]), rest) == (rest == 61m)
}

type Day = Int where 2 <= it <= 9

// Tries every choice of days, and goes by SPEC.md's words alone.
fn can_do_all(studies: [Candidate], days: List<Int> = []) -> Bool {
  if studies.get(days.size) is some(next) {
    return next.dates.any(date => can_do_all(studies, days + [Int(date.day.day)]))
  }

  for i, sensitive in studies {
    for j, other in studies {
      if sensitive.spoilers.has(other.id) and days[j] <= days[i] { return false }
    }
  }

  true
}

test "every study gets a date if there's any way to do them all" (
  links: List<(StudyNumber, StudyNumber)>,
  days: [[Day; 2]; 5],
) {
  var studies = linked_studies(links[..min(links.size, 4)])
  for n, edit it in studies {
    // Each has an hour of its own, so only the order matters.
    it = study(it.id, [Int(days[n][0]), days[n][1]].sorted(), it.spoilers, hour: 9 + n)
  }

  schedule = Schedule(studies, [], 0s)
  expect (schedule.suggested.size == 5) == can_do_all(studies)
  for it in studies {
    is_on_a_loop = schedule.loops.any(members => members.has(it))
    expect schedule.order.count(other => other == it) == if is_on_a_loop { 0 } else { 1 }
  }
}

// Each study has a slot of its own, which fits with all the others', and three more at random.
fn solvable_studies(edit rng: random.Rng, count: Int, slot_count: Int) -> List<Candidate> {
  var own = List.filled_by(slot_count, slot => slot), studies = List<Candidate>()
  rng.shuffle(edit own)
  for n in 0..count {
    var spoilers = List<Text>(), dates = List<Visit>()
    for other in 0..count {
      if own[other] / 2 > own[n] / 2 and rng.below(count) < 2 { spoilers.push("{other}") }
    }

    slots = [own[n], rng.below(slot_count), rng.below(slot_count), rng.below(slot_count)]
    for slot in 0..slot_count {
      if slots.has(slot) {
        dates.push(visit("{n}", 2 + slot / 2, 10 + slot % 2, spoilers))
      }
    }

    studies.push(Candidate { id: "{n}", spoilers, dates })
  }

  studies
}

test "the search seldom gives up, even when 30 studies share 40 slots" {
  (count, slot_count, max_misses) = each((10, 20, 0), (30, 40, 5))
  var rng = random.new(1), misses = 0
  for _ in 0..100 {
    if Schedule(solvable_studies(edit rng, count, slot_count), [], 0s).suggested.size < count {
      misses += 1
    }
  }

  expect misses <= max_misses
}
