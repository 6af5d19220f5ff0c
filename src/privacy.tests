// Plays drawn scenes on the real server, and reads every screen as everyone after each step. A step
// that's private has to show to those who may know of it, and change no byte for anyone else.
import random
import server/scenarios { TestClient }
import ./main { play }
import ./people
import ./testing/accounts { joined, researcher, signed_in }
import ./testing/bookings {
  accepting, application_to, applying_now, moving, turning_down, withdraw_from,
}
import ./testing/lab { add_sessions, post_study }
import ./testing/secrets { add_busy_hours, go_away, take_rest, times_of }

// `by` is its researcher's position among the people.
data Posted { id: Text, by: Int, dates: List<Text> }

// Each study is spoiled by the one that was posted before it, and may be by an earlier one.
fn post_chain(people: [TestClient], edit rng: random.Rng) -> List<Posted> {
  var posted = List<Posted>()
  for n in 0..4 {
    spoilers = posted.filter(it => it.id == posted.last()?.id or rng.below(3) == 0).map(it => it.id)
    by = n % 2
    id = post_study(people[by], "Study {n}", spoilers)
    days = [2 + rng.below(4), 6 + rng.below(4), 10 + rng.below(4)]
    posted.push(Posted { id, by, dates: add_sessions(people[by], id, days) })
  }

  posted
}

fn all_replies(person: TestClient, posted: [Posted], volunteer_ids: [Text]) -> List<Text> {
  general = [
    person.post_call(Server.applications.mine()),
    person.post_call(Server.attention.counts()),
    person.post_call(Server.board.list()),
    person.post_call(Server.my_times.mine()),
    person.post_call(Server.plan.mine()),
    person.post_call(Server.studies.closed_by_admins()),
    person.post_call(Server.studies.mine()),
  ].map(reply => reply.body)

  general + posted.flat_map(
    study => [
      person.post_call(Server.applicants.list(study.id)),
      person.post_call(Server.board.study(study.id)),
      person.post_call(Server.sessions.upcoming(study.id)),
      person.post_call(Server.studies.one(study.id)),
    ].map(reply => reply.body)
      + volunteer_ids.map(id => person.post_call(Server.applicants.other_dates(study.id, id)).body)
  )
}

// Returns the positions of those who may know of the step, which is nobody if it was refused. It
// returns none if the step took or freed a place, which everyone can see.
fn take_a_step(people: [TestClient], posted: [Posted], edit rng: random.Rng) -> List<Int>? {
  (who, study) = (1 + rng.below(3), posted[rng.below(posted.size)])
  (volunteer, its_researcher) = (people[who], people[study.by])
  page = volunteer.send(Server.board.study(study.id))
  date = study.dates[rng.below(study.dates.size)]
  {
    match (rng.below(8), page.listing.status) {
      (0 | 1, _) => {
        volunteer.send(Server.shortlist.set(study.id, not page.listing.is_shortlisted))
        return some([who])
      }
      (2 | 3, some(:waiting)) => {
        offered = application_to(volunteer, study.id).offered.first()?.slot.id else date
        its_researcher.send(accepting(volunteer, study.id, offered))
        return none
      }
      (2 | 3, some(:accepted)) => {
        its_researcher.send(moving(volunteer, study.id, date))
        return none
      }
      (4, some(:waiting)) => withdraw_from(volunteer, study.id)
      (5, some(:waiting)) => its_researcher.send(turning_down(volunteer, study.id, "Sorry."))
      (6 | 7, _) => {
        change_times(volunteer, edit rng)
        return some([who])
      }
      else => {
        // They also offer another date that they could make, which a booking can be moved to.
        spare = page.dates
          .map(it => it.date)
          .first_where(it => it.slot.id != date and it.places_left > 0 and it.conflict is none)
        offered: List<Text> = if spare is some(it) { [date, it.slot.id] } else { [date] }
        volunteer.send(applying_now(volunteer, study.id, offered))
      }
    }
  } catch _ {
    return some([])
  }

  some([who, study.by])
}

fn change_times(volunteer: TestClient, edit rng: random.Rng) {
  (own, day) = (times_of(volunteer), 2 + rng.below(12))
  match (rng.below(4), own.entries.first()) {
    (0, some(entry)) => volunteer.send(Server.my_times.remove(entry.id))
    (1, _) => take_rest(volunteer, (own.rest + 100) % 241)
    (2, _) => add_busy_hours(volunteer, 1 + day % 7, 9, 12)
    else => go_away(volunteer, day, day + 3)
  }
}

test "a shortlist and times only show to their owner, and an application to its volunteer and its researcher" (
  seed: u64,
) with scenarios {
  set_time_limit(5m)
  play(() => {
    var rng = random.new(seed)
    people = [
      researcher("rae"), researcher("sam"), joined("vic"), joined("wen"), signed_in("admin"),
    ]
    posted = post_chain(people, edit rng)
    volunteer_ids =
      people[4].send(Server.people.list()).filter(it => it.role is :volunteer).map(it => it.id)
    var before = people.map(person => all_replies(person, posted, volunteer_ids))
    for _ in 0..40 {
      may_know = take_a_step(people, posted, edit rng)
      after = people.map(person => all_replies(person, posted, volunteer_ids))
      if may_know is some(insiders) {
        for who in 0..people.size { expect (after[who] != before[who]) == insiders.has(who) }
      }

      before = after
    }
  })
}
