import server/access_test { Customer }
import server/scenarios { TestClient, anonymous, wait }
import server/two_worlds
import ./board
import ./main { play }
import ./my_times
import ./people
import ./studies
import ./testing/accounts { invited, joined, signed_in }
import ./testing/bookings { accepting, applying, book, moving, record, turning_down, withdraw_from }
import ./testing/cast { Cast }
import ./testing/lab { add_session, add_sessions, name_spoilers, post_study }
import ./testing/secrets { add_any_hours, add_busy_hours, go_away, times_of }

// This fails if a user can see or change what's another's, or use what's only for a higher role. It
// finds each export by itself, and the list has what's meant to be shared.
test "each route keeps users apart" with scenarios {
  set_time_limit(5m)
  access_test.run(play, set_up_users, [
    :shared("/_calls/account/join"),
    :shared("/_calls/reset/*"),
    :shared("/_calls/board/*"),
    // Anyone may apply for the dates of any study.
    :shared_input("POST /_calls/applications/apply", "terms"),
    :shared_input("POST /_calls/applications/apply", "session_ids"),
    :shared_input("POST /_calls/shortlist/set", "study_id"),
    // A researcher may name anyone's study as a spoiler.
    :shared_reply("/_calls/studies/spoiler_choices"),
    :shared_input("POST /_calls/studies/post /_calls/studies/revise", "spoilers"),
  ])
}

// The test above lets a `:shared` route send anything. This one plays a scene twice, changing only
// a secret, and fails if any route then sends an outsider something different.
test "only an admin can tell what a member's email address is" with scenarios {
  set_time_limit(5m)
  two_worlds.run(play, worlds => {
    (admin, (bo, _)) = (signed_in("admin"), invited("bo", :researcher))
    _ = add_session(bo, post_study(bo, "Doors"), 10)
    add_any_hours(bo)
    _ = worlds.secretly_either(
      owner: admin,
      outsiders: [bo, anonymous()],
      () => admin.post_call(Server.people.invite("Ann", "ann@example.com", :volunteer)),
      () => admin.post_call(Server.people.invite("Ann", "amy@example.com", :volunteer)),
    )
  })
}

// The first test doesn't look at these, since they're shared.
test "a visitor is refused each query that shows other people's studies" with scenarios {
  play(() => {
    Cast { doors, .. } = Cast()
    replies = [
      anonymous().post_call(Server.board.list()),
      anonymous().post_call(Server.board.study(doors)),
      anonymous().post_call(Server.studies.spoiler_choices()),
    ]
    expect replies.map(reply => reply.status()) == [401, 401, 401]
  })
}

test "only its researcher can tell that someone has applied to a study" with scenarios {
  set_time_limit(5m)
  two_worlds.run(play, worlds => {
    Cast { rae, sam, vic, doors, rooms } = Cast()
    (wen, at_doors, at_rooms) =
      (joined("wen"), add_session(rae, doors, 10), add_session(sam, rooms, 9))
    for volunteer in [copy vic, copy wen] { volunteer.send(applying(rooms, [at_rooms])) }
    add_any_hours(wen)
    _ = worlds.secretly(
      owner: rae,
      outsiders: [sam, wen, signed_in("admin"), anonymous()],
      () => vic.post_call(applying(doors, [at_doors])),
    )
  })
}

// Wen takes the other place each time, since anyone can see how many are left.
test "a refusal doesn't tell a researcher which of two spoilers is in the way" with scenarios {
  set_time_limit(5m)
  two_worlds.run(play, worlds => {
    (Cast { rae, sam, vic, doors, rooms }, wen) = (Cast(), joined("wen"))
    hands = post_study(sam, "Hands")
    name_spoilers(rae, doors, [rooms, hands])
    (at_doors, at_rooms, at_hands) =
      (add_session(rae, doors, 10), add_session(sam, rooms, 4), add_session(sam, hands, 8))
    vic.send(applying(doors, [at_doors]))
    add_any_hours(rae)
    _ = worlds.secretly_either(
      owner: vic,
      outsiders: [copy rae],
      () => {
        book(sam, wen, hands, at_hands)
        vic.send(applying(rooms, [at_rooms]))
        sam.post_call(accepting(vic, rooms, at_rooms))
      },
      () => {
        book(sam, wen, rooms, at_rooms)
        vic.send(applying(hands, [at_hands]))
        sam.post_call(accepting(vic, hands, at_hands))
      },
    )
    expect rae.send(accepting(vic, doors, at_doors)) fails e and e.message.contains("would clash")
  })
}

const only_for_researchers = "/_calls/studies/* /_calls/sessions/* /_calls/applicants/*"

// This is called for each of two labs, on one server. If the test can't make an export work, it
// prints a line to add here, and a release waits for that.
fn set_up_users(name: Str) -> Customer {
  (volunteer, signed_out, admin) = (joined(name), joined("old-{name}"), signed_in("admin"))
  expect signed_out.post("/_calls/sign_out", "").status() == 204
  ((researcher, _), (leaver, leaver_id)) =
    (invited("lab-{name}", :researcher), invited("left-{name}", :researcher))
  _ = post_study(leaver, "Old study of {name}")
  add_busy_hours(volunteer, 2, 9, 12)
  go_away(volunteer, 4, 5)
  volunteer.send(Server.my_times.remove(times_of(volunteer).entries[1].id))
  participant = joined("came-{name}")
  run_a_study(name, researcher, volunteer, participant)
  Customer {
    people: [researcher, copy volunteer, participant],
    staff: [copy admin],
    staff_only: ["/_calls/people/*", "/_calls/studies/closed_by_admins"],
    refused: [(signed_out, "/_calls/account/me"), (volunteer, only_for_researchers)],
    leavers: [(leaver, admin.new_call(Server.people.set_disabled(leaver_id, true)))],
  }
}

// This makes each call that needs several things to agree, so that the test has one to start from.
fn run_a_study(name: Str, researcher: TestClient, volunteer: TestClient, participant: TestClient) {
  [study, first, second] =
    ["Study", "Spoiler", "Sequel"].map(it => post_study(researcher, "{it} of {name}")) else never
  name_spoilers(researcher, study, [first, second])
  dates = add_sessions(researcher, study, [10, 11])
  volunteer.send(applying(study, dates))
  withdraw_from(volunteer, study)
  volunteer.send(applying(first, [add_session(researcher, first, 20)]))
  researcher.send(turning_down(volunteer, first, "Sorry, {name}."))

  // The second lab is set up two hours after the first.
  hour = if name == access_test.names[0] { 10 } else { 12 }
  (later, today) = (add_session(researcher, second, 25), add_session(researcher, second, 1, hour))

  // Someone else is booked, since the test doesn't try to accept as a person who is used afterward.
  participant.send(applying(second, [later, today]))
  researcher.send(accepting(participant, second, later))
  researcher.send(moving(participant, second, today))
  wait(2h)
  record(researcher, participant, second, true)
}
