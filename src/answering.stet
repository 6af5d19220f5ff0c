// What a researcher does to an application.
part of state

pub fn State.accept(edit self, tx: Tx, seen: Seen<Standing>, session_id: Str) {
  claim succeeds == (old self).may_accept(tx, seen.value, session_id)
  claim if succeeds { @has_accepted(old self, seen.value, session_id) }

  Standing { volunteer_id, study_id, .. } = seen.value
  saved = @application_to_answer(tx, seen)
  if saved.status is not :waiting {
    fail calls.invalid("That application isn't waiting for an answer.")
  }

  @check_bookable(tx, seen.value, saved, session_id)
  @applications.put((volunteer_id, study_id), Application {
    ..saved,
    status: :accepted,
    session_id,
  })
}

// The booking is one row, so this frees the old place and takes the new one at a stroke. It
// returns the session that they've left.
pub fn State.move_booking(edit self, tx: Tx, seen: Seen<Standing>, session_id: Str) -> Session {
  claim succeeds == (old self).may_move_booking(tx, seen.value, session_id)
  claim if succeeds { @has_moved(old self, seen.value, session_id) }

  Standing { volunteer_id, study_id, .. } = seen.value
  saved = @application_to_answer(tx, seen)
  if saved.status is not :accepted | :attended | :missed {
    fail calls.invalid("They aren't booked.")
  }

  if saved.status is not :accepted or @has_begun(study_id, saved, tx.now) {
    fail calls.invalid("Their session has already begun.")
  }

  if saved.session_id == session_id { fail calls.invalid("They're already booked for that date.") }
  @check_bookable(tx, seen.value, saved, session_id)
  @applications.put((volunteer_id, study_id), Application {
    ..saved,
    session_id,
    moves: saved.moves + 1,
  })

  @session_of(study_id, saved) else panic("a booking has a session")
}

// Refuses a date that the volunteer can't be accepted for or moved to.
fn State.check_bookable(self, tx: Tx, standing: Standing, saved: Application, session_id: Str) {
  Standing { volunteer_id, study_id, .. } = standing
  if is_disabled(tx, volunteer_id) {
    fail calls.invalid("They can't be booked while their account is disabled.")
  }

  if not saved.offered.has(session_id) { fail calls.invalid("They didn't offer that date.") }

  session = @upcoming_session(study_id, session_id, tx.now)
  if @places_left(study_id, session_id, session) == 0 {
    fail calls.invalid("That session is full.")
  }

  // The other study and its date are the volunteer's own business, so this names neither.
  if @first_clash(volunteer_id, @new_visit(study_id, session)) is not none {
    fail calls.invalid(
      "They can't be booked then, since it would clash with another study that they've joined. They can see which."
    )
  }
}

pub fn State.turn_down(edit self, tx: Tx, seen: Seen<Standing>, reply: Note) {
  Standing { volunteer_id, study_id, .. } = seen.value
  saved = @application_to_answer(tx, seen)
  status: Status = match saved.status {
    :waiting => :declined
    :accepted if not @has_begun(study_id, saved, tx.now) => :canceled
    :accepted | :attended | :missed => fail calls.invalid("That session has already begun.")
    else => fail calls.invalid("That application has already ended.")
  }

  @applications.put((volunteer_id, study_id), Application { ..saved, status, reply })
}

// Cancels the session, and the booking of everyone who was to come.
pub fn State.cancel_session(edit self, tx: Tx, study_id: Str, id: Str) {
  if not @is_study_of(study_id, tx) { fail calls.forbidden("That's someone else's study.") }
  session = @upcoming_session(study_id, id, tx.now)
  for key in @applications.all_with_key(it => it.place, (study_id, id)).keys() {
    invariant every other: (Text, Text) {
      @applications.row(other) == (old @applications).row(other)
        or is_called_off(old self, tx, other, @applications.row(other))
    }

    saved = @applications.get(key) else panic("the index has just listed it")
    if key.1 != study_id or saved.session_id != id { panic("the index only has this session's") }
    if key.0 == tx.user_id { panic("nobody is booked for their own study") }

    // Attendance can only have been recorded if the clock has been put back since.
    if saved.status is not :accepted { fail calls.invalid("That session has already begun.") }
    @applications.put(key, Application { ..saved, status: :canceled, reply: session_canceled })
  }

  if @places_taken(study_id, id) > 0 { panic("every booking has just been canceled") }
  @sessions.put((study_id, id), Session { ..session, is_canceled: true })
}

const session_canceled = "The session was canceled."

// Whether a row is its researcher's cancellation of a booking that was still to come.
spec fn is_called_off(before: State, tx: Tx, key: (Text, Text), after: Application?) -> Bool {
  before.applications.row(key) is some(booked)
    and booked.status is :accepted
    and key.0 != tx.user_id
    and before.is_study_of(key.1, tx)
    and not before.has_begun(key.1, booked, tx.now)
    and after == Application { ..booked, status: :canceled, reply: session_canceled }
}
