// What a researcher does to an application.
part of state

pub fn State.accept(edit self, tx: Tx, seen: Seen<Standing>, session_id: Str) {
  Standing { volunteer_id, study_id, .. } = seen.value
  saved = @application_to_answer(tx, seen)
  if saved.status is not :waiting {
    fail calls.invalid("That application isn't waiting for an answer.")
  }

  if not saved.offered.has(session_id) { fail calls.invalid("They didn't offer that date.") }

  session = @upcoming_session(study_id, session_id, tx.now)
  if @places_left(study_id, session_id, session) == 0 {
    fail calls.invalid("That session is full.")
  }

  // The other study and its date are the volunteer's own business, so this names neither.
  if @first_clash(volunteer_id, @visit_to(study_id, session)) is not none {
    fail calls.invalid(
      "They can't be booked then, since it would clash with another study that they've joined. They can see which."
    )
  }

  @applications.put((volunteer_id, study_id), Application {
    ..saved,
    status: :accepted,
    session_id,
  })
}

pub fn State.turn_down(edit self, tx: Tx, seen: Seen<Standing>, reply: Note) {
  Standing { volunteer_id, study_id, .. } = seen.value
  saved = @application_to_answer(tx, seen)
  status: Status = match saved.status {
    :waiting => :declined
    :accepted if not @has_begun(study_id, saved, tx.now) => :canceled
    :accepted | :attended | :missed => fail calls.invalid("That session has already begun.")
    else => fail calls.invalid("That application has already ended.")
  }

  @applications.put((volunteer_id, study_id), Application { ..saved, status, reply })
}
