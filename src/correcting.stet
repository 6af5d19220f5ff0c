// How a researcher says who came, and corrects that later.
part of state

// A mistake can be put right, so this also changes an earlier answer, even if the volunteer has
// applied again since. It returns their later application, if that has had to be canceled.
pub fn State.record_attendance(
  edit self,
  tx: Tx,
  seen: Seen<Standing>,
  did_attend: Bool,
) -> Application? {
  Standing { volunteer_id, study_id, .. } = seen.value
  (saved, current) = @application_to_mark(tx, seen)
  if saved.status is not :accepted | :attended | :missed {
    fail calls.invalid("They weren't booked.")
  }

  if not @has_begun(study_id, saved, tx.now) {
    fail calls.invalid("That session hasn't begun yet.")
  }

  if saved.attempt == current.attempt {
    status: Status = if did_attend { :attended } else { :missed }
    @applications.put((volunteer_id, study_id), Application { ..saved, status })
    return none
  }

  if not did_attend { return none }
  if current.status is :attended
      or (current.status is :accepted and @has_begun(study_id, current, tx.now)) {
    fail calls.invalid(
      "They can only take part once, and another of their sessions has begun. If they missed that one, mark it first."
    )
  }

  canceled = if current.status is :waiting | :accepted {
    some(Application { ..current, status: :canceled, reply: already_came })
  } else {
    none
  }

  @ended.remove((volunteer_id, study_id, saved.attempt))
  @ended.insert((volunteer_id, study_id, current.attempt), canceled else current)
  @applications.put((volunteer_id, study_id), Application { ..saved, status: :attended })
  canceled
}

const already_came =
  "The record now shows that you came to an earlier session, and nobody takes part twice."
