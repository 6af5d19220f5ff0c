// What a volunteer does to an application.
part of state

// What a volunteer sends to apply.
pub data Offer { session_ids: List<Text>, note: Note = "" }

// An application as someone saw it when they decided what to do. If it has changed since, the
// decision is refused, so a late Withdraw can't undo a booking that its sender never saw.
pub data Standing {
  volunteer_id: Text,
  study_id: Text,
  attempt: Int,
  status: Status,
  moves: Int = 0,
}

pub fn Standing.new(volunteer_id: Str, study_id: Str, saved: Application) -> Standing {
  Standing {
    volunteer_id,
    study_id,
    attempt: saved.attempt,
    status: saved.status,
    moves: saved.moves,
  }
}

// This also changes the dates of an application that's waiting, which keeps its place and loses no
// pay.
pub fn State.apply(
  edit self,
  tx: Tx,
  study_id: Str,
  seen: Seen<Standing?>,
  offer: Offer,
  email: Str,
) {
  wanted = @study(study_id)
  previous = @applications.get((tx.user_id, study_id))
  seen.check_unchanged(previous.map(saved => Standing(tx.user_id, study_id, saved)))
  if wanted.researcher_id == tx.user_id {
    fail calls.forbidden("You can't apply to your own study.")
  }

  if not wanted.is_open {
    fail calls.invalid("This study is no longer taking applications.")
  }

  match previous?.status {
    some(:accepted) => fail calls.invalid("You're already booked for this study.")
    some(:attended) => fail calls.invalid("You've already taken part in this study.")
    else => @check_offer(tx, study_id, offer.session_ids)
  }

  if previous is some(missed) and missed.status is :missed {
    @ended.insert((tx.user_id, study_id, missed.attempt), missed)
  }

  waiting = if previous?.status == :waiting { previous } else { none }

  // After a correction, the latest attempt may be one that it displaced.
  last_ended = @ended.all().under((tx.user_id, study_id)).keys().last()?.2 else 0
  @applications.put((tx.user_id, study_id), Application {
    attempt: max(previous?.attempt else 0, last_ended) + 1,
    applied_at: waiting?.applied_at else tx.now,
    offered: offer.session_ids,
    moves: 0,
    pay: max(wanted.details.pay, waiting?.pay else 0.00),
    email,
    note: offer.note,
  })
}

fn State.check_offer(self, tx: Tx, study_id: Str, session_ids: [Text]) {
  if session_ids.is_empty() {
    fail calls.invalid("Tick at least one date that you can make.")
  }

  if Set.of(session_ids).size < session_ids.size {
    fail calls.invalid("Offer each date just once.")
  }

  for id in session_ids { @check_date(tx, study_id, id) }
}

fn State.check_date(self, tx: Tx, study_id: Str, id: Str) {
  claim succeeds == @could_attend(tx.user_id, study_id, id, tx.now)

  session = @upcoming_session(study_id, id, tx.now)
  if @places_left(study_id, id, session) == 0 { fail calls.invalid("That session is full.") }
  if @conflict(tx.user_id, study_id, session, tx.now) is some(why) { fail calls.invalid(why) }
}

pub fn State.withdraw(edit self, tx: Tx, seen: Seen<Standing>) {
  study_id = seen.value.study_id
  saved = @applications.get((tx.user_id, study_id))
    else fail calls.not_found("You haven't applied to that study.")
  seen.check_unchanged(Standing(tx.user_id, study_id, saved))
  if saved.status is not :waiting | :accepted {
    fail calls.invalid("There's nothing to withdraw from.")
  }

  if saved.status is :accepted and @has_begun(study_id, saved, tx.now) {
    fail calls.invalid("That session has already begun. If you weren't there, tell the researcher.")
  }

  @applications.put((tx.user_id, study_id), Application { ..saved, status: :withdrawn })
}

// Whether the session that the application was accepted for has begun.
pub fn State.has_begun(self, study_id: Str, saved: Application, now: Moment) -> Bool {
  // The rules and the code both call this, so only this claim would notice a mistake in it.
  claim result
    == (saved.session_id is some(id)
      and @sessions.row((study_id, id)) is some(row)
      and row.starts <= now)

  @session_of(study_id, saved)?.has_begun(now) else false
}

pub fn State.session_of(self, study_id: Str, saved: Application) -> Session? {
  @sessions.get((study_id, try saved.session_id))
}
