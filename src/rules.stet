// The rules that State.rules holds every change to. Each looks only at the rows that changed.
part of state

// ## Studies and sessions

fn only_own_studies(before: State, after: State, tx: Tx) -> Bool {
  after.studies.all_changes(before.studies, (_, old_study, new_study) => {
    changed = new_study else return false
    previous = old_study else return is_run_by(changed, tx)
    only_opens_or_closes =
      (changed.researcher_id, changed.details) == (previous.researcher_id, previous.details)
    is_admins_doing = tx.role >= Role.admin.rank()
      and only_opens_or_closes
      and (changed.is_closed_by_admin or (previous.is_closed_by_admin and changed.is_open))
    is_admins_doing or (is_run_by(previous, tx) and is_run_by(changed, tx))
  })
}

fn closings_stick(before: State, after: State, tx: Tx) -> Bool {
  after.studies.all_changes(before.studies, (_, old_study, new_study) => {
    (some(previous), some(changed)) = (old_study, new_study) else return true
    if previous.is_closed_by_admin == changed.is_closed_by_admin { return true }
    researcher = tx.members.get(changed.researcher_id)
    can_answer = researcher is some(it) and not it.disabled and it.role >= Role.researcher.rank()
    tx.role >= Role.admin.rank() and (changed.is_closed_by_admin or can_answer)
  })
}

fn keeps_agreed_lengths(before: State, after: State, now: Moment) -> Bool {
  after.studies.all_changes(before.studies, (id, old_study, new_study) => {
    (some(previous), some(changed)) = (old_study, new_study) else return true
    if changed.details.minutes <= previous.details.minutes { return true }
    current = after.applications.all_with_key(it => it.study, id).keys()
    set_aside = after.ended.all_with_key(it => it.study, id).keys()
    current.all(key => not after.holds_length(id, changed, after.applications.get(key), now))
      and set_aside.all(key => not after.holds_length(id, changed, after.ended.get(key), now))
  })
}

// A missed session counts, since it can be corrected to "came".
fn State.holds_length(self, id: Str, longer: Study, row: Application?, now: Moment) -> Bool {
  saved = row else return false
  saved.status is :waiting
    or (saved.status is :accepted | :attended | :missed
      and @session_of(id, saved) is some(session)
      and now < Visit(id, longer, session).ends)
}

fn only_own_sessions(before: State, after: State, tx: Tx) -> Bool {
  after.sessions.all_changes(before.sessions, ((study_id, _), old_session, new_session) => {
    changed = new_session else return false
    previous = old_session else changed
    after.is_study_of(study_id, tx)
      and tx.now < changed.starts
      and (changed.day, changed.time, changed.starts)
        == (previous.day, previous.time, previous.starts)
  })
}

// A canceled session has no places.
fn sessions_hold_their_bookings(before: State, after: State) -> Bool {
  after.sessions.all_changes(before.sessions, ((study_id, id), old_session, new_session) => {
    changed = new_session else return false
    room = if changed.is_canceled { 0 } else { Int(changed.places) }
    old_session is none or after.places_taken(study_id, id) <= room
  })
}

fn is_run_by(study: Study, tx: Tx) -> Bool {
  study.researcher_id == tx.user_id and tx.role >= Role.researcher.rank()
}

// ## Applications

fn only_allowed_changes(before: State, after: State, tx: Tx) -> Bool {
  after.applications.all_changes(before.applications, (key, old_row, new_row) => {
    (volunteer_id, study_id) = key
    changed = new_row else return false
    by: Party = if volunteer_id == tx.user_id { :volunteer } else { :researcher }
    if by is :researcher and not before.is_study_of(study_id, tx) { return false }
    if changed.status is :waiting and not before.is_on_offer(study_id, old_row, changed, tx) {
      return false
    }

    previous = old_row else return by is :volunteer and changed.status is :waiting
    has_begun = before.has_begun(study_id, previous, tx.now)
    if changed.status is not :waiting and changed.attempt != previous.attempt {
      return by is :researcher
        and is_corrected(before.ended.get((volunteer_id, study_id, changed.attempt)), changed)
        and not (previous.status is :attended or (previous.status is :accepted and has_begun))
    }

    may_change_status(by, previous.status, changed.status, has_begun)
      and keeps_terms(previous, changed)
  })
}

fn is_corrected(earlier: Application?, changed: Application?) -> Bool {
  earlier is some(missed)
    and missed.status is :missed
    and changed == Application { ..missed, status: :attended }
}

fn State.is_study_of(self, study_id: Str, tx: Tx) -> Bool {
  // The rules and the code both call this, so only this claim would notice if it let others in.
  claim if result { @studies.row(study_id)?.researcher_id == tx.user_id }

  @studies.get(study_id) is some(found) and is_run_by(found, tx)
}

// An application starts now, at the pay that an open study of someone else's is offering. While
// it's waiting, it keeps its place, and its pay can only rise to what's offered.
fn State.is_on_offer(
  self,
  study_id: Str,
  previous: Application?,
  changed: Application,
  tx: Tx,
) -> Bool {
  found = @studies.get(study_id) else return false
  has_due_terms = if previous is some(sent) and sent.status is :waiting {
    changed.applied_at == sent.applied_at and changed.pay == max(sent.pay, found.details.pay)
  } else {
    changed.applied_at == tx.now and changed.pay == found.details.pay
  }

  found.is_open and found.researcher_id != tx.user_id and has_due_terms
}

// Only applying changes the dates and the pay, and only accepting or moving chooses the session.
fn keeps_terms(previous: Application, changed: Application) -> Bool {
  changed.status is :waiting
    or ((changed.offered, changed.pay) == (previous.offered, previous.pay)
      and (changed.status is :accepted or changed.session_id == previous.session_id))
}

fn moves_keep_the_booking(before: State, after: State) -> Bool {
  after.applications.all_changes(before.applications, (_, old_row, new_row) => {
    (some(previous), some(changed)) = (old_row, new_row) else return true
    if previous.status is not :accepted or changed.status is not :accepted { return true }
    changed.session_id != previous.session_id
      and changed.moves > previous.moves
      and changed
        == Application { ..previous, session_id: changed.session_id, moves: changed.moves }
  })
}

// ## The record

fn keeps_the_record(before: State, after: State, now: Moment) -> Bool {
  are_kept = after.applications.all_changes(before.applications, (key, old_row, new_row) => {
    previous = old_row else return true
    is_on_record = previous.status is :attended | :missed
      or (previous.status is :accepted and before.has_begun(key.1, previous, now))
    is_marked = new_row is some(changed)
      and changed.status is :attended | :missed
      and changed == Application { ..previous, status: changed.status }
    is_set_aside =
      after.ended.get((key.0, key.1, previous.attempt)) is some(aside) and aside == previous
    not is_on_record or is_marked or is_set_aside
  })

  are_kept and after.ended.all_changes(before.ended, (key, old_row, new_row) => {
    previous = old_row else return true
    new_row is none and is_corrected(previous, after.applications.get((key.0, key.1)))
  })
}

// Each new row in `ended` is the application that another has just displaced. If that was waiting
// or booked, it has been canceled. `only_allowed_changes` says who may displace it.
fn only_displaced_are_ended(before: State, after: State) -> Bool {
  after.ended.all_changes(before.ended, ((volunteer_id, study_id, attempt), _, new_row) => {
    aside = new_row else return true
    previous = before.applications.get((volunteer_id, study_id)) else return false
    current = after.applications.get((volunteer_id, study_id)) else return false
    is_canceled = previous.status is :waiting | :accepted
      and current.status is :attended
      and aside == Application { ..previous, status: :canceled, reply: aside.reply }
    attempt == previous.attempt
      and attempt != current.attempt
      and (aside == previous or is_canceled)
  })
}

// ## Acceptances

// Whether `rule` holds of the volunteer and the study of each application that has been accepted
// or moved.
fn all_acceptances(before: State, after: State, rule: fn(Text, Text) -> Bool) -> Bool {
  after.applications.all_changes(before.applications, ((volunteer_id, study_id), _, new_row) => {
    new_row?.status != :accepted or rule(volunteer_id, study_id)
  })
}

fn State.is_bookable(self, volunteer_id: Str, study_id: Str, now: Moment) -> Bool {
  saved = @applications.get((volunteer_id, study_id)) else return false
  id = saved.session_id else return false
  session = @sessions.get((study_id, id)) else return false
  saved.offered.has(id)
    and not session.is_canceled
    and now < session.starts
    and @places_taken(study_id, id) <= session.places
}

// This is SPEC.md's rule. It doesn't use planning/clash.stet, so that each checks the other.
fn State.is_in_order(self, volunteer_id: Str, study_id: Str) -> Bool {
  @applications.all().under(volunteer_id).keys().all(((_, other_id)) => {
    other_id == study_id
      or not (@is_spoiled(volunteer_id, study_id, other_id)
        or @is_spoiled(volunteer_id, other_id, study_id))
  })
}

// Whether the volunteer has a spoiler on or before the day of the study that it spoils.
fn State.is_spoiled(self, volunteer_id: Str, sensitive_id: Str, spoiler_id: Str) -> Bool {
  sensitive = @booked_session(volunteer_id, sensitive_id) else return false
  spoiler = @booked_session(volunteer_id, spoiler_id) else return false
  names_it = @studies.get(sensitive_id)?.details.spoilers.has(spoiler_id) else false
  names_it and @studies.has(spoiler_id) and spoiler.day <= sensitive.day
}

fn State.is_free_then(self, volunteer_id: Str, study_id: Str) -> Bool {
  wanted = @booked_visit(volunteer_id, study_id) else return false
  @applications.all().under(volunteer_id).keys().all(((_, other_id)) => {
    other = @booked_visit(volunteer_id, other_id) else return true
    other_id == study_id or other.ends <= wanted.starts or wanted.ends <= other.starts
  })
}
