// The rules that State.rules holds every change to. Each looks only at the rows that changed.
part of state

fn only_own_studies(before: State, after: State, tx: Tx) -> Bool {
  after.studies.all_changes(before.studies, (_, old_study, new_study) => {
    changed = new_study else return false
    previous = old_study else return is_run_by(changed, tx)
    is_closed_by_admin = tx.role >= Role.admin.rank()
      and changed == Study { ..previous, is_open: false }
    is_closed_by_admin or (is_run_by(previous, tx) and is_run_by(changed, tx))
  })
}

fn only_own_sessions(before: State, after: State, tx: Tx) -> Bool {
  after.sessions.all_changes(before.sessions, ((study_id, _), old_session, new_session) => {
    changed = new_session else return false
    study = after.studies.get(study_id) else return false
    previous = old_session else changed
    is_run_by(study, tx)
      and tx.now < changed.starts
      and (changed.day, changed.time, changed.starts)
        == (previous.day, previous.time, previous.starts)
  })
}

fn is_run_by(study: Study, tx: Tx) -> Bool {
  study.researcher_id == tx.user_id and tx.role >= Role.researcher.rank()
}

fn only_allowed_moves(before: State, after: State, tx: Tx) -> Bool {
  after.applications.all_changes(
    before.applications,
    ((volunteer_id, study_id), old_row, new_row) => {
      changed = new_row else return false
      study = before.studies.get(study_id) else return false
      by: Party = if volunteer_id == tx.user_id { :volunteer } else { :researcher }
      if by is :researcher and not is_run_by(study, tx) { return false }
      if changed.status is :waiting and not is_fresh(changed, study, tx) { return false }
      previous = old_row else return by is :volunteer and changed.status is :waiting
      has_begun = before.has_begun(study_id, previous, tx.now)
      may_move(by, previous.status, changed.status, has_begun) and keeps_terms(previous, changed)
    },
  )
}

// An application starts at the pay that an open study of someone else's is offering.
fn is_fresh(sent: Application, study: Study, tx: Tx) -> Bool {
  study.is_open and study.researcher_id != tx.user_id and sent.pay == study.details.pay
}

// Only applying changes the dates and the pay, and only accepting chooses the session.
fn keeps_terms(previous: Application, changed: Application) -> Bool {
  changed.status is :waiting
    or ((changed.offered, changed.pay) == (previous.offered, previous.pay)
      and (changed.status is :accepted or changed.session_id == previous.session_id))
}
