// The rules that State.rules holds every change to. Each looks only at the rows that changed.
part of state

fn only_own_studies(before: State, after: State, tx: Tx) -> Bool {
  after.studies.all_changes(before.studies, (_, old_study, new_study) => {
    changed = new_study else return false
    previous = old_study else return is_run_by(changed, tx)
    is_closed_by_admin = tx.role >= Role.admin.rank()
      and changed == Study { ..previous, is_open: false }
    is_closed_by_admin or (is_run_by(previous, tx) and is_run_by(changed, tx))
  })
}

fn only_own_sessions(before: State, after: State, tx: Tx) -> Bool {
  after.sessions.all_changes(before.sessions, ((study_id, _), old_session, new_session) => {
    changed = new_session else return false
    study = after.studies.get(study_id) else return false
    previous = old_session else changed
    is_run_by(study, tx)
      and tx.now < changed.starts
      and (changed.day, changed.time, changed.starts)
        == (previous.day, previous.time, previous.starts)
  })
}

fn is_run_by(study: Study, tx: Tx) -> Bool {
  study.researcher_id == tx.user_id and tx.role >= Role.researcher.rank()
}
