// The rules that State.rules holds every change to. Each looks only at the rows that changed.
part of state

fn only_own_studies(before: State, after: State, tx: Tx) -> Bool {
  after.studies.all_changes(before.studies, (_, old_study, new_study) => {
    changed = new_study else return false
    previous = old_study else return is_run_by(changed, tx)
    is_closed_by_admin = tx.role >= Role.admin.rank()
      and changed == Study { ..previous, is_open: false }
    is_closed_by_admin or (is_run_by(previous, tx) and is_run_by(changed, tx))
  })
}

fn is_run_by(study: Study, tx: Tx) -> Bool {
  study.researcher_id == tx.user_id and tx.role >= Role.researcher.rank()
}
