// The rules that State.rules holds every change to. Each looks only at the rows that changed.
part of state

fn only_own_studies(before: State, after: State, tx: Tx) -> Bool {
  after.studies.all_changes(before.studies, (_, old_study, new_study) => {
    changed = new_study else return false
    owner_id = old_study?.researcher_id else tx.user_id
    tx.role >= Role.researcher.rank()
      and owner_id == tx.user_id
      and changed.researcher_id == owner_id
  })
}
