// The studies that a volunteer likes. Nothing that anyone else is sent depends on them.
import calls
import server/backend { Tx, User }
import ./state { State }

// This keeps a plan quick to work out, and short enough to read.
const max_studies = 30

export mutation set(user: User, edit db: State, edit tx: Tx, study_id: Text, is_listed: Bool) {
  // The claims on a plan go by `own_shortlist`, so this says that it gives back what was saved.
  claim if succeeds and user.id == old tx.user_id {
    every id: Text {
      db.own_shortlist(user).has(id)
        == if id == study_id { is_listed } else { (old db).own_shortlist(user).has(id) }
    }
  }

  // Nothing is copied to where someone else could see it.
  claim db.only_changes_shortlists(old db) and identical(tx, old tx)

  _ = db.study(study_id)
  var study_ids = db.own_shortlist(user)
  if study_ids.has(study_id) == is_listed { return }
  if is_listed and study_ids.size >= max_studies {
    fail calls.invalid("A shortlist holds {max_studies} studies. Take one off in My plan first.")
  }

  if is_listed { study_ids.push(study_id) } else { study_ids.retain(id => id != study_id) }
  db.set_shortlist(tx.user_id, study_ids)
}
