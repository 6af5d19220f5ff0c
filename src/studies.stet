// What a researcher does with their own studies.
import server/backend { Tx, User }
import ./rows/study { Details, Study }
import ./state { State }

// Returns the new study's id.
export mutation post(user: User, edit db: State, edit tx: Tx, details: Details) -> Text {
  state.check_researcher(user)
  id = tx.new_id()
  db.studies.insert(id, Study { researcher_id: user.id, details })
  id
}
