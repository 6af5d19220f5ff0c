// The counts in the navigation bar, which say where something needs doing.
import server/backend { Now, ServerZone, User }
import ./outlook { Outlook }
import ./planning/order
import ./state { State }

pub data Counts { planned: Int, has_loop: Bool, waiting_applicants: Int }

export query counts(user: User, db: State, now: Now, lab_zone: ServerZone) -> Counts {
  counts_for(user, db, Outlook(user, db, now, lab_zone).studies)
}

fn counts_for(user: User, db: State, studies: [order.Candidate]) -> Counts {
  own_ids = if state.is_researcher(user) { db.own_studies(user).keys() } else { [] }
  Counts {
    planned: studies.size,
    has_loop: not order.sensitive_first(studies).stuck.is_empty(),
    waiting_applicants: own_ids.sum(id => db.count_waiting(user, id)),
  }
}
