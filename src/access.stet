// Who may see and do what. Queries and mutations get their rows from these functions, and don't
// test the user themselves.
part of state

pub fn is_researcher(user: User) -> Bool { user.role >= Role.researcher.rank() }

fn is_admin(user: User) -> Bool { user.role >= Role.admin.rank() }

fn is_disabled(tx: Tx, id: Str) -> Bool { tx.members.get(id)?.disabled == true }

// Whether they could answer applicants.
pub fn is_enabled_researcher(tx: Tx, id: Str) -> Bool {
  tx.members.get(id) is some(member)
    and not member.disabled
    and member.role >= Role.researcher.rank()
}

pub fn check_researcher(user: User) {
  if not is_researcher(user) {
    fail calls.forbidden("This is for researchers. An admin can make you one.")
  }
}

// ## Studies

// Every user may read every study.
pub fn State.study(self, id: Str) -> Study {
  @studies.get(id) else fail calls.not_found("There's no such study.")
}

pub fn State.title(self, id: Str) -> Text { @study(id).details.title }

pub fn has_posted(user: User, study: Study) -> Bool { study.researcher_id == user.id }

// Someone who is no longer a researcher doesn't run the studies that they posted.
pub fn runs(user: User, study: Study) -> Bool { is_researcher(user) and has_posted(user, study) }

pub fn State.own_study(self, user: User, id: Str) -> Study {
  claim succeeds == @is_researcher_of(user, id)
  claim if succeeds { @studies.row(id) == result }

  check_researcher(user)
  found = @study(id)
  if not runs(user, found) { fail calls.forbidden("That's someone else's study.") }
  found
}

// They're by id, and the oldest comes first.
pub fn State.own_studies(self, user: User) -> Map<Text, Study> {
  check_researcher(user)
  var own = @studies.all().to_map()
  own.retain((_, study) => runs(user, study))
  own
}

// An admin may close any study, such as one whose researcher has left.
pub fn may_close(user: User, study: Study) -> Bool { runs(user, study) or is_admin(user) }

pub fn State.study_to_close(self, user: User, id: Str) -> Study {
  found = @study(id)
  if not may_close(user, found) { fail calls.forbidden("That's someone else's study.") }
  found
}

pub fn State.study_to_reopen(self, user: User, id: Str) -> Study {
  if is_admin(user) and @studies.get(id) is some(closed) and closed.is_closed_by_admin {
    return closed
  }

  own = @own_study(user, id)
  if own.is_closed_by_admin {
    fail calls.forbidden("An admin closed this study, so only an admin can reopen it.")
  }

  own
}

// ## Shortlists

// The ids are in the order that they were added. A claim in main.stet makes this the only way to
// look inside a shortlist.
pub fn State.own_shortlist(self, user: User) -> List<Text> {
  claim result.is_empty() or @shortlists.row(user.id)?.owner == user.id

  stored = @shortlists.get(user.id) else return []
  stored.read(private_rows.read_as(user.id))?.study_ids else []
}

// `State.rules` refuses to save this for anyone but its owner.
pub fn State.set_shortlist(edit self, owner_id: Str, study_ids: List<Text>) {
  @shortlists.put(owner_id, Private(owner_id, Shortlist { study_ids }))
}

// ## Times

// A claim in main.stet makes this the only way to look inside anyone's times.
pub fn State.own_times(self, user: User) -> Times {
  claim result == Times {} or @times.row(user.id)?.owner == user.id

  stored = @times.get(user.id) else return Times {}
  stored.read(private_rows.read_as(user.id)) else Times {}
}

pub fn State.own_diary(self, user: User, lab_zone: zone.Zone) -> Diary {
  claim result.times == @own_times(user) and identical(result.lab_zone, lab_zone)

  Diary { times: @own_times(user), lab_zone }
}

// `State.rules` refuses to save this for anyone but its owner.
pub fn State.set_times(edit self, owner_id: Str, saved: Times) {
  @times.put(owner_id, Private(owner_id, saved))
}

// ## Applications
// An application is only for its volunteer and its study's researcher to see.

pub fn State.own_application(self, user: User, study_id: Str) -> Application? {
  claim result == @applications.row((user.id, study_id))

  @applications.get((user.id, study_id))
}

// Each comes with its study's id.
pub fn State.own_applications(self, user: User) -> List<(Text, Application)> {
  claim every (id, saved) in result { @application_of(user.id, id) == saved }
  claim every id: Text {
    if @application_of(user.id, id) is some(saved) { result.has((id, saved)) }
  }

  rows = @applications.all().under(user.id).to_list()
  prove every id: Text {
    if @application_of(user.id, id) is some(saved) { rows.has(((user.id, id), saved)) }
  }

  rows.map(((key, saved)) => (key.1, saved))
}

// The ones that have made way for those above, such as missed sessions.
pub fn State.own_ended_applications(self, user: User) -> List<(Text, Application)> {
  claim every (id, saved) in result { @has_ended(user.id, id, saved) }

  rows = @ended.all().under(user.id).to_list()
  prove every (key, saved) in rows { @ended.row((user.id, key.1, key.2)) == saved }
  rows.map(((key, saved)) => (key.1, saved))
}

pub fn State.own_visits(self, user: User) -> List<Visit> {
  claim @are_bookings_of(user.id, result)

  @visits_of(user.id)
}

pub fn State.own_conflict(self, user: User, study_id: Str, session: Session, now: Moment) -> Text? {
  claim if succeeds {
    @studies.row(study_id) is some(study)
      and (result is none) == @is_free_for(user.id, Visit(study_id, study, session))
  }

  @conflict(user.id, study_id, session, now)
}

// Each comes with its volunteer's id.
pub fn State.applicants(self, user: User, study_id: Str) -> List<(Text, Application)> {
  claim succeeds == @is_researcher_of(user, study_id)
  claim if succeeds {
    every (id, saved) in result { @application_of(id, study_id) == saved }
  }

  claim if succeeds {
    every id: Text {
      if @application_of(id, study_id) is some(saved) { result.has((id, saved)) }
    }
  }

  _ = @own_study(user, study_id)
  rows = @applications.all_with_key(it => it.study, study_id).to_list()
  prove every id: Text {
    if @application_of(id, study_id) is some(saved) { rows.has(((id, study_id), saved)) }
  }

  rows.map(((key, saved)) => (key.0, saved))
}

pub fn State.ended_applicants(self, user: User, study_id: Str) -> List<(Text, Application)> {
  claim succeeds == @is_researcher_of(user, study_id)
  claim if succeeds {
    every (id, saved) in result { @has_ended(id, study_id, saved) }
  }

  _ = @own_study(user, study_id)
  @ended.all_with_key(it => it.study, study_id).to_list().map(((key, saved)) => (key.0, saved))
}

pub fn State.count_waiting(self, user: User, study_id: Str) -> Int {
  @applicants(user, study_id).count(((_, saved)) => saved.status is :waiting)
}

pub fn State.applicant(self, user: User, study_id: Str, volunteer_id: Str) -> Application {
  claim if succeeds {
    @is_researcher_of(user, study_id) and @application_of(volunteer_id, study_id) == result
  }

  _ = @own_study(user, study_id)
  @applications.get((volunteer_id, study_id)) else fail calls.not_found("They haven't applied.")
}

// This and the next are all that a researcher learns of an applicant's other studies.
pub fn State.applicant_clashes(self, user: User, standing: Standing, session: Session) -> Bool {
  // They can't ask it of someone who hasn't applied to them.
  claim if succeeds {
    @is_researcher_of(user, standing.study_id)
      and @application_of(standing.volunteer_id, standing.study_id) is not none
      and @studies.row(standing.study_id) is some(study)
      and result != @is_free_for(standing.volunteer_id, Visit(standing.study_id, study, session))
  }

  _ = @applicant(user, standing.study_id, standing.volunteer_id)
  @first_clash(standing.volunteer_id, @new_visit(standing.study_id, session)) is not none
}

pub fn State.applicant_is_out_of_order(self, user: User, standing: Standing) -> Bool {
  claim if succeeds {
    @is_researcher_of(user, standing.study_id)
      and result == @is_out_of_order(standing.volunteer_id, standing.study_id)
  }

  _ = @applicant(user, standing.study_id, standing.volunteer_id)
  @spoils_or_is_spoiled(standing.volunteer_id, standing.study_id)
}

fn State.application_to_answer(self, tx: Tx, seen: Seen<Standing>) -> Application {
  Standing { volunteer_id, study_id, .. } = seen.value
  saved = @current_application(tx, study_id, volunteer_id)
  seen.check_unchanged(Standing(volunteer_id, study_id, saved))
  saved
}

// Returns the one that was seen, which may have been set aside, and then the volunteer's current
// one.
fn State.application_to_mark(self, tx: Tx, seen: Seen<Standing>) -> (Application, Application) {
  Standing { volunteer_id, study_id, attempt, .. } = seen.value
  current = @current_application(tx, study_id, volunteer_id)
  var saved = copy current
  if attempt != current.attempt and @ended.get((volunteer_id, study_id, attempt)) is some(earlier) {
    saved = earlier
  }

  seen.check_unchanged(Standing(volunteer_id, study_id, saved))
  (saved, current)
}

// A stranger is refused before the row is looked for, so they can't tell who has applied.
fn State.current_application(self, tx: Tx, study_id: Str, volunteer_id: Str) -> Application {
  if not is_run_by(@study(study_id), tx) { fail calls.forbidden("That's someone else's study.") }
  if volunteer_id == tx.user_id {
    fail calls.forbidden("You can't answer your own application.")
  }

  @applications.get((volunteer_id, study_id)) else fail calls.not_found("They haven't applied.")
}
