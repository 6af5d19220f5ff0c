// Who may see and do what. Queries and mutations get their rows from these functions, and don't
// test the user themselves.
part of state

pub fn is_researcher(user: User) -> Bool { user.role >= Role.researcher.rank() }

pub fn check_researcher(user: User) {
  if not is_researcher(user) {
    fail calls.forbidden("This is for researchers. An admin can make you one.")
  }
}

// ## Studies

// Every user may read every study.
pub fn State.study(self, id: Str) -> Study {
  @studies.get(id) else fail calls.not_found("There's no such study.")
}

// Someone who is no longer a researcher doesn't run the studies that they posted.
pub fn runs(user: User, study: Study) -> Bool {
  is_researcher(user) and study.researcher_id == user.id
}

pub fn State.own_study(self, user: User, id: Str) -> Study {
  claim if succeeds {
    result.researcher_id == user.id and @studies.row(id) == result
  }

  check_researcher(user)
  found = @study(id)
  if not runs(user, found) { fail calls.forbidden("That's someone else's study.") }
  found
}

// They're by id, and the oldest comes first.
pub fn State.own_studies(self, user: User) -> Map<Text, Study> {
  check_researcher(user)
  var own = @studies.all().to_map()
  own.retain((_, study) => runs(user, study))
  own
}

// An admin may close any study, such as one whose researcher has left.
pub fn may_close(user: User, study: Study) -> Bool {
  runs(user, study) or user.role >= Role.admin.rank()
}

pub fn State.study_to_close(self, user: User, id: Str) -> Study {
  found = @study(id)
  if not may_close(user, found) { fail calls.forbidden("That's someone else's study.") }
  found
}

// ## Applications
// An application is only for its volunteer and its study's researcher to see.

pub fn State.own_application(self, user: User, study_id: Str) -> Application? {
  claim result == @applications.row((user.id, study_id))

  @applications.get((user.id, study_id))
}

// Each comes with its study's id.
pub fn State.own_applications(self, user: User) -> List<(Text, Application)> {
  @applications.all().under(user.id).map(row => (row.key().1, row.value()))
}
