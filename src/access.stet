// Who may see and do what. Queries and mutations get their rows from these functions, and don't
// test the user themselves.
part of state

pub fn is_researcher(user: User) -> Bool { user.role >= Role.researcher.rank() }

pub fn check_researcher(user: User) {
  if not is_researcher(user) {
    fail calls.forbidden("This is for researchers. An admin can make you one.")
  }
}
