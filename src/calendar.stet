// Looking up sessions. Every user may know all that these return.
part of state

// The study's sessions that are still to come, each with its id, soonest first.
pub fn State.upcoming_sessions(self, study_id: Str, now: Moment) -> List<(Text, Session)> {
  claim every (id, session) in result {
    @sessions.row((study_id, id)) == session and now < session.starts and not session.is_canceled
  }

  claim every id: Text {
    if @sessions.row((study_id, id)) is some(session)
        and now < session.starts
        and not session.is_canceled {
      result.has((id, session))
    }
  }

  @sessions_of(study_id)
    .filter(((_, session)) => not session.is_canceled and not session.has_begun(now))
    .sorted_by(((_, session)) => session.starts)
}

fn State.sessions_of(self, study_id: Str) -> List<(Text, Session)> {
  claim every (id, session) in result { @sessions.row((study_id, id)) == session }
  claim every id: Text {
    if @sessions.row((study_id, id)) is some(session) { result.has((id, session)) }
  }

  rows = @sessions.all().under(study_id).to_list()
  prove every id: Text {
    if @sessions.row((study_id, id)) is some(session) { rows.has(((study_id, id), session)) }
  }

  rows.map(((key, session)) => (key.1, session))
}

// Refuses if the session isn't still to come.
pub fn State.upcoming_session(self, study_id: Str, id: Str, now: Moment) -> Session {
  found = @sessions.get((study_id, id)) else fail calls.not_found("There's no such session.")
  if found.is_canceled { fail calls.invalid("That session has been canceled.") }
  if found.has_begun(now) { fail calls.invalid("That session has already begun.") }
  found
}

pub fn State.places_taken(self, study_id: Str, id: Str) -> Int {
  // The rules and the code both call this, so only these claims would notice a mistake in it or in
  // its index. The store stops counting at 1 << 50.
  spec counted = @applications.rows_with(it => it.place, (study_id, id))
  claim result == min(counted.size(), 1 << 50)
  claim every key: (Text, Text) { counted.has(key) == @holds_place(key, study_id, id) }

  @applications.count_by(it => it.place, (study_id, id))
}

// Whether this application has a place at the session. Someone who missed it still had one.
spec fn State.holds_place(self, key: (Text, Text), study_id: Str, id: Str) -> Bool {
  key.1 == study_id
    and @applications.row(key) is some(row)
    and row.session_id == id
    and row.status is :accepted | :attended | :missed
}

pub fn State.places_left(self, study_id: Str, id: Str, session: Session) -> Int {
  max(0, session.places - @places_taken(study_id, id))
}

// A visit to each session that's still to come and has a place, by its id, soonest first.
pub fn State.open_visits(self, study_id: Str, now: Moment) -> Map<Text, Visit> {
  claim if succeeds {
    every id, visit in result {
      @is_open_date(study_id, id, now) and @visit_at(study_id, id) == visit
    }
  }

  claim if succeeds {
    every id: Text {
      if @is_open_date(study_id, id, now) { result.has(id) }
    }
  }

  with_places =
    @upcoming_sessions(study_id, now).filter(((id, it)) => @places_left(study_id, id, it) > 0)
  Map.of(with_places, ((id, session)) => (id, @new_visit(study_id, session)))
}
