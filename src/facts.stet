// What the saved rows say, in the words of NOTES.md, for claims to use. None of this is ever run.
part of state

pub spec fn State.is_researcher_of(self, user: User, study_id: Str) -> Bool {
  @studies.row(study_id)?.researcher_id == user.id and user.role >= Role.researcher.rank()
}

pub spec fn State.has_no_open_study(self, researcher_id: Str) -> Bool {
  every id: Text {
    if @studies.row(id) is some(study) and study.researcher_id == researcher_id {
      not study.is_open
    }
  }
}

pub spec fn State.application_of(self, volunteer_id: Str, study_id: Str) -> Application? {
  @applications.row((volunteer_id, study_id))
}

pub spec fn State.has_ended(self, volunteer_id: Str, study_id: Str, saved: Application) -> Bool {
  any attempt: Int {
    @ended.row((volunteer_id, study_id, attempt)) is some(row) and row == saved
  }
}

// The visit that the volunteer is booked for or has made, if any.
pub spec fn State.booking(self, volunteer_id: Str, study_id: Str) -> Visit? {
  @booked_visit(volunteer_id, study_id)
}

// Whether these are the volunteer's bookings, with none left out.
pub spec fn State.are_bookings_of(self, volunteer_id: Str, visits: [Visit]) -> Bool {
  (every visit in visits { @booking(volunteer_id, visit.study_id) == visit }) and every id: Text {
    if @booking(volunteer_id, id) is some(visit) { visits.has(visit) }
  }
}

// Whether this is `before` with that one application saved, and no other change.
pub spec fn State.only_saves(self, before: State, key: (Text, Text), saved: Application) -> Bool {
  @applications.row(key) == saved
    and @applications.differs_only_at(before.applications, key)
    and identical(self, State { ..before, applications: @applications })
}

pub spec fn State.only_changes_applications(self, before: State) -> Bool {
  identical(self, State { ..before, applications: @applications, ended: @ended })
}

pub spec fn State.only_changes_shortlists(self, before: State) -> Bool {
  identical(self, State { ..before, shortlists: @shortlists })
}

pub spec fn State.only_changes_times(self, before: State) -> Bool {
  identical(self, State { ..before, times: @times })
}

// Whether the session is still to come, isn't canceled and has a place.
pub spec fn State.is_open_date(self, study_id: Str, session_id: Str, now: Moment) -> Bool {
  @sessions.row((study_id, session_id)) is some(session)
    and now < session.starts
    and not session.is_canceled
    and @places_taken(study_id, session_id) < session.places
}

pub spec fn State.visit_at(self, study_id: Str, session_id: Str) -> Visit? {
  Visit(study_id, try @studies.row(study_id), try @sessions.row((study_id, session_id)))
}

// Whether the visit would clash with none of the volunteer's other bookings.
pub spec fn State.is_free_for(self, volunteer_id: Str, wanted: Visit) -> Bool {
  every other_id: Text {
    if other_id != wanted.study_id and @booked_visit(volunteer_id, other_id) is some(other) {
      wanted.clash_with(other) is none
    }
  }
}

// Whether, of this study and another that the volunteer is booked for or has done, the spoiler is
// on or before the day of the one that it spoils.
pub spec fn State.is_out_of_order(self, volunteer_id: Str, study_id: Str) -> Bool {
  own = @booking(volunteer_id, study_id) else return false
  any other_id: Text {
    other_id != study_id
      and @booking(volunteer_id, other_id) is some(other)
      and ((own.spoilers.has(other_id) and other.day <= own.day)
        or (other.spoilers.has(study_id) and own.day <= other.day))
  }
}

// Whether it's an open date that the volunteer is free for.
pub spec fn State.could_attend(
  self,
  volunteer_id: Str,
  study_id: Str,
  session_id: Str,
  now: Moment,
) -> Bool {
  @is_open_date(study_id, session_id, now)
    and @visit_at(study_id, session_id) is some(visit)
    and @is_free_for(volunteer_id, visit)
}

// Whether the volunteer isn't busy for the visit, and it's too close to none of their bookings.
pub spec fn State.suits(self, volunteer_id: Str, diary: Diary, visit: Visit) -> Bool {
  not diary.is_busy_for(visit) and every other_id: Text {
    if @booking(volunteer_id, other_id) is some(other) {
      not visit.is_too_close_to(other, diary.rest())
    }
  }
}

pub spec fn State.has_offered(self, volunteer_id: Str, study_id: Str, session_id: Str) -> Bool {
  @application_of(volunteer_id, study_id) is some(sent)
    and sent.status is :waiting
    and sent.offered.has(session_id)
}

// The pay of the volunteer's application if it's waiting, and otherwise nothing.
pub spec fn State.waiting_pay(self, volunteer_id: Str, study_id: Str) -> Money {
  if @application_of(volunteer_id, study_id) is some(sent) and sent.status is :waiting {
    sent.pay
  } else {
    0.00
  }
}

// Whether the volunteer could be accepted for the date, once they had offered it.
pub spec fn State.could_get(
  self,
  volunteer_id: Str,
  study_id: Str,
  session_id: Str,
  now: Moment,
) -> Bool {
  @booking(volunteer_id, study_id) is none
    and @could_attend(volunteer_id, study_id, session_id, now)
    and (@studies.row(study_id)?.is_open == true
      or @has_offered(volunteer_id, study_id, session_id))
}

// Whether the volunteer is waiting for an answer, or is booked for a session that's still to come.
pub spec fn State.is_under_way(self, volunteer_id: Str, study_id: Str, now: Moment) -> Bool {
  @application_of(volunteer_id, study_id) is some(sent)
    and sent.status is :waiting | :accepted
    and not @has_begun(study_id, sent, now)
}

pub spec fn State.is_hoped_for(self, user: User, study_id: Str, now: Moment) -> Bool {
  @own_shortlist(user).has(study_id) or @is_under_way(user.id, study_id, now)
}

// Whether they've been to it or to one of its spoilers, it's their own, or it closed before they
// applied. A booking that's still to come is never out of reach.
pub spec fn State.is_out_of_reach(self, volunteer_id: Str, study_id: Str, now: Moment) -> Bool {
  if @booking(volunteer_id, study_id) is some(visit) { return visit.starts <= now }
  study = @studies.row(study_id) else return false
  study.researcher_id == volunteer_id
    or (any id in study.details.spoilers {
      @booking(volunteer_id, id) is some(visit) and visit.starts <= now
    })
    or not (study.is_open or @application_of(volunteer_id, study_id)?.status == :waiting)
}

// Whether the volunteer's application, or their lack of one, is still as they saw it.
pub spec fn State.stands_as(self, volunteer_id: Str, study_id: Str, seen: Standing?) -> Bool {
  saved = @application_of(volunteer_id, study_id) else return seen is none
  seen == Standing {
    volunteer_id,
    study_id,
    attempt: saved.attempt,
    status: saved.status,
    moves: saved.moves,
  }
}

// Whether there's nothing against the caller's offering these dates.
pub spec fn State.may_apply(self, tx: Tx, study_id: Str, session_ids: [Text]) -> Bool {
  @studies.row(study_id) is some(study)
    and study.is_open
    and study.researcher_id != tx.user_id
    and @application_of(tx.user_id, study_id)?.status is not some(:accepted | :attended)
    and not session_ids.is_empty()
    and session_ids.all_distinct(id => id)
    and every id in session_ids { @could_attend(tx.user_id, study_id, id, tx.now) }
}

// Whether there's nothing against this acceptance. `seen` is the application as the caller saw it.
pub spec fn State.may_accept(self, tx: Tx, seen: Standing, session_id: Str) -> Bool {
  Standing { volunteer_id, study_id, .. } = seen
  @studies.row(study_id)?.researcher_id == tx.user_id
    and tx.role >= Role.researcher.rank()
    and volunteer_id != tx.user_id
    and tx.members.get(volunteer_id)?.disabled != true
    and @application_of(volunteer_id, study_id) is some(saved)
    and saved.status is :waiting
    and seen.status is :waiting
    and seen.attempt == saved.attempt
    and seen.moves == saved.moves
    and saved.offered.has(session_id)
    and @could_attend(volunteer_id, study_id, session_id, tx.now)
}

// Whether this is `before` with that applicant booked for the session, and no other change.
pub spec fn State.has_accepted(self, before: State, seen: Standing, session_id: Str) -> Bool {
  before.application_of(seen.volunteer_id, seen.study_id) is some(waiting)
    and @only_saves(before, (seen.volunteer_id, seen.study_id), Application {
      ..waiting,
      status: :accepted,
      session_id,
    })
}

// Whether there's nothing against this move. `seen` is the booking as the caller saw it.
pub spec fn State.may_move_booking(self, tx: Tx, seen: Standing, session_id: Str) -> Bool {
  Standing { volunteer_id, study_id, .. } = seen
  @studies.row(study_id)?.researcher_id == tx.user_id
    and tx.role >= Role.researcher.rank()
    and volunteer_id != tx.user_id
    and tx.members.get(volunteer_id)?.disabled != true
    and @stands_as(volunteer_id, study_id, seen)
    and @application_of(volunteer_id, study_id) is some(saved)
    and saved.status is :accepted
    and not @has_begun(study_id, saved, tx.now)
    and saved.session_id != session_id
    and saved.offered.has(session_id)
    and @could_attend(volunteer_id, study_id, session_id, tx.now)
}

// Whether this is `before` with that booking moved to the session, and no other change.
pub spec fn State.has_moved(self, before: State, seen: Standing, session_id: Str) -> Bool {
  before.application_of(seen.volunteer_id, seen.study_id) is some(booked)
    and @application_of(seen.volunteer_id, seen.study_id) is some(moved)
    and moved.moves == booked.moves + 1
    and @only_saves(before, (seen.volunteer_id, seen.study_id), Application {
      ..booked,
      session_id,
      moves: moved.moves,
    })
}

// Whether the volunteer has a place at this session of the study, and at no other.
pub spec fn State.has_one_place(self, volunteer_id: Str, study_id: Str, session_id: Str) -> Bool {
  every id: Text {
    @holds_place((volunteer_id, study_id), study_id, id) == (id == session_id)
  }
}

pub spec fn State.pays_the_same_as(self, before: State) -> Bool {
  every key: (Text, Text) {
    @applications.row(key)?.pay == before.applications.row(key)?.pay
  }
}
