// The sessions that a volunteer is booked for or has been to. These read anyone's, so other modules
// only reach them through access.stet.
part of state

// Returns none unless the volunteer is booked for the study or has done it. Someone who missed
// their session saw nothing, so that doesn't count.
fn State.booked_session(self, volunteer_id: Str, study_id: Str) -> Session? {
  // The rules and the code both call this, so only this claim would notice a mistake in it.
  claim if @applications.row((volunteer_id, study_id)) is some(row)
      and row.status is :accepted | :attended
      and row.session_id is some(id) {
    result == @sessions.row((study_id, id))
  } else {
    result is none
  }

  saved = try @applications.get((volunteer_id, study_id))
  if saved.status is :accepted | :attended { @session_of(study_id, saved) } else { none }
}

fn State.booked_visit(self, volunteer_id: Str, study_id: Str) -> Visit? {
  // The rules, the code and facts.stet all call this.
  claim if @booked_session(volunteer_id, study_id) is some(booked)
      and @studies.row(study_id) is some(study) {
    result == Visit(study_id, study, booked)
  } else {
    result is none
  }

  session = try @booked_session(volunteer_id, study_id)
  Visit(study_id, try @studies.get(study_id), session)
}

fn State.visits_of(self, volunteer_id: Str) -> List<Visit> {
  claim @are_bookings_of(volunteer_id, result)

  @applications.all()
    .under(volunteer_id)
    .keys()
    .filter_map(key => @booked_visit(volunteer_id, key.1))
}

pub fn State.new_visit(self, study_id: Str, session: Session) -> Visit {
  Visit(study_id, @study(study_id), session)
}

// Returns one of the volunteer's other visits that rules this one out, if there is one.
fn State.first_clash(self, volunteer_id: Str, wanted: Visit) -> Visit? {
  // The rules would all hold if everyone were refused, so this says exactly when nobody is.
  claim (result is none) == @is_free_for(volunteer_id, wanted)
  claim if result is some(other) { @booking(volunteer_id, other.study_id) == other }

  for key in @applications.all().under(volunteer_id).keys() {
    if key.1 == wanted.study_id { continue }
    booked = @booked_visit(volunteer_id, key.1) else continue
    if wanted.clash_with(booked) is not none { return booked }
  }

  none
}

// Whether the volunteer's session of this study spoils another of theirs, or is spoiled by one.
fn State.spoils_or_is_spoiled(self, volunteer_id: Str, study_id: Str) -> Bool {
  claim result == @is_out_of_order(volunteer_id, study_id)

  own = @booked_visit(volunteer_id, study_id) else return false
  @visits_of(volunteer_id).any(
    other => other.study_id != study_id and own.clash_with(other) is some(:too_late | :too_early)
  )
}

// Tells a volunteer why they can't go to this session, if one of their other studies is in the way.
fn State.conflict(self, volunteer_id: Str, study_id: Str, session: Session, now: Moment) -> Text? {
  wanted = @new_visit(study_id, session)
  other = try @first_clash(volunteer_id, wanted)
  booking = @booking_in_words(other, now)
  match try wanted.clash_with(other) {
    :too_late => "Too late: {booking} spoils it."
    :too_early => "Too early: it would spoil {booking}."
    :overlaps => "It overlaps {booking}."
  }
}

// Tells a volunteer why a visit doesn't suit them. `arranged` has their bookings.
pub fn State.why_unsuitable(
  self,
  diary: Diary,
  arranged: [Visit],
  wanted: Visit,
  now: Moment,
) -> Text? {
  claim if succeeds { (result is none) == diary.suits(wanted, arranged) }

  if diary.is_busy_for(wanted) { return "You're busy then." }
  other = try arranged.first_where(it => wanted.is_too_close_to(it, diary.rest()))
  "Too close to {@booking_in_words(other, now)}."
}

fn State.booking_in_words(self, booked: Visit, now: Moment) -> Text {
  month = time.month_names[booked.day.month - 1].first_bytes(3)
  year = if booked.day.year == time.date(now).year { "" } else { ", {booked.day.year}" }
  "your {month} {booked.day.day}{year} session of “{@title(booked.study_id)}”"
}
