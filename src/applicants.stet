// The people who have applied to a researcher's study, and the researcher's answers.
import calls { Seen }
import server/backend { Now, Tx, User }
import /share/money { Money }
import ./account
import ./answer_mail
import ./applications { Slot, booked_slot }
import ./rows/application { Application }
import ./rows/session { Session }
import ./rows/study { Note }
import ./state { Standing, State }

// A researcher learns whether a date can be booked, but nothing of what it would clash with.
pub type Availability = free | full | not_offered | clashes

// A date that an applicant might be accepted for or moved to.
pub data ApplicantDate { slot: Slot, availability: Availability }

pub data Applicant {
  standing: Standing,
  name: Text,
  email: Text,
  note: Text,
  pay: Money,
  applied_at: Moment,
  // While they're waiting, these are the dates that they offered which are still to come.
  offered: List<ApplicantDate>,
  booked: Slot?,
  has_begun: Bool,
  // A session can come to clash with another, if a spoiler is named or a "missed" is corrected.
  has_clash: Bool,
}

// A session that spoiling puts in the wrong order always has the mark. An overlap only matters
// until they've come.
spec fn Applicant.is_marked_truly(self, db: State) -> Bool {
  is_out_of_order = db.is_out_of_order(@standing.volunteer_id, @standing.study_id)
  match @standing.status {
    :attended => @has_clash == is_out_of_order
    :accepted => @has_clash or not is_out_of_order
    else => not @has_clash
  }
}

// Whoever applied first comes first. Someone who has applied again also has a line for each missed
// session.
export query list(user: User, db: State, now: Now, study_id: Text) -> List<Applicant> {
  claim if succeeds {
    every applicant in result { applicant.is_marked_truly(db) }
  }

  (db.applicants(user, study_id) + db.ended_applicants(user, study_id))
    .map(
      ((volunteer_id, saved)) => shown(
        user,
        db,
        now,
        Standing(volunteer_id, study_id, saved),
        saved,
      )
    )
    .sorted_by(applicant => applicant.applied_at)
}

fn shown(user: User, db: State, now: Moment, standing: Standing, saved: Application) -> Applicant {
  Applicant {
    standing,
    name: account.name_of(db, standing.volunteer_id),
    email: saved.email,
    note: saved.note,
    pay: saved.pay,
    applied_at: saved.applied_at,
    offered: if saved.status is :waiting {
      offered_dates(user, db, now, standing, saved)
    } else {
      []
    },
    booked: booked_slot(db, standing.study_id, saved),
    has_begun: db.has_begun(standing.study_id, saved, now),
    has_clash: match saved.status {
      :accepted => db.session_of(standing.study_id, saved) is some(session)
        and db.applicant_clashes(user, standing, session)
      :attended => db.applicant_is_out_of_order(user, standing)
      else => false
    },
  }
}

fn offered_dates(
  user: User,
  db: State,
  now: Moment,
  standing: Standing,
  saved: Application,
) -> List<ApplicantDate> {
  db.upcoming_sessions(standing.study_id, now)
    .filter(((id, _)) => saved.offered.has(id))
    .map(((id, session)) => applicant_date(user, db, standing, saved, id, session))
}

// It can be picked just if they offered it and could attend, and no clash shows unless they offered
// it.
spec fn ApplicantDate.is_true_of(
  self,
  db: State,
  volunteer_id: Str,
  study_id: Str,
  now: Moment,
) -> Bool {
  is_offered = db.application_of(volunteer_id, study_id)?.offered.has(@slot.id) == true
  (@availability is :free)
      == (is_offered and db.could_attend(volunteer_id, study_id, @slot.id, now))
    and (is_offered or @availability is :full | :not_offered)
}

// The study's other dates that are still to come, soonest first, for a booking that can be moved.
export query other_dates(
  user: User,
  db: State,
  now: Now,
  study_id: Text,
  volunteer_id: Text,
) -> List<ApplicantDate> {
  claim if succeeds {
    every date in result { date.is_true_of(db, volunteer_id, study_id, now) }
  }

  saved = db.applicant(user, study_id, volunteer_id)
  if saved.status is not :accepted or db.has_begun(study_id, saved, now) { return [] }
  standing = Standing(volunteer_id, study_id, saved)
  db.upcoming_sessions(study_id, now)
    .filter(((id, _)) => saved.session_id != id)
    .map(((id, session)) => applicant_date(user, db, standing, saved, id, session))
}

// A researcher only learns of a clash on a date that was offered to them.
fn applicant_date(
  user: User,
  db: State,
  standing: Standing,
  saved: Application,
  id: Str,
  session: Session,
) -> ApplicantDate {
  availability: Availability = if db.places_left(standing.study_id, id, session) == 0 {
    :full
  } else if not saved.offered.has(id) {
    :not_offered
  } else if db.applicant_clashes(user, standing, session) {
    :clashes
  } else {
    :free
  }

  ApplicantDate { slot: Slot(id, session), availability }
}

export mutation accept(
  user: User,
  edit db: State,
  edit tx: Tx,
  seen: Seen<Standing>,
  session_id: Text,
) {
  // The rules would all hold if everyone were refused, so this says exactly when nobody is. The
  // server gives `user` and `tx` the same caller.
  claim if user.id == old tx.user_id and user.role == old tx.role {
    succeeds == (old db).may_accept(old tx, seen.value, session_id)
  }

  claim if succeeds { db.has_accepted(old db, seen.value, session_id) }

  db.accept(tx, seen, session_id)
  answer_mail.add(user, db, edit tx, seen.value.study_id, seen.value.volunteer_id)
}

export mutation move(
  user: User,
  edit db: State,
  edit tx: Tx,
  seen: Seen<Standing>,
  session_id: Text,
) {
  claim if user.id == old tx.user_id and user.role == old tx.role {
    succeeds == (old db).may_move_booking(old tx, seen.value, session_id)
  }

  claim if succeeds { db.has_moved(old db, seen.value, session_id) }

  // Whatever the rule is, nobody ends up with two places or none, or with other pay.
  claim if succeeds {
    db.has_one_place(seen.value.volunteer_id, seen.value.study_id, session_id)
  }

  claim if fails and user.id == old tx.user_id and user.role == old tx.role {
    identical(db, old db)
  }

  claim db.pays_the_same_as(old db)

  left = db.move_booking(tx, seen, session_id)
  answer_mail.add_move(user, db, edit tx, seen.value.study_id, seen.value.volunteer_id, left)
}

// This turns down an application that's waiting, or calls off a booking.
export mutation turn_down(
  user: User,
  edit db: State,
  edit tx: Tx,
  seen: Seen<Standing>,
  reply: Note = "",
) {
  claim if succeeds {
    (old db).stands_as(seen.value.volunteer_id, seen.value.study_id, seen.value)
  }

  db.turn_down(tx, seen, reply)
  answer_mail.add(user, db, edit tx, seen.value.study_id, seen.value.volunteer_id)
}

export mutation record_attendance(
  edit db: State,
  edit tx: Tx,
  seen: Seen<Standing>,
  did_attend: Bool,
) {
  if db.record_attendance(tx, seen, did_attend) is some(canceled) {
    answer_mail.add_about(db, edit tx, seen.value.study_id, seen.value.volunteer_id, canceled)
  }
}
