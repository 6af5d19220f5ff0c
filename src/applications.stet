// A volunteer's own applications.
import calls { Seen }
import time
import server/backend { Now, ServerZone, Tx, User }
import /share/money { Money }
import ./answer_mail
import ./planning/diary { Diary }
import ./rows/application { Application }
import ./rows/session { Session }
import ./rows/study { Details }
import ./state { Offer, Standing, State }

// When a session is, as the page shows it.
pub data Slot { key id: Text, day: time.Date, time: time.TimeOfDay }

pub fn Slot.new(id: Str, session: Session) -> Slot {
  Slot { id, day: session.day, time: session.time }
}

// A session that's still to come. `conflict` says which of the user's bookings rules it out.
// If none does, `unsuitable` says why it doesn't suit them, which doesn't rule it out.
pub data OpenDate { slot: Slot, places_left: Int, conflict: Text?, unsuitable: Text? }

pub data OwnApplication {
  standing: Standing,
  study: Details,
  pay: Money,
  // The dates that were offered, and are still to come.
  offered: List<OpenDate>,
  booked: Slot?,
  // A booking can come to clash with another, if a spoiler is named or a "missed" is corrected.
  conflict: Text?,
  // Why a booking that's still to come doesn't suit them.
  unsuitable: Text?,
  has_begun: Bool,
  note: Text,
  reply: Text,
}

// What a volunteer agrees to by applying. If it changes while they read, they're asked again.
pub data Terms { study_id: Text, pay: Money, minutes: Int, place: Text }

pub fn Terms.new(study_id: Str, details: Details) -> Terms {
  Terms { study_id, pay: details.pay, minutes: details.minutes, place: details.place }
}

export query mine(user: User, db: State, now: Now, lab_zone: ServerZone) -> List<OwnApplication> {
  all_shown(user, db, now, db.own_diary(user, lab_zone))
}

fn all_shown(user: User, db: State, now: Moment, diary: Diary) -> List<OwnApplication> {
  (db.own_applications(user) + db.own_ended_applications(user)).map(
    ((study_id, saved)) => shown(user, db, now, diary, study_id, saved)
  )
}

pub fn shown(
  user: User,
  db: State,
  now: Moment,
  diary: Diary,
  study_id: Str,
  saved: Application,
) -> OwnApplication {
  has_begun = db.has_begun(study_id, saved, now)
  to_come = if saved.status is :accepted and not has_begun {
    db.session_of(study_id, saved)
  } else {
    none
  }

  OwnApplication {
    standing: Standing(user.id, study_id, saved),
    study: db.study(study_id).details,
    pay: saved.pay,
    offered: open_dates(user, db, now, diary, study_id)
      .filter(date => saved.offered.has(date.slot.id)),
    booked: booked_slot(db, study_id, saved),
    conflict: if to_come is some(session) {
      db.own_conflict(user, study_id, session, now)
    } else {
      none
    },
    unsuitable: if to_come is some(session) {
      db.why_unsuitable(diary, db.own_visits(user), db.new_visit(study_id, session), now)
    } else {
      none
    },
    has_begun,
    note: saved.note,
    reply: saved.reply,
  }
}

pub fn open_dates(
  user: User,
  db: State,
  now: Moment,
  diary: Diary,
  study_id: Str,
) -> List<OpenDate> {
  arranged = db.own_visits(user)
  db.upcoming_sessions(study_id, now).map(((id, session)) => {
    conflict = db.own_conflict(user, study_id, session, now)
    OpenDate {
      slot: Slot(id, session),
      places_left: db.places_left(study_id, id, session),
      conflict,
      unsuitable: if conflict is none {
        db.why_unsuitable(diary, arranged, db.new_visit(study_id, session), now)
      } else {
        none
      },
    }
  })
}

pub fn booked_slot(db: State, study_id: Str, saved: Application) -> Slot? {
  Slot(try saved.session_id, try db.session_of(study_id, saved))
}

// `seen` is their application as the page showed it, or none if they hadn't applied.
export mutation apply(
  edit db: State,
  edit tx: Tx,
  terms: Seen<Terms>,
  seen: Seen<Standing?>,
  offer: Offer,
) {
  claim succeeds
    == ((old db).may_apply(old tx, terms.value.study_id, offer.session_ids)
      and (old db).stands_as(old tx.user_id, terms.value.study_id, seen.value)
      and (old db).studies.row(terms.value.study_id) is some(study)
      and (study.details.pay, study.details.minutes, study.details.place)
        == (terms.value.pay, terms.value.minutes, terms.value.place))

  // They're owed the pay that they were shown, or more if they were already waiting for more.
  claim if succeeds {
    db.application_of(old tx.user_id, terms.value.study_id) is some(saved)
      and saved.status is :waiting
      and saved.offered == offer.session_ids
      and saved.pay
        == max(terms.value.pay, (old db).waiting_pay(old tx.user_id, terms.value.study_id))
  }

  study_id = terms.value.study_id
  terms.check_unchanged(Terms(study_id, db.study(study_id).details))
  email = tx.members.get(tx.user_id)?.name else panic("whoever is signed in has an account")
  db.apply(tx, study_id, seen, offer, email)
  answer_mail.drop_unsent(edit tx, study_id, copy tx.user_id)
}

export mutation withdraw(edit db: State, edit tx: Tx, seen: Seen<Standing>) {
  claim if succeeds {
    (old db).stands_as(old tx.user_id, seen.value.study_id, seen.value)
  }

  db.withdraw(tx, seen)
  answer_mail.drop_unsent(edit tx, seen.value.study_id, copy tx.user_id)
}
