// Proves that secrets make no difference to what a user is sent or refused. Nothing calls this
// code.
import calls { Edit, Seen }
import time
import server/backend { Now, ServerZone, Staff, Tx, User }
import ./account
import ./applicants
import ./applications { Terms }
import ./attention
import ./board
import ./my_times
import ./plan
import ./roles { Role }
import ./rows/study { Note }
import ./rows/times { ClockTime, Rest, Times, Weekday }
import ./sessions
import ./shortlist
import ./state { State, Standing, Offer }
import ./studies

type Outcome<T, E> = replied(T) | refused(E)

fn outcome<T, E>(f: fn() -> T fails E) -> Outcome<T, E> {
  :replied(f() catch failure { return :refused(failure) })
}

fn agree<T, E>(one: State, other: State, ask: fn(State) -> T fails E) -> ProofOnly<Bool> {
  (first, second) = (outcome(() => ask(one)), outcome(() => ask(other)))
  proof_only(identical(first, second))
}

// What only its owner may know.
pub type Secret = shortlist(List<Text>) | times(Times)

// Every query that takes the State. Add a case for each new one.
pub type Query =
  | me
  | applicants
  | other_dates(volunteer_id: Text)
  | applications
  | counts
  | board
  | study
  | plan
  | own_times
  | sessions
  | own_studies
  | own_study
  | spoiler_choices
  | closed_by_admins

pub fn secret_changes_no_reply(
  db: State,
  user: User,
  staff: Staff,
  now: Now,
  lab_zone: ServerZone,
  query: Query,
  id: Text,
  owner_id: Text,
  secret: Secret,
) -> ProofOnly<Bool> fails nothing {
  claim result

  if user.id == owner_id { return proof_only(true) }
  changed = with_secret(copy db, owner_id, secret)
  match query {
    :me => agree(db, changed, it => account.me(user, it))
    :applicants => agree(db, changed, it => applicants.list(user, it, now, id))
    :other_dates(volunteer_id) =>
      agree(db, changed, it => applicants.other_dates(user, it, now, id, volunteer_id))
    :applications => agree(db, changed, it => applications.mine(user, it, now, lab_zone))
    :counts => agree(db, changed, it => attention.counts(user, it, now, lab_zone))
    :board => agree(db, changed, it => board.list(user, it, now, lab_zone))
    :study => agree(db, changed, it => board.study(user, it, now, lab_zone, id))
    :plan => agree(db, changed, it => plan.mine(user, it, now, lab_zone))
    :own_times => agree(db, changed, it => my_times.mine(user, it))
    :sessions => agree(db, changed, it => sessions.upcoming(user, it, now, id))
    :own_studies => agree(db, changed, it => studies.mine(user, it, now))
    :own_study => agree(db, changed, it => studies.one(user, it, now, id))
    :spoiler_choices => agree(db, changed, it => studies.spoiler_choices(user, it))
    :closed_by_admins => agree(db, changed, it => studies.closed_by_admins(staff, it))
  }
}

// The mutations that act on a secret or on one application. main.stet claims that no other opens a
// secret.
pub type Mutation =
  | set_shortlist(study_id: Text, is_listed: Bool)
  | add_hours(Weekday, ClockTime, ClockTime)
  | add_days_away(time.Date, time.Date)
  | remove_entry(id: Text)
  | set_rest(Edit<Rest>)
  | apply(Seen<Terms>, Seen<Standing?>, Offer)
  | withdraw(Seen<Standing>)
  | accept(Seen<Standing>, session_id: Text)
  | move(Seen<Standing>, session_id: Text)
  | turn_down(Seen<Standing>, Note)
  | record_attendance(Seen<Standing>, did_attend: Bool)

pub fn secret_changes_no_refusal(
  db: State,
  user: User,
  tx: Tx,
  mutation: Mutation,
  owner_id: Text,
  secret: Secret,
) -> ProofOnly<Bool> fails nothing {
  claim result

  if user.id == owner_id { return proof_only(true) }
  changed = with_secret(copy db, owner_id, secret)
  is_same = agree(db, changed, it => try_out(user, copy it, copy tx, mutation))

  // The search runs out if it takes all the mutations at once.
  prove changed.own_times(user) == db.own_times(user)
  prove if mutation is :set_shortlist(_, _) { is_same }
  prove if mutation is :add_hours(_, _, _) { is_same }
  prove if mutation is :add_days_away(_, _) { is_same }
  prove if mutation is :remove_entry(_) { is_same }
  prove if mutation is :set_rest(_) { is_same }
  prove if mutation is :apply(_, _, _) { is_same }
  prove if mutation is :withdraw(_) { is_same }
  prove if mutation is :accept(_, _) { is_same }
  prove if mutation is :move(seen, id) {
    changed.may_move_booking(tx, seen.value, id) == db.may_move_booking(tx, seen.value, id)
  }

  prove if mutation is :move(_, _) { is_same }
  prove if mutation is :turn_down(_, _) { is_same }
  prove if mutation is :record_attendance(_, _) { is_same }
  is_same
}

// Whoever has applied, someone who doesn't run a study is refused in just the same way if they ask
// for its applicants or try to answer or move one.
pub fn applicants_change_no_refusal(
  db: State,
  other: State,
  user: User,
  tx: Tx,
  now: Now,
  seen: Seen<Standing>,
  session_id: Text,
  reply: Note,
  did_attend: Bool,
) -> ProofOnly<Bool> fails nothing {
  claim result

  study_id = seen.value.study_id
  is_theirs =
    db.studies.get(study_id)?.researcher_id == user.id and user.role >= Role.researcher.rank()
  if is_theirs or tx.user_id != user.id or tx.role != user.role { return proof_only(true) }
  listing = agree(db, other, it => applicants.list(user, it, now, study_id))
  accepting = agree(db, other, it => try_out(user, copy it, copy tx, :accept(seen, session_id)))
  picking =
    agree(db, other, it => applicants.other_dates(user, it, now, study_id, seen.value.volunteer_id))
  moving = agree(db, other, it => try_out(user, copy it, copy tx, :move(seen, session_id)))
  declining = agree(db, other, it => try_out(user, copy it, copy tx, :turn_down(seen, reply)))
  recording =
    agree(db, other, it => try_out(user, copy it, copy tx, :record_attendance(seen, did_attend)))
  prove if other.only_changes_applications(db) { picking }
  prove if other.only_changes_applications(db) { moving }
  proof_only(
    if other.only_changes_applications(db) {
      listing and accepting and picking and moving and declining and recording
    }
  )
}

// allow(lost-edit): only the outcome is compared.
fn try_out(user: User, take db: State, take tx: Tx, mutation: Mutation) {
  match mutation {
    :set_shortlist(id, is_listed) => shortlist.set(user, edit db, edit tx, id, is_listed)
    :add_hours(weekday, from, until) =>
      my_times.add_hours(user, edit db, edit tx, weekday, from, until)
    :add_days_away(first, last) => my_times.add_days_away(user, edit db, edit tx, first, last)
    :remove_entry(id) => my_times.remove(user, edit db, id)
    :set_rest(minutes) => _ = my_times.set_rest(user, edit db, minutes)
    :apply(terms, seen, offer) => applications.apply(edit db, edit tx, terms, seen, offer)
    :withdraw(seen) => applications.withdraw(edit db, edit tx, seen)
    :accept(seen, id) => applicants.accept(user, edit db, edit tx, seen, id)
    :move(seen, id) => applicants.move(user, edit db, edit tx, seen, id)
    :turn_down(seen, reply) => applicants.turn_down(user, edit db, edit tx, seen, reply)
    :record_attendance(seen, did_attend) =>
      applicants.record_attendance(edit db, edit tx, seen, did_attend)
  }
}

fn with_secret(take db: State, owner_id: Str, secret: Secret) -> State {
  match secret {
    :shortlist(study_ids) => db.set_shortlist(owner_id, study_ids)
    :times(saved) => db.set_times(owner_id, saved)
  }

  db
}
