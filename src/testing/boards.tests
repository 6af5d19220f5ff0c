// Builds and reads a board with no server, for tests that try thousands. Rae runs every study, and
// Vic is the volunteer.
import calls { Seen }
import zone
import server/backend { fake_user }
import server/saved_state { Tx }
import ../applications { OwnApplication }
import ../board { StudyPage }
import ../plan { Plan, Step }
import ../roles { Role }
import ../rows/session { Session }
import ../rows/study { Details, Study }
import ../state { Offer, Standing, State, empty_state }
import ./dates { clock, march }
import ./lab { study_details }

pub fn today() -> Moment { march(1).at(clock(12)) }

pub fn utc() -> zone.Zone { zone.Zone.new_utc() }

pub fn tx_of(user_id: Str, now: Moment = today()) -> Tx {
  saved_state.fake_tx(user_id, now, Role.researcher.rank())
}

// ## Building a board

pub fn empty_board() -> State { empty_state() }

// Its title is its id.
pub fn put_study(edit db: State, id: Str, spoilers: List<Text>, minutes: Int = 60) {
  details = Details { ..study_details(id, spoilers), minutes }
  db.studies.insert(id, Study { researcher_id: "rae", details })
}

// The day counts from 1 March, so 0 is yesterday.
pub fn session_at(day: Int, hour: Int = 10, minute: Int = 0, places: Int = 1) -> Session {
  (date, at) = (march(1).plus_days(day - 1) else panic("there's no such day"), clock(hour, minute))
  Session { day: date, time: at, starts: date.at(at), places }
}

// A session's id is its start.
pub fn put_session(edit db: State, id: Str, session: Session) {
  db.sessions.put((id, "{session.starts}"), session)
}

// ## Applying and accepting

pub fn seen(db: State, volunteer: Str, id: Str) -> Seen<Standing> {
  saved = db.own_application(fake_user(volunteer), id) else panic("they haven't applied")
  Seen.of(Standing(volunteer, id, saved))
}

// These three return false if they're refused.
pub fn applies(
  edit db: State,
  volunteer: Str,
  id: Str,
  session_ids: List<Text>,
  now: Moment = today(),
) -> Bool {
  standing = db.own_application(fake_user(volunteer), id).map(it => Standing(volunteer, id, it))
  db.apply(tx_of(volunteer, now), id, Seen.of(standing), Offer { session_ids }, "") catch _ {
    return false
  }

  true
}

pub fn accepts(
  edit db: State,
  volunteer: Str,
  id: Str,
  session_id: Str,
  now: Moment = today(),
) -> Bool {
  if db.own_application(fake_user(volunteer), id) is none { return false }
  db.accept(tx_of("rae", now), seen(db, volunteer, id), session_id) catch _ { return false }
  true
}

// A closed study refuses an application, but may still accept one that's waiting.
pub fn books(
  edit db: State,
  volunteer: Str,
  id: Str,
  session_id: Str,
  now: Moment = today(),
) -> Bool {
  _ = applies(edit db, volunteer, id, [session_id], now)
  accepts(edit db, volunteer, id, session_id, now)
}

// ## What Vic is sent

pub fn plan_of(db: State) -> Plan { plan.mine(fake_user("vic"), db, today(), utc()) }

pub fn study_page_of(db: State, id: Str) -> StudyPage {
  board.study(fake_user("vic"), db, today(), utc(), id)
}

pub fn applications_of(db: State) -> List<OwnApplication> {
  applications.mine(fake_user("vic"), db, today(), utc())
}

// The id of the session that the plan gives a study that isn't booked.
pub fn date_of(step: Step) -> Text? {
  if step.timing is :suggested(slot) | :offered(slot) { slot.id } else { none }
}

// The ids of the studies that it gives one.
pub fn dated_ids(steps: [Step]) -> List<Text> {
  steps.filter(step => date_of(step) is not none).map(step => step.entry.id)
}

pub fn offered_ids(step: Step) -> List<Text> {
  step.entry.application?.offered.map(date => date.slot.id) else []
}
