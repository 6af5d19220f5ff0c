// The mail that tells a volunteer that they've been booked, moved, declined or canceled.
import error
import json { Json }
import smtp
import server/backend { Tx, User }
import server/jobs
import server/mail
import ./mail_settings { Mailer }
import ./rows/application { Application }
import ./rows/session { Session }
import ./state { State, database }

data Letter { to: Text, subject: Text, text: Text }

Letter is Json { is_saved = true }

data Letters {}

Letters is jobs.Queue {
  name = "answers"
  Value = Letter
}

// Call this in the change that answers the application, so that a crash can't lose the mail.
pub fn add(user: User, db: State, edit tx: Tx, study_id: Str, volunteer_id: Str) {
  add_about(db, edit tx, study_id, volunteer_id, db.applicant(user, study_id, volunteer_id))
}

// The same, for an application that may no longer be the volunteer's current one.
pub fn add_about(db: State, edit tx: Tx, study_id: Str, volunteer_id: Str, answered: Application) {
  replace_unsent(edit tx, study_id, volunteer_id, letter(db, study_id, answered))
}

// The same, for a booking that has just been moved from this session.
pub fn add_move(
  user: User,
  db: State,
  edit tx: Tx,
  study_id: Str,
  volunteer_id: Str,
  from: Session,
) {
  (moved, details) = (db.applicant(user, study_id, volunteer_id), db.study(study_id).details)
  to = db.session_of(study_id, moved) else panic("a booking has a session")
  news =
    "Your booking for “{details.title}” {when_it_is(from)} has moved. It's now {when_it_is(to)}."
  replace_unsent(edit tx, study_id, volunteer_id, Letter {
    to: moved.email,
    subject: "Your booking has moved",
    text: "{news}\nWhere: {details.place}",
  })
}

fn replace_unsent(edit tx: Tx, study_id: Str, volunteer_id: Str, newer: Letter) {
  drop_unsent(edit tx, study_id, volunteer_id)
  Letters {}.add(edit tx, owner(study_id, volunteer_id), newer)
}

// An answer that's still waiting to go out would mislead once the application has changed.
pub fn drop_unsent(edit tx: Tx, study_id: Str, volunteer_id: Str) {
  Letters {}.remove_for(edit tx, owner(study_id, volunteer_id))
}

fn owner(study_id: Str, volunteer_id: Str) -> Text { "{volunteer_id} {study_id}" }

fn letter(db: State, study_id: Str, answered: Application) -> Letter {
  details = db.study(study_id).details
  when = db.session_of(study_id, answered).map(session => when_it_is(session)) else ""
  (subject, news) = match answered.status {
    :accepted =>
      ("You're booked", "You're booked for “{details.title}” {when}.\nWhere: {details.place}")
    :canceled if answered.session_id is none =>
      ("Your application is canceled", "Your application to “{details.title}” is canceled.")
    :canceled =>
      ("Your booking is canceled", "Your booking for “{details.title}” {when} is canceled.")
    else => ("About your application", "Your application to “{details.title}” was declined.")
  }

  text = if answered.reply.is_blank() { news } else { "{news}\n\n{answered.reply}" }
  Letter { to: answered.email, subject, text }
}

fn when_it_is(session: Session) -> Text {
  "on {session.day} at {session.time.hour.zero_pad(2)}:{session.time.minute.zero_pad(2)}"
}

// A letter that's under way can't be called back, so a newer one with the same owner waits for it.
// With the usual eight at a time, a few slow letters would hold up everyone's. This is more than
// a canceled session sends.
const sending: jobs.Options = jobs.Options { max_concurrent_per_owner: 1, max_concurrent: 128 }

// Sends the letters until the server stops. account_mail logs what's wrong with the settings.
pub fn send_letters() {
  (mailer, site_url) = (mail_settings.mailer(), mail_settings.site_url()) catch _ { return }
  Letters {}.run_calls(database, :one_peer, job => send(mailer, site_url, job), options: sending)
}

fn send(mailer: Mailer, site_url: Href, job: jobs.Job<Letter>) {
  address = smtp.Address.parse_international(job.value.to)
    else fail jobs.give_up(error.other("a volunteer's address can't be mailed"))
  link: Href = "{site_url}/sessions"
  message = smtp.Mail {
    sender: smtp.Mailbox { name: "Which Study First", address: mailer.sender },
    to: [smtp.Mailbox { name: "", address }],
    subject: job.value.subject,
    text: "{job.value.text}\n\nAll your sessions are at {link}\n",
  }

  jobs.require_sent(mail.try_send_smtp(mailer.relay, job.idempotency_key, message))
}
