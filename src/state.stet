// What the server saves, and the rules that every change has to follow. Rows are held in memory,
// and each change is synced to a log on disk before the reply is sent.
part access
part answering
part applying
part calendar
part correcting
part facts
part rules
part visits

import calls { Seen }
import time
import zone
import server/backend { User }
import server/members
import server/private_rows { Private }
import server/saved_state { Tx }
import server/store
import /share/money { Money }
import ./planning/clash { Visit }
import ./planning/diary { Diary }
import ./roles { Role }
import ./rows/application {
  Application, ApplicationIndexes, Ended, EndedIndexes, Party, Status, may_change_status,
}
import ./rows/session { Session }
import ./rows/study { Note, Study }
import ./rows/times { Times }

pub type UserName = Text
  where not it.is_blank() and it.char_count() <= 100, "Enter a name of up to 100 characters."

pub data Shortlist { study_ids: List<Text> }

pub type State {
  pub names: store.Table<Text, UserName> = store.Table(),            // by user id
  pub studies: store.Table<Text, Study> = store.Table(),             // by id
  pub sessions: store.Table<(Text, Text), Session> = store.Table(),  // by study and id

  // These are by user id. Other modules can't even tell who has one.
  shortlists: store.Table<Text, Private<Shortlist>> = store.Table(),
  times: store.Table<Text, Private<Times>> = store.Table(),

  // These are by volunteer and study, so nobody can be booked twice for one study. Other modules
  // only get them through access.stet.
  applications: store.Table<(Text, Text), Application, store.InMemory, ApplicationIndexes> =
    store.Table(),

  // A missed session is set aside here when its volunteer applies again. If it's corrected to
  // "came", it changes places with their application, so the one that counts is always in the table
  // above.
  ended: store.Table<(Text, Text, Int), Ended, store.InMemory, EndedIndexes> = store.Table(),
}

pub State is store.Tables

pub const database = saved_state.Database<State>.new()

// Users sign in with an email address that they've shown is theirs. Their session is in a cookie.
pub const store_options: saved_state.Options = saved_state.Options {
  members: members.Options {
    token_transport: :cookie,
    names: :confirmed_emails,
    top_role: Role.admin.rank(),  // This lets one admin remove another who has left.
  },
}

pub State is saved_state.Stored {
  keeps_members = true
  keeps_jobs = true
  staff_role = Role.admin.rank()  // Only an admin may call an export that takes `Staff`.

  // This runs after every change, and nothing is saved if a rule is broken. Each `proved require`
  // shows that no mutation can break its rule. rules.stet spells them out.
  fn rules(before: State, after: State, edit tx: Tx) {
    // A new table won't compile until it's listed here.
    State { names, studies: _, sessions: _, shortlists, times, applications: _, ended: _ } = after

    only_own_name = names.all_changes(before.names, (member_id, _, _) => member_id == tx.user_id)
    tx.guard_rule(
      "only an admin can set someone else's name",
      only_own_name or tx.role >= Role.admin.rank(),
    )

    only_own_shortlist = shortlists.all_changes(before.shortlists, (owner_id, _, row) => {
      owner_id == tx.user_id and (row?.owner else owner_id) == owner_id
    })

    kept_shortlists = tx.keeps_rule("only its owner changes a shortlist", only_own_shortlist)
    proved require kept_shortlists

    only_own_times = times.all_changes(before.times, (owner_id, _, row) => {
      owner_id == tx.user_id and (row?.owner else owner_id) == owner_id
    })

    kept_own_times = tx.keeps_rule("only their owner changes someone's times", only_own_times)
    proved require kept_own_times

    kept_studies = tx.keeps_rule(
      "a study is only changed by its researcher or closed and reopened by an admin, and is never deleted",
      only_own_studies(before, after, tx),
    )
    proved require kept_studies

    kept_closings = tx.keeps_rule(
      "only an admin undoes an admin's closing, and only while its researcher can answer applicants",
      closings_stick(before, after, tx),
    )
    proved require kept_closings

    kept_lengths = tx.keeps_rule(
      "a study is never made longer than those who are waiting or still to finish agreed to",
      keeps_agreed_lengths(before, after, tx.now),
    )
    proved require kept_lengths

    kept_sessions = tx.keeps_rule(
      "a session is only changed by its researcher, before it begins, and keeps its day and time",
      only_own_sessions(before, after, tx),
    )
    proved require kept_sessions

    kept_places = tx.keeps_rule(
      "a session isn't shrunk or canceled from under the people who are booked for it",
      sessions_hold_their_bookings(before, after),
    )
    proved require kept_places

    kept_applications = tx.keeps_rule(
      "an application only takes the steps that its volunteer or its researcher may take",
      only_allowed_changes(before, after, tx),
    )
    proved require kept_applications

    kept_moves = tx.keeps_rule(
      "a move changes a booking's date and nothing else, and is counted",
      moves_keep_the_booking(before, after),
    )
    proved require kept_moves

    kept_record = tx.keeps_rule(
      "a session that has begun stays on its volunteer's record, with its date and pay",
      keeps_the_record(before, after, tx.now),
    )
    proved require kept_record

    kept_ended = tx.keeps_rule(
      "an application is only set aside by applying again, or by correcting another to came",
      only_displaced_are_ended(before, after),
    )
    proved require kept_ended

    kept_order = tx.keeps_rule(
      "no acceptance puts a spoiler on or before the day of a study that it spoils",
      all_acceptances(before, after, (volunteer, study) => after.is_in_order(volunteer, study)),
    )
    proved require kept_order

    kept_apart = tx.keeps_rule(
      "nobody is accepted for two sessions at the same time",
      all_acceptances(before, after, (volunteer, study) => after.is_free_then(volunteer, study)),
    )
    proved require kept_apart

    kept_accounts = tx.keeps_rule(
      "nobody is accepted while their account is disabled",
      all_acceptances(before, after, (volunteer, _) => tx.members.get(volunteer)?.disabled != true),
    )
    proved require kept_accounts

    kept_dates = tx.keeps_rule(
      "an acceptance is for a date that was offered, is still to come and has a place",
      all_acceptances(
        before,
        after,
        (volunteer, study) => after.is_bookable(volunteer, study, tx.now),
      ),
    )
    proved require kept_dates
  }
}
