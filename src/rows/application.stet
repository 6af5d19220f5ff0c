// A volunteer's application to a study, as it's saved, and the steps that it may take.
import server/store
import /share/money { Money }
import ./study { Note }

pub type Status = waiting | accepted | attended | missed | declined | withdrawn | canceled

// A volunteer offers the dates that they can make, and the researcher accepts them for one.
pub data Application {
  status: Status = :waiting,
  // This goes up each time that they apply, so that an answer to an earlier try can be refused.
  attempt: Int = 1,
  applied_at: Moment,
  offered: List<Text>,
  // The session that they were accepted for. It stays if that's called off, to say which it was.
  session_id: Text? = none,
  // How often the booking has been moved, so that even moving it there and back is a change.
  moves: Int = 0,
  pay: Money,
  email: Text,
  note: Note,
  reply: Note = "",
}

pub data ApplicationIndexes { study: store.Index<Text>, place: store.Index<(Text, Text)> }

// An application's key is its volunteer and its study. A place's is its study and its session.
pub ApplicationIndexes is store.Indexes<(Text, Text), Application> {
  fn add_keys(edit self, key: (Text, Text), row: Application) {
    @study.add(key.1)
    if row.status is :accepted | :attended | :missed and row.session_id is some(id) {
      @place.add((key.1, id))
    }
  }
}

// An application that has made way for another to the same study. It spoils nothing and pays
// nothing.
pub type Ended = Application where it.status is :missed | :declined | :withdrawn | :canceled

pub data EndedIndexes { study: store.Index<Text> }

// Its key is its volunteer, its study and its attempt.
pub EndedIndexes is store.Indexes<(Text, Text, Int), Ended> {
  fn add_keys(edit self, key: (Text, Text, Int), _row: Ended) { @study.add(key.1) }
}

pub type Party = volunteer | researcher

// Who may take an application from one status to another. `has_begun` is about its session.
pub table may_change_status(by: Party, from: Status, to: Status, has_begun: Bool) -> Bool {
  :volunteer  | :accepted or :attended            | :waiting               | _     => false
  :volunteer  | _                                 | :waiting               | _     => true
  :volunteer  | :waiting                          | :withdrawn             | _     => true
  :volunteer  | :accepted                         | :withdrawn             | false => true
  :researcher | :waiting                          | :accepted or :declined | _     => true
  :researcher | :accepted                         | :accepted or :canceled | false => true
  :researcher | :accepted or :attended or :missed | :attended or :missed   | true  => true
  _           | _                                 | _                      | _     => false
}

// Volunteers can't book themselves in or say that they came.
claim every from: Status {
  every to: Status {
    every has_begun: Bool {
      if may_change_status(:volunteer, from, to, has_begun) { to is :waiting | :withdrawn }
    }
  }
}

// Once a session has begun, only its researcher's word that they missed it can take it off a
// volunteer's record. Otherwise someone who has seen a trick could pass for a newcomer.
claim every by: Party {
  every to: Status {
    if may_change_status(by, :accepted, to, true) or may_change_status(by, :attended, to, true) {
      by is :researcher and to is :attended | :missed
    }
  }
}
