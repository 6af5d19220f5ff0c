// A study, as it's saved. A form shows the message that follows each `where`.
import /share/money { Money }

pub type Title = Text
  where not it.is_blank() and it.char_count() <= 80, "Enter a title of up to 80 characters."

pub type Summary = Text
  where not it.is_blank() and it.char_count() <= 2_000, "Describe it in up to 2,000 characters."

pub type Place = Text
  where not it.is_blank() and it.char_count() <= 120, "Say where, in up to 120 characters."

pub type Note = Text where it.char_count() <= 500, "Keep this to 500 characters."
pub type Minutes = Int where 5 <= it <= 480, "A session lasts from 5 to 480 minutes."
pub type Pay = Money where 0.01 <= it <= 10_000.00, "Enter an amount from 0.01 to 10,000."
pub type Topic = depth | motion | color | attention | body | space

// All that a researcher writes about a study. Everyone who is signed in may read it.
pub data Details {
  title: Title,
  topic: Topic = :depth,
  summary: Summary,
  requirements: Note = "",
  contact: Note = "",
  place: Place,
  minutes: Minutes,
  pay: Pay,
  // The ids of the studies that would give away this one's trick.
  spoilers: List<Text> = [],
}

// A closed study takes no more applications. It stays, since it may have spoiled someone.
pub data Study {
  researcher_id: Text,
  details: Details,
  is_open: Bool = true,
  // Only an admin can then reopen it.
  is_closed_by_admin: Bool = false,
} where not (is_open and is_closed_by_admin)

pub fn Study.closed_by_admin(self) -> Study {
  Study { ..self, is_open: false, is_closed_by_admin: true }
}
