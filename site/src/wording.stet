// How amounts, dates and names are put into words, so that every screen agrees.
import locale
import time
import /share/money { Money, currency }
import ../../src/applications { OpenDate, Slot }
import ../../src/roles { Role }
import ../../src/rows/application { Status }
import ../../src/rows/study { Topic }
import ../../src/warnings { Loss }

// Whole amounts leave out their cents.
pub fn pay(amount: Money) -> Text {
  locale.money(amount, currency, decimals: if amount.units % 100 == 0 { 0 } else { 2 })
}

pub fn total_pay(amounts: [Money]) -> Text { pay(Money.units(amounts.sum(it => it.units))) }

var this_year = time.date(Clock.now()).year

pub fn is_this_year(date: time.Date) -> Bool { date.year == @this_year }

// Such as "Mar 4", or "Mar 4, 2028" if that isn't this year.
pub fn short_day(date: time.Date) -> Text {
  locale.date(date, if is_this_year(date) { :month_and_day } else { :medium })
}

// Such as "Thu, Mar 4".
pub fn day(date: time.Date) -> Text { "{locale.date(date, :short_weekday)}, {short_day(date)}" }

pub fn when(date: time.Date, of_day: time.TimeOfDay) -> Text {
  "{day(date)} at {locale.time(of_day)}"
}

pub fn slot(of: Slot) -> Text { when(of.day, of.time) }

// Such as “Doors” and “Rooms”.
pub fn titles(all: [Text]) -> Text { locale.list(all.map(title => "“{title}”")) }

// Ends a sentence about a date, such as one that begins with "This".
pub fn warning(loss: Loss, studies: [Text]) -> Text {
  match loss {
    :every_date => "would leave no date for {titles(studies)}."
    :offered_dates => "would rule out every date that you offered for {titles(studies)}."
  }
}

// Each reason why some of these dates don't suit the volunteer, with a list of those dates.
pub fn unsuitable_dates(dates: [OpenDate]) -> Map<Text, Text> {
  var by_reason = Map<Text, List<Text>>()
  for date in dates {
    if date.unsuitable is some(why) { by_reason.get_or_insert(why, []).push(slot(date.slot)) }
  }

  Map.of(by_reason.keys(), why => (why, locale.list(by_reason[why])))
}

// What a volunteer is told about the researcher, wherever they can apply.
pub const clash_notice =
  "They can see whether a date clashes with your other studies, and may be able to work out which."

pub table role(of: Role) -> Str {
  :volunteer  => "Volunteer"
  :researcher => "Researcher"
  :admin      => "Admin"
}

pub table status(of: Status) -> Str {
  :waiting   => "Applied"
  :accepted  => "Booked"
  :attended  => "Took part"
  :missed    => "Missed"
  :declined  => "Declined"
  :withdrawn => "Withdrawn"
  :canceled  => "Canceled"
}

pub table topic(of: Topic) -> Str {
  :depth     => "Depth and size"
  :motion    => "Motion"
  :color     => "Color and light"
  :attention => "Attention"
  :body      => "Body and hands"
  :space     => "Finding your way"
}
