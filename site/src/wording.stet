// How amounts, dates and names are put into words, so that every screen agrees.
import locale
import /share/money { Money, currency }
import ../../src/rows/study { Topic }

// Whole amounts leave out their cents.
pub fn pay(amount: Money) -> Text {
  locale.money(amount, currency, decimals: if amount.units % 100 == 0 { 0 } else { 2 })
}

pub table topic(of: Topic) -> Str {
  :depth     => "Depth and size"
  :motion    => "Motion"
  :color     => "Color and light"
  :attention => "Attention"
  :body      => "Body and hands"
  :space     => "Finding your way"
}
