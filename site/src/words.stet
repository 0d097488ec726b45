// How dates and counts are put into words.
import locale
import time { Date }
import ../../src/calendar { Phase }

pub fn meals(count: Int) -> Text { count.with_noun("meal", "meals") }

// As in "Mon, Mar 1".
pub fn short_day(date: Date) -> Text {
  "{locale.date(date, :short_weekday)}, {locale.date(date, :month_and_day)}"
}

// As in "Monday, Mar 1".
pub fn long_day(date: Date) -> Text {
  "{locale.date(date, :weekday)}, {locale.date(date, :month_and_day)}"
}

pub table phase_label(phase: Phase) -> Str {
  :open       => "Taking orders"
  :closed     => "Orders closed"
  :over       => "Served"
  :called_off => "Called off"
}
