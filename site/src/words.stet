// How dates, counts and names are put into words.
import locale
import time { Date }
import ../../src/calendar { Phase }
import ../../src/kitchen { Details }
import ../../src/people { Person }

pub fn meals(count: Int) -> Text { count.with_noun("meal", "meals") }

// This tells apart two who have the same name.
pub fn full_name(person: Person) -> Text { "{person.name} ({person.email else "no account"})" }

// Until the kitchen is set up there's nothing to pay, so any currency will do.
pub fn currency(kitchen: Details?) -> Text { kitchen?.currency else "USD" }

// As in "Mon, Mar 1".
pub fn short_day(date: Date) -> Text {
  "{locale.date(date, :short_weekday)}, {locale.date(date, :month_and_day)}"
}

// As in "Monday, Mar 1".
pub fn long_day(date: Date) -> Text {
  "{locale.date(date, :weekday)}, {locale.date(date, :month_and_day)}"
}

pub table phase_label(phase: Phase) -> Str {
  :open       => "Taking orders"
  :closed     => "Orders closed"
  :over       => "Served"
  :called_off => "Called off"
}

pub const mark = "Entered by the organizer"
