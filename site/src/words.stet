// How dates, counts and names are put into words.
import locale
import time { Date }
import unicode
import ../../src/calendar { Phase }
import ../../src/kitchen { Details }
import ../../src/people { Person }

pub fn meals(count: Int) -> Text { count.with_noun("meal", "meals") }

// This tells apart two who have the same name.
pub fn full_name(person: Person) -> Text { "{person.name} ({person.email else "no account"})" }

// A browser never breaks a line inside what counts as one letter, and marks or joiners can make a
// whole name count as one. So this puts spaces of no width inside any that's longer than real ones.
pub fn breakable(name: Str) -> Text {
  var shown = ""
  for letter in unicode.graphemes(name) {
    is_overlong = letter.char_count() > 8
    for part in letter.chars {
      shown.push_char(part)
      if is_overlong { shown.add("\u{200b}") }
    }
  }

  shown
}

// Until the kitchen is set up there's nothing to pay, so any currency will do.
pub fn currency(kitchen: Details?) -> Text { kitchen?.currency else "USD" }

// As in "Mon, Mar 1".
pub fn short_day(date: Date) -> Text {
  "{locale.date(date, :short_weekday)}, {locale.date(date, :month_and_day)}"
}

// As in "Monday, Mar 1".
pub fn long_day(date: Date) -> Text {
  "{locale.date(date, :weekday)}, {locale.date(date, :month_and_day)}"
}

pub table phase_label(phase: Phase) -> Str {
  :open       => "Taking orders"
  :closed     => "Orders closed"
  :over       => "Served"
  :called_off => "Called off"
}

pub const mark = "Entered by the organizer"
