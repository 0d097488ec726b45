// The kinds of row that the server saves. A form shows the message that follows each `where`.
import time

pub type UserName = Text
  where not it.is_blank() and it.char_count() <= 100, "Enter a name of up to 100 characters."

pub type Note = Text where it.char_count() <= 500, "Keep this to 500 characters."

pub type Currency = Text
  where it.size == 3 and it.bytes.all(letter => letter is 'A'..='Z'),
    "Enter three capital letters, such as USD or GBP."

// ## The kitchen

pub data Kitchen {
  name: UserName,
  pickup_place: Note,
  how_to_pay: Note,
  currency: Currency,
  time_zone: Text,
  first_fast: time.Date,  // The first day of Ramadan, from which the evenings are numbered.
}
