// The kinds of row that the server saves. A form shows the message that follows each `where`.
import time

pub type UserName = Text
  where not it.is_blank() and it.char_count() <= 100, "Enter a name of up to 100 characters."

pub type Note = Text where it.char_count() <= 500, "Keep this to 500 characters."

pub type Currency = Text
  where it.size == 3 and it.bytes.all(letter => letter is 'A'..='Z'),
    "Enter three capital letters, such as USD or GBP."

// ## The kitchen

pub data Kitchen {
  name: UserName,
  pickup_place: Note,
  how_to_pay: Note,
  currency: Currency,
  time_zone: Text,
  first_fast: time.Date,  // The first day of Ramadan, from which the evenings are numbered.
}

// ## Evenings

pub type Money = Decimal(2)
pub type Price = Money where 0 <= it <= 1_000_000, "Enter a price from 0 to 1,000,000."
pub type Capacity = Int where 1 <= it <= 10_000, "Enter a number of meals from 1 to 10,000."

// The times are on the kitchen's clock, on the evening's own date. So evenings close in order.
pub data Plan {
  menu: Note,
  price: Price,
  capacity: Capacity,
  closes: time.TimeOfDay,
  pickup: time.TimeOfDay,
}

pub type Status = open | closed | called_off

// `ends_at` is the midnight after it, and `ordered` is the number of meals in its orders.
pub data Evening {
  plan: Plan,
  closes_at: Moment,
  ends_at: Moment,
  status: Status = :open,
  ordered: Int = 0,
} where 0 <= ordered <= plan.capacity
