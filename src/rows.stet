// The kinds of row that the server saves. A form shows the message that follows each `where`.
import time
import server/store
import ../share/limits { most_gift_meals, most_meals }
import ../share/prices { Money, Price }

// The name of a household, of the kitchen or of someone who gave in person.
pub type Name = Text
  where not it.is_blank() and it.char_count() <= 100, "Enter a name of up to 100 characters."

pub type Note = Text where it.char_count() <= 500, "Keep this to 500 characters."

pub type Currency = Text
  where it.size == 3 and it.bytes.all(letter => letter is 'A'..='Z'),
    "Enter three capital letters, such as USD or GBP."

// ## The kitchen

pub data Kitchen {
  name: Name,
  pickup_place: Note,
  how_to_pay: Note,
  currency: Currency,
  time_zone: Text,
  first_fast: time.Date,  // The first day of Ramadan, from which the evenings are numbered.
}

// ## Households

// What's kept about a household that has no account, apart from its name.
pub data Contact { note: Note, is_disabled: Bool = false }

// ## Evenings

pub type Capacity = Int where 1 <= it <= 10_000, "Enter a number of meals from 1 to 10,000."

// The times are on the kitchen's clock, on the evening's own date. So evenings close in order.
pub data Plan {
  menu: Note,
  price: Price,
  capacity: Capacity,
  closes: time.TimeOfDay,
  pickup: time.TimeOfDay,
}

pub fn Plan.is_free(self) -> Bool { prices.is_free(@price) }

pub type Status = open | closed | called_off

// `ends_at` is the midnight after it, and `ordered` is the number of meals in its orders.
pub data Evening {
  plan: Plan,
  closes_at: Moment,
  ends_at: Moment,
  status: Status = :open,
  ordered: Int = 0,
} where 0 <= ordered <= plan.capacity

pub data EveningIndexes { closing: store.Due }

pub EveningIndexes is store.Indexes<time.Date, Evening> {
  fn add_keys(edit self, _date: time.Date, evening: Evening) {
    if evening.status is :open { @closing.add(evening.closes_at) }
  }
}

// ## Orders

pub type Meals = Int where 1 <= it <= most_meals, "Order from 1 to 30 meals."
pub type MealsOrNone = Int where 0 <= it <= most_meals, "Enter a number from 0 to 30."

// An evening and a household's id, which is its account's if it has one.
pub type OrderKey = (time.Date, Text)

// Packers see this row, so nothing in it may depend on a request.
pub data Order {
  evening: time.Date,
  meals: Meals,
  placed_at: Moment,
  is_packed: Bool = false,
  is_collected: Bool = false,
}

pub data OrderIndexes { household: store.Index<Text> }

pub OrderIndexes is store.Indexes<OrderKey, Order> {
  fn add_keys(edit self, key: OrderKey, _order: Order) { @household.add(key.1) }
}

// How many of an order's meals the family asked to have covered, and how many have been. Every
// order has one, even if it asks for none, so that having one says nothing.
//
// `by_organizer` is the order's mark. It's here since packers mustn't learn of it, and since the
// organizer sets it by changing just the request. So is `saved_at`, which is when the order was
// last placed or changed, or none if an earlier release did that.
pub data Request {
  asked: MealsOrNone,
  covered: MealsOrNone = 0,
  by_organizer: Bool = false,
  saved_at: Moment? = none,
} where covered <= asked

// Nobody is short on a free evening, so a request there counts for no more than it has had.
pub fn Request.meals_wanted(self, plan: Plan) -> MealsOrNone {
  if plan.is_free() { @covered } else { @asked }
}

// ## Gifts

pub type GiftMeals = Int where 1 <= it <= most_gift_meals, "Give from 1 to 500 meals."

// A gift is from an account, or from someone who handed the money to the organizer.
pub type Giver = household(id: Text) | in_person(name: Name)

// `evening` is the first on which it may be used, and `price` is what each of its meals costs.
pub data Gift {
  giver: Giver,
  evening: time.Date,
  meals: GiftMeals,
  price: Price,
  given_at: Moment,
  is_confirmed: Bool = false,
  used: Int = 0,
} where 0 <= used <= meals and (is_confirmed or used == 0)

pub fn Gift.amount(self) -> Money { Money(@price) * @meals }

pub fn Gift.unused(self) -> Size { @meals - @used }

pub fn Gift.is_usable_on(self, date: time.Date) -> Bool {
  @is_confirmed and @evening <= date and @used < @meals
}

pub data GiftIndexes { household: store.Index<Text>, unpaid: store.Index<Text> }

pub GiftIndexes is store.Indexes<Text, Gift> {
  fn add_keys(edit self, _id: Text, gift: Gift) {
    :household(id) = gift.giver else return
    @household.add(id)
    if not gift.is_confirmed { @unpaid.add(id) }
  }
}

// How many of a gift's meals one evening used. Nothing ties a gift to the household that it fed.
pub data Draw { gift_id: Text, meals: GiftMeals }

// ## Payments

// An amount below zero is money that was handed back.
pub type Amount = Money
  where it != 0 and -1_000_000_000 <= it <= 1_000_000_000, "Enter an amount other than 0."

// What a family has paid toward its own meals. Paying less than its orders cost would give a family
// away, so these are private too.
pub data Payment { amount: Amount, paid_at: Moment }
