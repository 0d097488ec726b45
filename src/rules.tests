// These tests break each rule on purpose. The mutations never do, so nothing else would notice if a
// rule were weakened or removed.
import server/saved_state
import ../share/prices { Price }
import ./helpers { at, march, usual_plan }
import ./rows { Contact, Draw, Kitchen, Payment, Status }

fn sample_state() -> State {
  var sample = State {}
  sample.kitchen = Kitchen {
    name: "Noor Kitchen",
    pickup_place: "",
    how_to_pay: "",
    currency: "USD",
    time_zone: "UTC",
    first_fast: march(1),
  }

  sample.evenings.put(march(1), evening_on(1))
  force_order(edit sample, "ali", meals: 3, asked: 2)
  force_order(edit sample, "bashir", meals: 1, asked: 1)
  sample.gifts.put("1 pledged", gift_from("dawud"))
  sample.gifts.put("2 paid", Gift { ..gift_from("dawud"), is_confirmed: true })
  sample.gifts.put("3 paid", Gift { ..gift_from("farah"), is_confirmed: true })
  sample
}

fn gift_from(household: Str) -> Gift {
  Gift {
    giver: :household(household),
    evening: march(1),
    meals: 2,
    price: 7.50,
    given_at: Moment.epoch(),
  }
}

// Saves an order for March 1, without any of a mutation's checks.
fn force_order(edit db: State, household: Str, meals: Int, asked: Int, is_marked: Bool = false) {
  key = (march(1), household)
  added = meals - (db.orders.get(key)?.meals else 0)
  _ = db.evenings.update(march(1), evening => { evening.ordered += added })
  db.orders.put(key, Order { evening: march(1), meals, placed_at: Moment.epoch() })
  db.requests.put(key, Private(household, Request { asked, by_organizer: is_marked }))
}

fn evening_on(day: Int) -> Evening {
  Evening {
    plan: usual_plan(),
    closes_at: march(day).at(at(12)),
    ends_at: march(day + 1).at(at(0)),
  }
}

table role_of(user_id: Str) -> Role {
  "organizer" => :organizer
  "packer"    => :packer
  else        => :family
}

// Returns the name of the rule that stops `user_id` from making this edit, or "" if none does.
fn broken_rule(user_id: Str, hour: Int = 9, make_edit: fn(edit State)) -> Text {
  broken_from(sample_state(), user_id, hour, make_edit)
}

// `hour` counts from the start of March 1.
fn broken_from(before: State, user_id: Str, hour: Int, make_edit: fn(edit State)) -> Text {
  var after = copy before
  var tx = saved_state.fake_tx(user_id, march(1).at(at(0)) + 1h * hour, role_of(user_id).rank())
  make_edit(edit after)
  saved_state.run_rules(before, after, edit tx)
  if tx.broken_rule is some(broken) { "{broken.text()}" } else { "" }
}

test "only the organizer can set someone else's name" {
  expect broken_rule(each("ali", "organizer"), db => db.names.put("ali", "Ali")) == ""
  expect broken_rule(each("bashir", "packer"), db => db.names.put("ali", "Ali"))
    .contains("someone else's name")
}

test "only the organizer looks after the households that have no account" {
  contact = Private("h", Contact { note: "555-0100" })
  expect broken_rule("organizer", db => db.no_account.put("h", contact)) == ""
  expect broken_rule(each("ali", "packer", "h"), db => db.no_account.put("h", contact))
    .contains("have no account")
}

test "a household isn't removed while it has orders or payments" {
  var before = sample_state()
  for id in ["ali", "payer", "newcomer"] { before.names.put(id, id) }
  payment = Private("payer", Payment { amount: 20, paid_at: Moment.epoch() })
  before.payments.put(("payer", "1"), payment)
  expect broken_from(before, "organizer", 9, db => db.names.remove("newcomer")) == ""
  expect broken_from(before, "organizer", 9, db => db.names.remove(each("ali", "payer")))
    .contains("isn't removed")
}

test "only the organizer sets up the kitchen" {
  expect broken_rule("organizer", db => { db.kitchen = none }) == ""
  expect broken_rule(each("ali", "packer", ""), db => { db.kitchen = none })
    .contains("sets up the kitchen")
}

test "only the organizer plans the evenings" {
  expect broken_rule("organizer", db => db.evenings.put(march(2), evening_on(2))) == ""
  expect broken_rule(each("ali", "packer"), db => db.evenings.put(march(2), evening_on(2)))
    .contains("plans the evenings")
  expect broken_rule("ali", db => {
    _ = db.evenings.update(march(1), it => { it.closes_at += 1h })
  }).contains("plans the evenings")
}

test "an evening's price doesn't change once someone has ordered" {
  expect broken_rule("organizer", db => {
    _ = db.evenings.update(march(1), it => { it.plan.price = 9 })
  }).contains("price doesn't change")
}

fn called_off_evening() -> State {
  var sample = sample_state()
  _ = sample.evenings.update(march(1), it => { it.status = :called_off })
  sample
}

test "an evening that's still called off at its midnight stays so, and keeps that midnight" {
  (hour, is_put_off) = (each(23, 24), each(false, true))
  broken = broken_from(called_off_evening(), "organizer", hour, db => {
    _ = db.evenings.update(march(1), it => if is_put_off {
      it.ends_at += 3h
    } else {
      it.status = :open
    })
  })

  expect if hour == 24 { broken.contains("at its midnight") } else { broken == "" }
}

test "from its midnight on, an evening stays closed while any of its bags is ticked" {
  (hour, is_packed, is_collected) = (each(23, 24), each(false, true), each(false, true))
  var before = sample_state()
  _ = before.evenings.update(march(1), it => { it.status = :closed })
  _ = before.orders.update((march(1), "bashir"), it => {
    it.is_packed = is_packed
    it.is_collected = is_collected
  })

  broken = broken_from(before, "organizer", hour, db => {
    _ = db.evenings.update(march(1), it => { it.status = each(:called_off, :open) })
  })

  is_served = hour == 24 and (is_packed or is_collected)
  expect if is_served { broken.contains("bags is ticked") } else { broken == "" }
}

test "only a family changes its order or its request with no mark, and only until orders close" {
  (meals, asked) = each((4, 2), (3, 3))
  expect broken_rule("ali", db => force_order(edit db, "ali", meals, asked)) == ""
  (user, hour) = each(("ali", 12), ("bashir", 9), ("packer", 9), ("organizer", 9))
  expect broken_rule(user, hour, db => force_order(edit db, "ali", meals, asked))
    .contains("only until orders close")
}

test "only the organizer marks an order, and only until orders close" {
  (meals, asked) = each((4, 2), (3, 3), (3, 2))
  (user, hour) = (each("organizer", "ali", "bashir", "packer"), each(11, 12))
  broken = broken_rule(user, hour, db => force_order(edit db, "ali", meals, asked, is_marked: true))
  expect if user == "organizer" and hour == 11 { broken == "" } else { broken.contains("mark") }
}

test "a family's change has to clear the mark, and lowering has to leave it as it is" {
  (was_marked, is_marked) = (each(false, true), each(false, true))
  var before = sample_state()
  force_order(edit before, "ali", 3, 2, was_marked)
  changed = broken_from(before, "ali", 9, db => force_order(edit db, "ali", 4, 2, is_marked))
  expect (changed == "") == not is_marked
  lowered = broken_from(before, "organizer", 15, db => force_order(edit db, "ali", 1, 1, is_marked))
  expect (lowered == "") == (is_marked == was_marked)
}

type LateSlip = nothing | unmarked | packed | collected | has_order | called_off | midnight

test "a late order is the organizer's, and is new, marked, unticked and on a closed evening" {
  (user, slip) = (each("organizer", "packer", "zed"), each(LateSlip.all))
  var before = if slip is :called_off { called_off_evening() } else { short_evening() }
  if slip is :has_order { force_order(edit before, "zed", 1, 0, is_marked: true) }
  hour = if slip is :midnight { 24 } else { 23 }
  broken = broken_from(before, user, hour, db => {
    force_order(edit db, "zed", 2, 1, is_marked: slip is not :unmarked)
    _ = db.orders.update((march(1), "zed"), order => {
      if slip is not :has_order { order.placed_at = march(1).at(at(0)) + 1h * hour }
      order.is_packed = slip is :packed
      order.is_collected = slip is :collected
    })
  })

  is_allowed = user == "organizer" and slip is :nothing
  expect if is_allowed { broken == "" } else { broken.contains("unless it's a late one") }
}

test "an order's place in line is when it was first entered" {
  expect broken_rule("dawud", db => force_order(edit db, "dawud", 1, 0)).contains("place in line")
  expect broken_rule("ali", db => {
    _ = db.orders.update((march(1), "ali"), it => { it.placed_at += 1h })
  }).contains("place in line")
}

fn force_cancel(edit db: State, household: Str) {
  key = (march(1), household)
  meals = db.orders.get(key)?.meals else panic("they've ordered")
  _ = db.evenings.update(march(1), evening => { evening.ordered -= meals })
  db.orders.remove(key)
  db.requests.remove(key)
}

test "while an evening is called off, a family can only cancel, and only until its midnight" {
  (before, user, hour) = (called_off_evening(), each("ali", "bashir"), each(9, 23, 24))
  canceled = broken_from(before, user, hour, db => force_cancel(edit db, "ali"))
  expect (canceled == "") == (user == "ali" and hour < 24)
  (meals, asked) = each((2, 2), (3, 1))
  expect broken_from(before, user, hour, db => force_order(edit db, "ali", meals, asked))
    .contains("only until orders close")
}

test "the organizer can lower another family's order, and a packer can't" {
  expect broken_rule("organizer", 15, db => force_order(edit db, "ali", 1, 1)) == ""
  expect broken_rule("packer", 15, db => force_order(edit db, "ali", 2, 2))
    .contains("only lower it")
}

test "an order keeps its meals while it's ticked as collected" {
  var before = sample_state()
  _ = before.orders.update((march(1), "ali"), it => { it.is_collected = true })
  expect broken_from(before, "organizer", 15, db => force_order(edit db, "ali", 2, 2))
    .contains("collected")
  expect broken_from(before, "organizer", 15, db => force_cancel(edit db, "ali"))
    .contains("collected")
}

test "a packer can tick another family's order, and a neighbor can't" {
  key = (march(1), "ali")
  expect broken_rule("packer", db => {
    _ = db.orders.update(key, it => { it.is_packed = true })
  }) == ""

  expect broken_rule("bashir", db => {
    _ = db.orders.update(key, it => { it.is_packed = true })
  }) != ""
}

test "an evening's count of meals is the sum of its orders" {
  expect broken_rule("ali", db => {
    _ = db.evenings.update(march(1), it => { it.ordered = 0 })
  }).contains("sum of its orders")
}

test "each order has a request, for no more meals than were ordered" {
  expect broken_rule("ali", db => force_order(edit db, "ali", 3, 4)).contains("has a request")
  expect broken_rule("ali", db => db.requests.remove((march(1), "ali"))).contains("has a request")
}

test "only the organizer confirms a gift" {
  confirmed = Gift { ..gift_from("dawud"), is_confirmed: true }
  expect broken_rule("organizer", db => db.gifts.put("1 pledged", confirmed)) == ""
  expect broken_rule(
    each("dawud", "packer"),
    db => db.gifts.put(each("1 pledged", "new"), confirmed),
  ).contains("confirms a gift")
}

test "a gift stays as it was given, and can only be taken back before it's confirmed" {
  expect broken_rule(each("dawud", "organizer"), db => db.gifts.remove("1 pledged")) == ""
  expect broken_rule("ali", db => db.gifts.remove("1 pledged")).contains("as it was given")
  expect broken_rule("organizer", db => db.gifts.remove("2 paid")).contains("as it was given")
  expect broken_rule("ali", db => db.gifts.put("new", gift_from("dawud")))
    .contains("as it was given")
  expect broken_rule("dawud", db => {
    _ = db.gifts.update("2 paid", it => { it.meals = 9 })
  }).contains("as it was given")
}

test "only the organizer lowers a gift, only one in person, and nothing else about it changes" {
  (user, is_in_person) = (each("organizer", "packer", "dawud"), each(false, true))
  (meals, price) = (each(1, 3), each(Price(7.50), 5))
  var before = sample_state()
  if is_in_person {
    _ = before.gifts.update("2 paid", it => { it.giver = :in_person("Idris") })
  }

  broken = broken_from(before, user, 9, db => {
    _ = db.gifts.update("2 paid", it => {
      it.meals = meals
      it.price = price
    })
  })

  is_allowed = user == "organizer" and is_in_person and meals == 1 and price == 7.50
  expect if is_allowed { broken == "" } else { broken.contains("as it was given") }
}

fn with_price(take sample: State, price: Price) -> State {
  _ = sample.evenings.update(march(1), it => { it.plan.price = price })
  sample
}

test "a new gift is at its evening's price, and never for a free evening" {
  (evening_price, price) = (each(Price(0), 7.50), each(Price(0), 7.50))
  broken = broken_from(with_price(sample_state(), evening_price), "dawud", 9, db => {
    db.gifts.put("new", Gift { ..gift_from("dawud"), price })
  })

  expect if evening_price > 0 and price > 0 {
    broken == ""
  } else {
    broken.contains("evening's price")
  }
}

test "only the organizer records a payment" {
  payment = Private("ali", Payment { amount: 20, paid_at: Moment.epoch() })
  expect broken_rule("organizer", db => db.payments.put(("ali", "1"), payment)) == ""
  expect broken_rule(each("ali", "packer"), db => db.payments.put(("ali", "1"), payment))
    .contains("records a payment")
}

// Closes March 1 with these shares and these draws.
fn force_match(edit db: State, ali: Int, bashir: Int, draws: [(Str, Int)]) {
  _ = db.evenings.update(march(1), it => { it.status = :closed })
  db.requests.put((march(1), "ali"), Private("ali", Request { asked: 2, covered: ali }))
  db.requests.put((march(1), "bashir"), Private("bashir", Request { asked: 1, covered: bashir }))
  for (id, meals) in draws {
    _ = db.gifts.update(id, it => { it.used += meals })
    db.draws.put((march(1), id), Draw { gift_id: id, meals })
  }
}

// The only confirmed gift has two meals, and three are asked for.
fn too_few_gifts() -> State {
  var sample = sample_state()
  sample.gifts.remove("3 paid")
  sample
}

// March 1 has closed, and Ali is one meal short.
fn short_evening() -> State {
  var sample = too_few_gifts()
  force_match(edit sample, 1, 1, [("2 paid", 2)])
  sample
}

// Returns the rule that's broken by such a match.
fn broken_by_match(
  ali: Int,
  bashir: Int,
  draws: [(Str, Int)],
  hour: Int = 12,
  before: State = sample_state(),
) -> Text {
  broken_from(before, "", hour, db => force_match(edit db, ali, bashir, draws))
}

test "a fair match is allowed, but only once it's due" {
  expect broken_by_match(2, 1, [("2 paid", 2), ("3 paid", 1)]) == ""
  expect broken_by_match(1, 1, [("2 paid", 2)], hour: 11).contains("plans the evenings")
}

test "gifts are used oldest first" {
  expect broken_by_match(1, 1, [("2 paid", 1), ("3 paid", 1)]).contains("oldest first")
}

test "a free evening uses no gifts, and nobody is short on it" {
  expect broken_by_match(0, 0, [], before: with_price(sample_state(), 0)) == ""
  expect broken_by_match(
    2,
    1,
    [("2 paid", 2), ("3 paid", 1)],
    before: with_price(sample_state(), 0),
  ).contains("uses no gifts")
}

test "each household gets one covered meal before any gets another" {
  expect broken_by_match(2, 0, [("2 paid", 2)], before: too_few_gifts())
    .contains("before any gets another")
}

test "each gift meal that's used covers exactly one meal" {
  expect broken_by_match(each(0, 2), 1, [("2 paid", 2)], before: too_few_gifts())
    .contains("exactly one meal")
  expect broken_rule("organizer", db => {
    _ = db.gifts.update("2 paid", it => { it.used = 1 })
  }).contains("exactly one meal")
}

test "meals are only covered once orders close" {
  covered = Private("ali", Request { asked: 2, covered: 1 })
  expect broken_rule("ali", db => db.requests.put((march(1), "ali"), covered))
    .contains("only covered once orders close")
}

test "a covered meal stays so unless its evening is called off" {
  status = each(Status.open, :closed, :called_off)
  key = (march(1), "ali")
  var before = sample_state()
  before.requests.put(key, Private("ali", Request { asked: 2, covered: 1 }))
  var after = copy before
  _ = after.evenings.update(march(1), it => { it.status = status })
  after.requests.put(key, Private("ali", Request { asked: 2 }))
  expect cover_lasts(before, after) == (status is :called_off)
}

test "a draw is filed under its own gift" {
  expect broken_from(short_evening(), "organizer", 13, db => {
    db.draws.remove((march(1), "2 paid"))
    db.draws.put((march(1), "1 pledged"), Draw { gift_id: "2 paid", meals: 2 })
  }).contains("exactly one meal")
}

test "an evening that's called off has to give its gifts back" {
  expect broken_from(short_evening(), "organizer", 13, db => {
    _ = db.evenings.update(march(1), it => { it.status = each(:called_off, :open) })
  }).contains("only an evening that has closed")
}

test "rows from an earlier release can't have cover on an evening that's open" {
  var rows = State {}
  rows.evenings.put(march(1), evening_on(1))
  rows.requests.put((march(1), "ali"), Private("ali", Request { asked: 2, covered: 1 }))
  expect not only_closed_evenings_have_cover(State {}, rows)
}

test "an evening can't close short while there's a gift, even if its midnight has passed" {
  hour = each(12, 30)
  expect broken_by_match(0, 0, [], hour).contains("left waiting")
  expect broken_by_match(1, 1, [("2 paid", 2)], hour).contains("left waiting")
  expect broken_by_match(1, 1, [("2 paid", 2)], hour, before: too_few_gifts()) == ""
}

test "a late gift can't be left waiting either, unless it's for another night" {
  (id, day, hour) = (each("1 pledged", "new"), each(1, 2), each(23, 24))
  var before = short_evening()
  before.evenings.put(march(2), evening_on(2))
  gift = Gift { ..gift_from("organizer"), evening: march(day) }
  before.gifts.put("1 pledged", gift)
  broken = broken_from(before, "organizer", hour, db => {
    db.gifts.put(id, Gift { ..gift, is_confirmed: true })
  })

  expect if day == 1 and hour == 23 { broken.contains("left waiting") } else { broken == "" }
}

// ## Moving

type Slip = nothing | has_account | stays | ticks | place | meals | request | mark | cover

test "an order only moves whole, from a household without an account that's then gone" {
  (user, slip) = (each("organizer", "packer", "zed"), each(Slip.all))
  from: OrderKey = (march(1), "ali")
  to: OrderKey = (march(1), "zed")
  var before = short_evening()
  _ = before.orders.update(from, it => { it.is_collected = true })
  if slip is not :has_account {
    before.no_account.put("ali", Private("ali", Contact { note: "" }))
  }

  broken = broken_from(before, user, 13, db => {
    var order = db.orders.get(from) else never
    var request = request_in(db.requests.get(from))
    match slip {
      :ticks => order.is_collected = false
      :place => order.placed_at += 1s
      :meals => order.meals = 2
      :request => request.asked = 3
      :mark => request.by_organizer = true
      :cover => request.covered = 0
      :nothing | :has_account | :stays => {}
    }

    if slip is not :stays { db.no_account.remove("ali") }
    db.orders.remove(from)
    db.requests.remove(from)
    db.orders.put(to, order)
    db.requests.put(to, Private("zed", request))
  })

  expect (broken == "") == (user == "organizer" and slip is :nothing)
}
