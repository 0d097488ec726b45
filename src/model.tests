// Plays generated steps on the real server and on a plain model of NOTES.md, and compares them
// after each one. The model hands out a ticket for each gift meal, and shares no code with the
// server.
import calls { Edit, ExportCall, Seen }
import server/scenarios { TestClient, kill, start, wait }
import ../share/prices { Money }
import ./bills
import ./calendar { Phase }
import ./calling_off { Reversal }
import ./gift_book
import ./gifts
import ./helpers {
  add_household, at, entering, entering_late, give, id_of, joined, lower, lowering, march,
  moving_into, open_kitchen, ordering, pay, reentering, set_time_zone, signed_in, usual_plan,
}
import ./ledger
import ./main { play }
import ./office { OrderLine, Report }
import ./order_taking
import ./orders { Choice, Offer }
import ./packing
import ./planning
import ./rows { Plan }
import ./people

with scenarios

// The household that has no account. When it's moved into a family's, a new one takes its name.
const caller = 3

// These are small, so that steps often meet on the same row.
type Day = Int where 1 <= it <= 3
type Family = Int where 0 <= it <= 2
type Household = Int where 0 <= it <= caller
type Few = Int where 0 <= it <= 3
type Some = Int where 1 <= it <= 3
type Hour = Int where 3 <= it <= 17

// `lag` is how many hours its clocks are behind New York's.
table Zone    | id: Str               | lag: Int {
  london      | "Europe/London"       | -5
  new_york    | "America/New_York"    | 0
  los_angeles | "America/Los_Angeles" | 3
}

// Every order is for four meals until it's lowered. A gift is named by how far it is from the
// newest.
type Step =
  | ask(Day, Family, Few)
  | cancel(Day, Family)
  | enter(Day, Household, Few)
  | enter_from(Day, Household, Few)  // that evening and all the later ones
  | enter_late(Day, Household, Few)
  | cancel_for(Day, Household)
  | move_into(Family)
  | pay(Household)
  | lower(Day, Household, Few)
  | set_packed(Day, Household, Bool)
  | set_collected(Day, Household, Bool)
  | disable_and_enable(Household)
  | give(Day, Some)
  | record(Some)
  | lower_gift(Few, Few)
  | confirm(Few)
  | undo_confirming(Few)
  | close(Day)
  | call_off(Day)
  | bring_back(Day)
  | set_closing(Day, Hour)
  | set_free(Day, Bool)
  | set_zone(Zone)
  | let_time_pass
  | outage

// ## The model

type Stage = open | closed | called_off | removed

// `closes` is an hour on the kitchen's clock. An evening stays due once that has come, even while
// it's called off. It's missed for good if it's ever called off when its midnight has come.
data ModelEvening {
  stage: Stage = :open,
  closes: Int = 12,
  is_due: Bool = false,
  is_missed: Bool = false,
  is_free: Bool = false,
}

data ModelOrder {
  day: Int,
  family: Int,
  meals: Int,
  asked: Int,
  is_marked: Bool,
  is_packed: Bool = false,
  is_collected: Bool = false,
}

data ModelGift { day: Int, meals: Int, is_confirmed: Bool, is_in_person: Bool = false }
data Ticket { gift: Int, day: Int, family: Int }

// `hour` counts from the midnight before March 1 in New York. Orders and gifts are in the order
// that they were made.
data Model {
  hour: Int = 4,
  zone: Zone = :new_york,
  evenings: List<ModelEvening> = List.filled(3, ModelEvening {}),
  orders: List<ModelOrder> = [],
  gifts: List<ModelGift> = [],
  tickets: List<Ticket> = [],
  dollars_paid: List<Int> = List.filled(4, 0),
}

fn Model.stage(self, day: Int) -> Stage { @evenings[day - 1].stage }

// Whether the kitchen's clock has reached this hour of that day.
fn Model.has_reached(self, day: Int, hour: Int) -> Bool {
  @hour - @zone.lag >= 24 * (day - 1) + hour
}

fn Model.phase(self, day: Int) -> Phase {
  match @stage(day) {
    :open => :open
    :closed => if @has_reached(day, 24) { :over } else { :closed }
    :called_off | :removed => :called_off
  }
}

fn Model.is_free(self, day: Int) -> Bool { @evenings[day - 1].is_free }

fn Model.takes_gifts(self, day: Int) -> Bool {
  @phase(day) is :open | :closed and not @is_free(day)
}

fn Model.may_cancel(self, day: Int) -> Bool {
  @stage(day) is :open | :called_off and not @evenings[day - 1].is_missed
}

fn Model.covered(self, day: Int, family: Int) -> Int {
  @tickets.count(it => it.day == day and it.family == family)
}

fn Model.used(self, gift: Int) -> Int { @tickets.count(it => it.gift == gift) }

fn Model.find_order(self, day: Int, family: Int) -> Size? {
  @orders.find_where(it => it.day == day and it.family == family)
}

fn Model.save_order(edit self, day: Int, family: Int, wanted: Int, is_marked: Bool) {
  asked = if @is_free(day) { 0 } else { wanted }
  order = ModelOrder { day, family, meals: 4, asked, is_marked }
  if @find_order(day, family) is some(i) { @orders[i] = order } else { @orders.push(order) }
}

fn Model.owed(self, family: Int) -> Money {
  billed =
    @orders.filter(it => it.family == family and @stage(it.day) is :closed and not @is_free(it.day))
  meals = billed.sum(order => order.meals - @covered(order.day, family))
  Money(7.50) * meals - Money(1) * @dollars_paid[family]
}

// For an evening that's over and has orders, this calls it off in a copy of the model, and sees
// what has gone from the bills and how many tickets have come back.
fn Model.reversal(self, day: Int) -> Reversal? {
  if @phase(day) is not :over or not @orders.any(it => it.day == day) { return none }
  var future = copy self
  future.evenings[day - 1].stage = :called_off
  Reversal {
    cleared: [0, 1, 2, caller].sum(family => @owed(family) - future.owed(family)),
    gift_meals: @tickets.count(it => it.day == day),
  }
}

// Returns whether the step is allowed.
fn Model.take_step(edit self, step: Step) -> Bool {
  match step {
    :ask(day, family, asked) => {
      if @stage(day) is not :open { return false }
      @save_order(day, family, asked, is_marked: false)
    }
    :enter(day, family, asked) => {
      if @stage(day) is not :open { return false }
      @save_order(day, family, asked, is_marked: true)
    }
    :enter_from(first, family, asked) => {
      for day in first..=3 {
        if @stage(day) is not :open or @find_order(day, family) is not none { return false }
      }

      for day in first..=3 { @save_order(day, family, asked, is_marked: true) }
    }
    :enter_late(day, family, asked) => {
      if @phase(day) is not :closed or @find_order(day, family) is not none { return false }
      var trial = copy self
      trial.save_order(day, family, asked, is_marked: true)
      trial.hand_out_tickets(day)
      if not trial.is_fair(day) { return false }
      @save_order(day, family, asked, is_marked: true)
    }
    :cancel_for(day, family) => {
      i = @find_order(day, family) else return false
      if @stage(day) is not :open { return false }
      _ = @orders.remove(i)
    }
    :move_into(family) => {
      if @orders.any(it => it.family == caller and @find_order(it.day, family) is not none) {
        return false
      }

      for edit order in @orders {
        if order.family == caller { order.family = family }
      }

      for edit ticket in @tickets {
        if ticket.family == caller { ticket.family = family }
      }

      @dollars_paid[family] += @dollars_paid[caller]
      @dollars_paid[caller] = 0
    }
    :pay(family) => @dollars_paid[family] += 1
    :cancel(day, family) => {
      i = @find_order(day, family) else return false
      if not @may_cancel(day) { return false }
      _ = @orders.remove(i)
    }
    :lower(day, family, meals) => {
      i = @find_order(day, family) else return false
      if @orders[i].is_collected { return false }
      if not (@covered(day, family) <= meals < @orders[i].meals) { return false }
      asked = min(@orders[i].asked, meals)
      @orders[i] = ModelOrder { ..@orders[i], meals, asked, is_packed: false }
      @orders.retain(order => order.meals > 0)
    }
    :set_packed(day, family, is_packed) => {
      i = @find_order(day, family) else return false
      if @stage(day) is not :closed { return false }
      @orders[i].is_packed = is_packed
    }
    :set_collected(day, family, is_collected) => {
      i = @find_order(day, family) else return false
      if @stage(day) is not :closed { return false }
      @orders[i].is_collected = is_collected
    }
    :disable_and_enable(family) => {
      canceled = [1, 2, 3].filter(day => @may_cancel(day))
      @orders.retain(order => order.family != family or not canceled.has(order.day))
    }
    :give(day, meals) => {
      if not @takes_gifts(day) { return false }
      @gifts.push(ModelGift { day, meals, is_confirmed: false })
    }
    :record(meals) => {
      day = [1, 2, 3].first_where(it => @takes_gifts(it)) else return false
      @gifts.push(ModelGift { day, meals, is_confirmed: true, is_in_person: true })
    }
    :lower_gift(back, meals) => {
      if back >= @gifts.size { return false }
      i = @gifts.size - 1 - back
      if not @gifts[i].is_in_person or meals == 0 { return false }
      if not (@used(i) <= meals < @gifts[i].meals) { return false }
      @gifts[i].meals = meals
    }
    :confirm(back) => {
      if back >= @gifts.size { return false }
      @gifts[@gifts.size - 1 - back].is_confirmed = true
    }
    :undo_confirming(back) => {
      if back >= @gifts.size or @used(@gifts.size - 1 - back) > 0 { return false }
      @gifts[@gifts.size - 1 - back].is_confirmed = false
    }
    :close(day) => {
      if [1, 2, 3].first_where(it => @stage(it) is :open) != day { return false }
      @evenings[day - 1].is_due = true
    }
    :call_off(day) => {
      if @stage(day) is :removed { return false }
      if @orders.any(order => order.day == day and order.is_collected) { return false }
      is_packed = @orders.any(order => order.day == day and order.is_packed)
      if is_packed and @phase(day) is :over { return false }
      has_orders = @orders.any(order => order.day == day)
      @evenings[day - 1].stage = if has_orders { :called_off } else { :removed }
      @tickets.retain(ticket => ticket.day != day)
    }
    :bring_back(day) => {
      if @stage(day) is :removed or @evenings[day - 1].is_missed { return false }
      if @stage(day) is :called_off { @evenings[day - 1].stage = :open }
    }
    :set_closing(day, hour) => {
      if @stage(day) is :removed { return false }
      is_too_late = @evenings[day - 1].is_due or @has_reached(day, hour)
      if hour != @evenings[day - 1].closes and is_too_late { return false }
      @evenings[day - 1].closes = hour
    }
    :set_free(day, is_free) => {
      if @stage(day) is :removed { return false }
      if is_free != @is_free(day) and @orders.any(order => order.day == day) { return false }
      @evenings[day - 1].is_free = is_free
    }
    :set_zone(zone) => @zone = zone
    :let_time_pass => @hour += 9
    :outage => @hour += 27
  }

  for day in 1..=3 {
    if @has_reached(day, @evenings[day - 1].closes) { @evenings[day - 1].is_due = true }
    if @stage(day) is :called_off and @has_reached(day, 24) { @evenings[day - 1].is_missed = true }
    is_closing = @stage(day) is :open and @evenings[day - 1].is_due
    if is_closing { @evenings[day - 1].stage = :closed }
    if is_closing or @phase(day) is :closed { @hand_out_tickets(day) }
  }

  true
}

fn Model.hand_out_tickets(edit self, day: Int) {
  line = @orders
    .filter(order => order.day == day)
    .sorted_by(order => @tickets.count(it => it.day < day and it.family == order.family))
  for round in 1..=3 {
    for order in line {
      if order.asked < round or @covered(day, order.family) >= round { continue }
      gift = @oldest_gift(day) else return
      @tickets.push(Ticket { gift, day, family: order.family })
    }
  }
}

// Nobody has a meal from a later round than one that another household is still waiting for.
fn Model.is_fair(self, day: Int) -> Bool {
  line = @orders.filter(order => order.day == day)
  [1, 2].all(round => {
    line.all(it => @covered(day, it.family) <= round)
      or line.all(it => @covered(day, it.family) >= min(round, it.asked))
  })
}

fn Model.oldest_gift(self, day: Int) -> Int? {
  for i, gift in @gifts {
    if gift.is_confirmed and gift.day <= day and @used(i) < gift.meals { return i }
  }

  none
}

// For an open evening, this closes the earlier ones in a copy of the model, and sees what's left.
fn Model.gifts_waiting(self, day: Int) -> Int {
  var future = copy self
  for earlier in 1..day {
    if @stage(day) is :open and @stage(earlier) is :open { future.hand_out_tickets(earlier) }
  }

  var meals = 0
  for i, gift in @gifts {
    if gift.is_confirmed and gift.day <= day { meals += gift.meals - future.used(i) }
  }

  meals
}

// ## The server

data Cast { organizer: TestClient, giver: TestClient, families: List<TestClient>, ids: List<Text> }

// A call has to succeed or be refused. A 500 means that it panicked or broke a rule of the store.
fn is_accepted<T: Owned>(client: TestClient, call: ExportCall<T>) -> Bool {
  status = client.post_call(call).status()
  expect status < 500
  status == 200
}

fn Cast.report(self, day: Int) -> Report? {
  @organizer.send(Server.office.report(march(day))) catch e {
    expect e.kind is :not_found
    return none
  }
}

fn Cast.plan(self, day: Int) -> Plan { @report(day)?.summary.listing.plan else usual_plan() }

fn Cast.line(self, day: Int, family: Int) -> OrderLine? {
  (try @report(day)).lines.first_where(line => line.name == "family-{family}")
}

fn Cast.gift_id(self, back: Int) -> Text {
  @organizer.send(Server.gift_book.list()).reversed().get(back)?.id else "no such gift"
}

// Returns whether the server accepted the step.
fn Cast.take_step(edit self, step: Step) -> Bool {
  match step {
    :ask(day, family, asked) => {
      placing = ordering(day, 4, asked, price: @plan(day).price)
      line = @line(day, family) else return is_accepted(@families[family], placing)
      change = Edit.of(Choice { meals: line.meals, asked: line.asked }, Choice { meals: 4, asked })
      is_accepted(@families[family], Server.orders.change(march(day), change))
    }
    :cancel(day, family) => {
      line = @line(day, family) else return false
      seen = Seen.of(Choice { meals: line.meals, asked: line.asked })
      is_accepted(@families[family], Server.orders.cancel(march(day), seen))
    }
    :enter(day, family, asked) => is_accepted(
      @organizer,
      if @line(day, family) is none {
        entering(@ids[family], day, 4, asked, price: @plan(day).price)
      } else {
        reentering(@organizer, @ids[family], day, 4, asked)
      },
    )
    :enter_from(first, family, asked) => {
      days = [1, 2, 3].filter(day => day >= first)
      offers = days.map(day => Offer { date: march(day), price: @plan(day).price })
      placing = Server.order_taking.place(@ids[family], offers, Choice { meals: 4, asked })
      is_accepted(@organizer, placing)
    }
    :enter_late(day, family, asked) =>
      is_accepted(@organizer, entering_late(@ids[family], day, 4, asked, price: @plan(day).price))
    :cancel_for(day, family) => {
      line = @line(day, family) else return false
      is_accepted(@organizer, Server.order_taking.cancel(march(day), Seen.of(line)))
    }
    :move_into(family) => {
      moving = moving_into(@ids[caller], @ids[family], name: "family-{caller}")
      if not is_accepted(@organizer, moving) { return false }
      @ids[caller] = add_household(@organizer, "family-{caller}")
      true
    }
    :pay(family) => {
      paid = Seen.of(@organizer.send(Server.ledger.bill(@ids[family])).paid)
      is_accepted(@organizer, Server.ledger.record_payment(@ids[family], paid, 1))
    }
    :lower(day, family, meals) => {
      line = @line(day, family) else return false
      is_accepted(@organizer, lowering(line, day, meals))
    }
    :set_packed(day, family, is_packed) => {
      line = @line(day, family) else return false
      key = (march(day), copy line.household)
      is_accepted(@organizer, Server.packing.set_packed(key, Seen.of(line.meals), is_packed))
    }
    :set_collected(day, family, is_collected) => {
      line = @line(day, family) else return false
      is_accepted(
        @organizer,
        Server.packing.set_collected((march(day), line.household), is_collected),
      )
    }
    :disable_and_enable(family) => {
      for is_disabled in [true, false] {
        @organizer.send(Server.people.set_disabled(@ids[family], is_disabled))
      }

      if family != caller { @families[family] = signed_in("family-{family}") }
      true
    }
    :give(day, meals) =>
      is_accepted(@giver, Server.gifts.give(march(day), Seen.of(@plan(day).price), meals))
    :record(meals) => is_accepted(@organizer, Server.gift_book.record("Collection box", meals))
    :lower_gift(back, meals) =>
      is_accepted(@organizer, Server.gift_book.lower(@gift_id(back), meals))
    :confirm(back) => is_accepted(@organizer, Server.gift_book.confirm(@gift_id(back)))
    :undo_confirming(back) =>
      is_accepted(@organizer, Server.gift_book.undo_confirming(@gift_id(back)))
    :close(day) => is_accepted(@organizer, Server.planning.close(march(day)))
    :call_off(day) =>
      is_accepted(@organizer, Server.calling_off.call_off(march(day), @report(day)?.reversal))
    :bring_back(day) => is_accepted(@organizer, Server.calling_off.bring_back(march(day)))
    :set_closing(day, hour) => {
      plan = @plan(day)
      change = Edit.of(plan, Plan { ..plan, closes: at(hour) })
      is_accepted(@organizer, Server.planning.change(march(day), change))
    }
    :set_free(day, is_free) => {
      plan = @plan(day)
      change = Edit.of(plan, Plan { ..plan, price: if is_free { 0 } else { 7.50 } })
      is_accepted(@organizer, Server.planning.change(march(day), change))
    }
    :set_zone(zone) => {
      set_time_zone(@organizer, zone.id)
      true
    }
    :let_time_pass => {
      wait(9h)
      true
    }
    :outage => {
      kill()
      wait(27h)
      start([])
      wait(1s)
      true
    }
  }
}

fn Cast.expect_same_as(self, model: Model) {
  book = @organizer.send(Server.gift_book.list())
  expect book.map(it => it.used) == List.filled_by(model.gifts.size, gift => model.used(gift))
  expect book.map(it => (it.evening, it.amount))
    == model.gifts.map(it => (march(it.day), Money(7.50) * it.meals))
  for day in 1..=3 {
    if model.stage(day) is :removed { continue }
    report = @organizer.send(Server.office.report(march(day)))
    expect report.summary.listing.phase == model.phase(day)
    expect report.gifts_waiting == model.gifts_waiting(day)
    expect report.reversal == model.reversal(day)
    expect report.lines.map(it => "{it.name}: {it.meals} {it.asked} {it.covered}").sorted()
      == model.orders
        .filter(it => it.day == day)
        .map(it => "family-{it.family}: {it.meals} {it.asked} {model.covered(day, it.family)}")
        .sorted()
    for line in report.lines {
      order = model.orders.first_where(it => it.day == day and @ids[it.family] == line.household)
      expect (line.by_organizer, line.is_collected)
        == order.map(it => (it.is_marked, it.is_collected))
    }

    for gift, entry in book {
      drawn = report.gifts_used.first_where(it => it.id == entry.id)?.meals else 0
      expect drawn == model.tickets.count(it => it.day == day and it.gift == gift)
    }
  }
}

fn play_steps(steps: [Step]) {
  play(() => {
    families = [0, 1, 2].map(family => joined("family-{family}"))
    organizer = open_kitchen()
    var ids = [0, 1, 2].map(family => id_of(organizer, "family-{family}"))
    ids.push(add_household(organizer, "family-{caller}"))
    var cast = Cast { organizer, giver: joined("giver"), families, ids }
    var model = Model {}
    for step in steps {
      wait(10ms)  // so that no two orders are placed at the same moment
      expect cast.take_step(step) == model.take_step(step)
      cast.expect_same_as(model)
    }

    for family, client in cast.families {
      expect client.send(Server.bills.mine()).owed == model.owed(family)
    }

    expect cast.organizer.send(Server.ledger.bill(cast.ids[caller])).owed == model.owed(caller)
  })
}

// Generated steps seldom build up a shortage by themselves, so each run begins with nine orders, an
// older gift that isn't paid for, and a newer one that is.
fn busy_start(asks: [Few]) -> List<Step> {
  orders = List.filled_by(9, i => Step.ask(i / 3 + 1, i % 3, 3 - asks[i]))
  orders + [:give(1, 3), :give(2, 2), :record(2)]
}

test "the server agrees with the model, whatever the organizer does" (
  asks: [Few; 9],
  steps: [Step; 24],
) {
  set_time_limit(3m)
  play_steps(busy_start(asks) + steps)
}

test "the model agrees when one of the evenings is free" (
  day: Day,
  asks: [Few; 9],
  steps: [Step; 16],
) {
  set_time_limit(3m)
  play_steps([Step.set_free(day, true)] + busy_start(asks) + steps)
}

test "the model agrees when each kind of step follows a short evening" {
  play_steps(
    busy_start([0; 9]) + [
      :close(1), :lower(1, 0, 0), :lower(1, 2, 0), :confirm(2), :undo_confirming(2), :confirm(1),
      :undo_confirming(1), :close(2), :call_off(1), :confirm(1), :bring_back(1), :call_off(2),
      :lower(2, 0, 1), :let_time_pass, :outage, :record(3), :bring_back(2), :outage, :call_off(2),
    ]
  )
}

test "the model agrees when the time zone changes, whatever has become of an evening" {
  (first, second) = each((Zone.london, Zone.los_angeles), (Zone.los_angeles, Zone.london))
  before = each(Step.close(1), :call_off(1), :call_off(2))
  play_steps(
    busy_start([0; 9]) + [
      :set_zone(first), before, :let_time_pass, :let_time_pass, :confirm(2), :set_zone(second),
      :record(1), :bring_back(1), :bring_back(2), :let_time_pass, :let_time_pass, :record(1),
    ]
  )
}

test "the model agrees on a called-off evening around its midnight, in any time zone" {
  (first, second) = (each(Zone.new_york, :london), each(Zone.new_york, :los_angeles))
  play_steps(
    busy_start([0; 9]) + [
      :set_zone(first), :call_off(1), :cancel(1, 0), :let_time_pass, :let_time_pass,
      :set_zone(second), :cancel(1, 1), :bring_back(1), :cancel(1, 2), :call_off(1),
      :let_time_pass, :cancel(1, 2), :bring_back(1),
    ]
  )
}

test "the model agrees when an account is disabled, whatever has become of an evening" {
  (first, second) = (each(Step.close(1), :call_off(1)), each(Step.call_off(2), :outage))
  play_steps(
    busy_start([0; 9]) + [
      first, second, :disable_and_enable(0), :bring_back(1), :bring_back(2), :ask(3, 0, 1), :outage,
      :disable_and_enable(1), :outage,
    ]
  )
}

test "the model agrees on what can be done to an order that's been collected" {
  step =
    each(Step.lower(1, 2, 3), :lower(1, 2, 0), :cancel(1, 2), :disable_and_enable(2), :call_off(1))
  play_steps(
    busy_start([0; 9])
      + [:close(1), :set_collected(1, 2, true), step, :set_collected(1, 2, false), step]
  )
}

test "the model agrees on calling off an evening that's been packed, before or after its midnight" {
  set_time_limit(3m)
  last = each(Step.set_zone(:new_york), :set_zone(:london), :let_time_pass)
  next = each(Step.pay(0), :set_packed(1, caller, false), :lower(1, caller, 3), :move_into(2))
  packing: List<Step> = [
    :ask(1, 0, 2),
    :ask(2, 0, 2),
    :enter(1, caller, 0),
    :record(2),
    :close(1),
    :set_packed(1, caller, true),
  ]
  play_steps(
    packing + [
      Step.let_time_pass,
      :let_time_pass,
      last,
      next,
      :call_off(1),
      :call_off(1),
      :outage,
      :call_off(1),
    ]
  )
}

test "the model agrees on lowering a gift, whatever has become of it" {
  set_time_limit(3m)
  (before, meals) = (each(Step.close(1), :undo_confirming(1), :outage), each(1, 2))
  play_steps([
    :ask(1, 0, 2),
    :ask(2, 1, 3),
    :record(3),
    :give(1, 3),
    :confirm(0),
    before,
    :lower_gift(0, meals),
    :lower_gift(1, meals),
    :confirm(1),
    :close(2),
    :call_off(1),
    :lower_gift(1, 1),
    :outage,
  ])
}

test "the model agrees on the gifts that would be left when there are enough for the first evenings" (
  asks: [Few; 9],
  gifts: [(Day, Some); 6],
  steps: [Step; 4],
) {
  set_time_limit(3m)
  giving = gifts.flat_map(((day, meals)) => [Step.give(day, meals), :confirm(0)])
  play_steps(busy_start(asks) + giving + steps)
}

// Family 2 has no orders, so the caller can be moved into its account. Either the organizer or the
// family enters each of the other orders.
test "the model agrees whoever enters the orders, and whenever a household is moved" (
  orders: [(Few, Bool); 9],
  before: [Step; 8],
  after: [Step; 8],
) {
  set_time_limit(3m)
  ordering_steps = List.filled_by(9, i => {
    (day, family, (spare, is_own)) = (i / 3 + 1, [caller, 0, 1][i % 3], orders[i])
    if is_own and family != caller {
      Step.ask(day, family, 3 - spare)
    } else {
      Step.enter(day, family, 3 - spare)
    }
  })

  giving: List<Step> = [:give(1, 3), :record(2), :record(2), :pay(caller), :pay(2), :close(1)]
  play_steps(ordering_steps + giving + before + [Step.move_into(2)] + after)
}

test "the model agrees on a move, whatever has become of the household's evenings" {
  before = each(Step.set_collected(1, caller, true), :call_off(1), :outage, :lower(1, caller, 2))
  play_steps([
    :enter_from(1, caller, 3),
    :enter_from(1, 0, 3),
    :enter_from(2, 0, 1),
    :ask(3, 1, 1),
    :record(3),
    :pay(caller),
    :close(1),
    before,
    :move_into(1),
    :cancel_for(3, 1),
    :move_into(1),
    :bring_back(1),
    :enter(3, caller, 1),
    :record(3),
    :ask(3, 1, 2),
    :outage,
    :outage,
  ])
}

// Only family 0 orders in time, so the others can all come late. March 2 closes early, and shares
// the gifts with March 1.
test "the model agrees on late orders, whatever happens between them" (
  asks: [Few; 2],
  gifts: [(Day, Some); 2],
  late: [(Bool, Household, Few, Step); 8],
) {
  set_time_limit(3m)
  giving = gifts.flat_map(((day, meals)) => [Step.give(day, meals), :confirm(0)])
  in_time: List<Step> = [:ask(1, 0, 3 - asks[0]), :ask(2, 0, 3 - asks[1]), :record(2)]
  taking = late.flat_map(((is_second, family, spare, next)) => [
    Step.enter_late(if is_second { 2 } else { 1 }, caller - family, 3 - spare),
    next,
  ])

  play_steps(in_time + giving + [Step.close(1), :close(2)] + taking)
}

test "the model agrees on a late order, whatever then becomes of it" {
  step = each(
    Step.call_off(1),
    :lower(1, caller, 0),
    :set_collected(1, caller, true),
    :move_into(2),
    :disable_and_enable(caller),
    :set_zone(:london),
  )

  play_steps([
    :ask(1, 0, 3),
    :record(2),
    :let_time_pass,
    :enter_late(1, caller, 1),
    :record(1),
    :enter_late(1, caller, 1),
    :enter_late(1, caller, 0),
    step,
    :record(3),
    :enter_late(1, caller, 3),
    :bring_back(1),
    :let_time_pass,
    :enter_late(1, 1, 2),
    :record(2),
    :outage,
    :enter_late(2, 1, 3),
    :enter_late(1, 2, 0),
  ])
}
