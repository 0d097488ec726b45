// What the scenes share. Each starts on Monday, March 1, 2027, just after 09:00 UTC, which is 04:00
// at the kitchen in New York.
//
// `Server.FILE.NAME(…)` makes the call that the page would. A client's `send` sends it and returns
// the result, or fails as it would on the page. `post_call` returns the whole reply.
import calls { Edit, ExportCall, Seen }
import test_tabs { BrowserTab, css }
import time
import server/scenarios {
  Checkpoint, Reply, TestClient, anonymous, as_user, becomes_true, checkpoint, last_as_reply, wait,
}
import ../share/joining { anyone_may_join }
import ../share/prices { Money, Price }
import ./account
import ./bills
import ./gift_book
import ./gifts
import ./households
import ./kitchen { Details }
import ./late_orders
import ./ledger
import ./moving
import ./office { OrderLine }
import ./order_taking
import ./orders { Choice, Offer }
import ./people
import ./planning
import ./reset
import ./roles { Role }
import ./rows { GiftMeals, Plan }

// ## Time

pub fn march(day: Int) -> time.Date { time.Date.of(2027, 3, day) else panic("that's in March") }

pub fn at(hour: Int) -> time.TimeOfDay {
  time.TimeOfDay.of(hour, 0, 0) else panic("that's an hour")
}

// Waits until this time on that day of March, in New York, which is five hours behind UTC. Hour 24
// is the midnight that ends the day.
pub fn wait_until(hour: Int, minute: Int = 0, day: Int = 1) {
  wait(march(day).at(at(5)) + 1h * hour + 1m * minute - Clock.now())
}

// Waits until that day's noon, and then a moment for the job that closes its evening.
pub fn wait_for_closing(day: Int) {
  wait_until(12, day: day)
  wait(100ms)
}

// ## People

// Returns a family that has joined by itself, as `name`@example.com.
pub fn joined(name: Str) -> TestClient {
  if not anyone_may_join { return invited(name).0 }
  since = checkpoint()
  _ = post_join(name, none)
  as_user(name).with_login(post_join(name, mailed_code(name, since)))
}

pub fn post_join(name: Str, code: Text?) -> Reply {
  anonymous().post_call(Server.account.join(name, "{name}@example.com", "a-password", code))
}

// Returns the code in the newest mail to them, which starts with that or with a link that ends in
// it.
pub fn mailed_code(name: Str, since: Checkpoint) -> Text {
  to_them: Text = "MAIL {name.lower_ascii()}@example.com"
  expect becomes_true(20s, () => not since.outgoing_calls(to_them).is_empty())
  line = copy last_as_reply(since.outgoing_calls(to_them)).body.lines()[0]
  Text(line.cut('#').1 else line)
}

// The settings in `play` add an organizer, who is `signed_in("admin")`.
pub fn signed_in(name: Str) -> TestClient {
  signing_in = Server.account.sign_in("{name}@example.com", "a-password")
  as_user(name).with_login(anonymous().post_call(signing_in))
}

pub fn join_by_form(tab: BrowserTab, name: Str) {
  if not anyone_may_join {
    _ = invited(name)
    return sign_in_by_form(tab, name, "a-password")
  }

  tab.click("Create an account")
  tab.type("Email", "{name}@example.com")
  tab.type("Household's name", name)
  tab.type("Password", "a-password")
  since = checkpoint()
  tab.click("Join")
  tab.type("Code", mailed_code(name, since))
  tab.click("Join")
}

pub fn sign_in_by_form(tab: BrowserTab, name: Str, password: Str) {
  tab.type("Email", "{name}@example.com")
  tab.type("Password", password)
  tab.click("Sign in")
}

// Returns someone whom the organizer has invited, and their account's id.
pub fn invited(name: Str, role: Role = :family) -> (TestClient, Text) {
  (admin, since) = (signed_in("admin"), checkpoint())
  admin.send(Server.people.invite(name, "{name}@example.com", role))
  anonymous().send(Server.reset.set_password(mailed_code(name, since), "a-password"))
  (signed_in(name), id_of(admin, name))
}

pub fn id_of(staff: TestClient, name: Str) -> Text {
  everyone = staff.send(Server.people.list())
  copy (everyone.first_where(it => it.email == "{name}@example.com") else panic("not listed")).id
}

pub fn rename(family: TestClient, name: Str) {
  saved = family.send(Server.account.me()).name
  _ = family.send(Server.account.rename(Edit.of(saved, name)))
}

// Returns a new account, whose address is `login`@example.com, and its id.
pub fn family_named(login: Str, name: Str) -> (TestClient, Text) {
  (family, id) = invited(login)
  rename(family, name)
  (family, id)
}

// Adds a household without an account, and returns its id.
pub fn add_household(organizer: TestClient, name: Str = "Household H") -> Text {
  organizer.send(Server.households.add(households.Details { name, note: "555-0100" }))
}

// ## The kitchen

pub fn usual_plan() -> Plan {
  Plan { menu: "Chicken biryani", price: 7.50, capacity: 20, closes: at(12), pickup: at(17) }
}

pub fn noor_kitchen() -> Details {
  Details {
    name: "Noor Community Kitchen",
    pickup_place: "The side door, 48 Cedar Street",
    how_to_pay: "Hand cash to Maryam after prayers.",
    time_zone: "America/New_York",
    first_fast: time.Date.of(2027, 2, 8) else panic("that's a date"),
  }
}

// Sets the kitchen up, and returns its organizer.
pub fn set_up_kitchen() -> TestClient {
  organizer = signed_in("admin")
  _ = organizer.send(Server.kitchen.save(Edit<Details?>.of(none, some(noor_kitchen()))))
  organizer
}

// Sets the kitchen up with evenings on March 1, 2 and 3, and returns its organizer.
pub fn open_kitchen() -> TestClient {
  organizer = set_up_kitchen()
  _ = organizer.send(Server.planning.add(march(1), march(3), usual_plan()))
  organizer
}

// For an evening that still has the usual plan.
pub fn set_price(organizer: TestClient, day: Int, price: Price) {
  change = Edit.of(usual_plan(), Plan { ..usual_plan(), price })
  _ = organizer.send(Server.planning.change(march(day), change))
}

pub fn set_time_zone(organizer: TestClient, time_zone: Text) {
  change =
    Edit.of(organizer.send(Server.kitchen.details()), some(Details { ..noor_kitchen(), time_zone }))
  _ = organizer.send(Server.kitchen.save(change))
}

// ## Orders

pub fn ordering(
  day: Int,
  meals: Int,
  asked: Int = 0,
  gift_meals: GiftMeals? = none,
  price: Price = 7.50,
) -> ExportCall<()> {
  Server.orders.place(march(day), Seen.of(price), Choice { meals, asked }, gift_meals)
}

pub fn order(
  family: TestClient,
  day: Int,
  meals: Int,
  asked: Int = 0,
  gift_meals: GiftMeals? = none,
) {
  family.send(ordering(day, meals, asked, gift_meals))
}

// The organizer's call that places an order for a household.
pub fn entering(
  household: Str,
  day: Int,
  meals: Int,
  asked: Int = 0,
  price: Price = 7.50,
) -> ExportCall<()> {
  Server.order_taking.place(household, [Offer { date: march(day), price }], Choice { meals, asked })
}

// The organizer's call that takes a late order for a household.
pub fn entering_late(
  household: Str,
  day: Int,
  meals: Int,
  asked: Int = 0,
  price: Price = 7.50,
) -> ExportCall<()> {
  Server.late_orders.place(household, Offer { date: march(day), price }, Choice { meals, asked })
}

// The organizer's call that changes an order, from a form that's just been opened.
pub fn reentering(
  organizer: TestClient,
  household: Str,
  day: Int,
  meals: Int,
  asked: Int = 0,
) -> ExportCall<()> {
  seen = Seen.of(line_of(organizer, household, day))
  Server.order_taking.change(march(day), seen, Choice { meals, asked })
}

// The organizer's call that lowers an order, from a dialog that shows `line`.
pub fn lowering(line: OrderLine, day: Int, meals: Int) -> ExportCall<()> {
  Server.office.lower_order(march(day), Seen.of(line), meals)
}

pub fn lower(organizer: TestClient, household: Str, day: Int, meals: Int) {
  organizer.send(lowering(line_of(organizer, household, day), day, meals))
}

pub fn moving_into(household: Str, account: Str, name: Text = "Household H") -> ExportCall<()> {
  Server.moving.into_account(household, Seen.of(name), account)
}

// The household's line in the organizer's table.
pub fn line_of(organizer: TestClient, household: Str, day: Int) -> OrderLine {
  lines = organizer.send(Server.office.report(march(day))).lines
  lines.first_where(line => line.household == household) else panic("they have an order")
}

// ## Gifts and bills

// Returns the id of the gift, which isn't confirmed yet.
pub fn give(family: TestClient, day: Int, meals: Int) -> Text {
  family.send(Server.gifts.give(march(day), Seen.of(usual_plan().price), meals))
  copy family.send(Server.gifts.mine())[0].id
}

pub fn give_and_pay(family: TestClient, organizer: TestClient, day: Int, meals: Int) {
  organizer.send(Server.gift_book.confirm(give(family, day, meals)))
}

pub fn covered(family: TestClient, day: Int) -> Int {
  family.send(Server.orders.for_evening(march(day))).order?.covered else panic("they've ordered")
}

pub fn owed(family: TestClient) -> Money { family.send(Server.bills.mine()).owed }

pub fn owed_by(organizer: TestClient, household: Str) -> Money {
  organizer.send(Server.ledger.bill(household)).owed
}

pub fn pay(organizer: TestClient, household: Str, amount: Money) {
  paid = organizer.send(Server.ledger.bill(household)).paid
  organizer.send(Server.ledger.record_payment(household, Seen.of(paid), amount))
}

// How many meals of each of the family's gifts have been used, from the oldest gift.
pub fn used(family: TestClient) -> List<Int> {
  family.send(Server.gifts.mine()).reversed().map(gift => gift.used else panic("they're no packer"))
}

// The same for everyone's gifts, as the organizer sees them.
pub fn used_in_book(organizer: TestClient) -> List<Int> {
  organizer.send(Server.gift_book.list()).map(gift => gift.used)
}

// ## The organizer's forms

pub const mark = "Entered by the organizer"

// Opens a form by its button on March 1's screen, and picks the one household whose name has `part`
// in it.
pub fn begin_order(organizer: TestClient, part: Str, button: Str = "Take an order") -> BrowserTab {
  tab = organizer.open_tab("/kitchen/evenings/2027-03-01")
  tab.click(button)
  tab.type(css("[role=combobox]"), part)
  tab.click(css("[role=option]"))
  tab
}

// Fills in and sends the open dialog for lowering an order or a gift.
pub fn lower_by_form(tab: BrowserTab, meals: Str) {
  tab.type("Meals to keep", meals)
  tab.click("Lower it")
}
