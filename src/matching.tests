import calls { Edit }
import tasks
import server/saved_state
import server/scenarios { TestClient, kill, start, wait }
import ./gift_book
import ./helpers {
  at, covered, give, give_and_pay, joined, march, open_kitchen, order, used, usual_plan,
  wait_for_closing, wait_until,
}
import ./main { play }
import ./rows { Order, Plan }
import ./orders { Choice }
import ./planning

with scenarios

fn three_families() -> (TestClient, TestClient, TestClient) {
  (joined("ali"), joined("bashir"), joined("dawud"))
}

test "when orders close, each household gets one meal before any gets a second" {
  play(() => {
    (organizer, (ali, bashir, dawud), giver) = (open_kitchen(), three_families(), joined("giver"))
    give_and_pay(giver, organizer, 1, meals: 4)
    order(ali, 1, meals: 5, asked: 5)
    order(bashir, 1, meals: 2, asked: 1)
    order(dawud, 1, meals: 3, asked: 3)
    wait_until(11)
    expect covered(ali, 1) == 0 and used(giver) == [0]
    wait_for_closing(day: 1)
    expect (covered(ali, 1), covered(bashir, 1), covered(dawud, 1)) == (2, 1, 1)
    expect used(giver) == [4]
  })
}

test "gifts go oldest first, once confirmed and from their own evening on, and the rest carries over" {
  play(() => {
    (organizer, ali, giver) = (open_kitchen(), joined("ali"), joined("giver"))
    (_unpaid, for_third) = (give(giver, 1, meals: 9), give(giver, 3, meals: 2))
    (older, newer) = (give(giver, 1, meals: 2), give(giver, 1, meals: 5))
    for id in [newer, older, for_third] { organizer.send(Server.gift_book.confirm(id)) }
    for day in 1..=3 {
      order(ali, day, meals: 4, asked: if day == 2 { 1 } else { 3 })
    }

    wait_for_closing(day: 1)
    expect used(giver) == [0, 0, 2, 1]
    wait_for_closing(day: 2)
    expect used(giver) == [0, 0, 2, 2]
    wait_for_closing(day: 3)
    expect used(giver) == [0, 2, 2, 3]
    expect organizer.send(Server.gift_book.undo_confirming(newer)) fails e
      and e.message.contains("has been used")
  })
}

test "a household that went without goes first on the next evening" {
  play(() => {
    (organizer, (ali, bashir, giver)) = (open_kitchen(), three_families())
    for day in 1..=3 {
      give_and_pay(giver, organizer, day, meals: 1)
      order(bashir, day, meals: 2, asked: 2)
      wait(1s)
      order(ali, day, meals: 2, asked: 2)
    }

    wait_for_closing(day: 3)
    expect [1, 2, 3].map(day => covered(bashir, day)) == [1, 0, 1]
    expect [1, 2, 3].map(day => covered(ali, day)) == [0, 1, 0]
  })
}

test "changing an order doesn't lose its place in line" {
  play(() => {
    (organizer, (ali, bashir, giver)) = (open_kitchen(), three_families())
    give_and_pay(giver, organizer, 1, meals: 1)
    for family in [copy bashir, copy ali] {
      order(family, 1, meals: 2, asked: 1)
      wait(1s)
    }

    change = Edit.of(Choice { meals: 2, asked: 1 }, Choice { meals: 3, asked: 1 })
    _ = bashir.send(Server.orders.change(march(1), change))
    organizer.send(Server.planning.close(march(1)))
    expect (covered(bashir, 1), covered(ali, 1)) == (1, 0)
  })
}

test "a gift that's confirmed after orders close still helps that night, but not the next morning" {
  play(() => {
    (organizer, ali, giver) = (open_kitchen(), joined("ali"), joined("giver"))
    order(ali, 1, meals: 4, asked: 4)
    (first, second) = (give(giver, 1, meals: 1), give(giver, 1, meals: 1))
    wait_until(18)
    organizer.send(Server.gift_book.confirm(first))
    expect covered(ali, 1) == 1
    organizer.send(Server.gift_book.record("Collection box", 2))
    expect covered(ali, 1) == 3
    wait_until(1, day: 2)
    organizer.send(Server.gift_book.confirm(second))
    expect covered(ali, 1) == 3 and used(giver) == [1, 0]
  })
}

test "evenings that fell due while the server was down are matched in order" {
  play(() => {
    (organizer, (ali, bashir, giver)) = (open_kitchen(), three_families())
    give_and_pay(giver, organizer, 1, meals: 3)
    order(bashir, 2, meals: 2, asked: 2)
    order(ali, 1, meals: 2, asked: 2)
    kill()
    wait_until(14, day: 2)
    start([])
    wait(1m)
    expect (covered(ali, 1), covered(bashir, 2)) == (2, 1) and used(giver) == [3]
  })
}

test "a gift is used once, however often it's confirmed, and even if the server crashes" {
  play(() => {
    (organizer, ali, giver) = (open_kitchen(), joined("ali"), joined("giver"))
    order(ali, 1, meals: 5, asked: 5)
    confirming = Server.gift_book.confirm(give(giver, 1, meals: 2))
    organizer.send(Server.planning.close(march(1)))
    _ = simulate(() => tasks.map_index(2, _ => organizer.post_call(confirming)))
    organizer.send(confirming)
    expect covered(ali, 1) == 2 and used(giver) == [2]
  })
}

test "the organizer can close the next evening early, but can't skip ahead of it" {
  play(() => {
    (organizer, ali, giver) = (open_kitchen(), joined("ali"), joined("giver"))
    give_and_pay(giver, organizer, 1, meals: 1)
    order(ali, 1, meals: 2, asked: 2)
    expect ali.send(Server.planning.close(march(1))) fails e and e.kind is :forbidden
    expect organizer.send(Server.planning.close(march(2))) fails e
      and e.message.contains("earlier evening")
    organizer.send(Server.planning.close(march(1)))
    expect covered(ali, 1) == 1
    expect order(giver, 1, meals: 1) fails e and e.message.contains("have closed")
  })
}

// ## Without a server

type Day = Int where 1 <= it <= 3
type Few = Int where 0 <= it <= 4

data Ask { day: Day, household: Few, asked: Few }
data Given { day: Day, meals: Day, is_confirmed: Bool }

fn add_evening(edit db: State, day: Int) {
  plan = Plan { ..usual_plan(), capacity: 10_000 }
  evening = Evening { plan, closes_at: march(day).at(at(12)), ends_at: march(day + 1).at(at(0)) }
  db.evenings.put(march(day), evening)
}

// Households order in the order of their numbers, and their ids sort the other way.
fn key_of(day: Int, household: Int) -> OrderKey { (march(day), "{999 - household}") }

fn add_order(edit db: State, day: Int, household: Int, asked: Int) {
  key = key_of(day, household)
  if not db.orders.has(key) {
    _ = db.evenings.update(key.0, it => { it.ordered += 4 })
  }

  db.orders.put(key, Order { evening: key.0, meals: 4, placed_at: Moment.epoch() + 1s * household })
  db.requests.put(key, Private(key.1, Request { asked }))
}

fn add_gift(edit db: State, day: Int, meals: Int, is_confirmed: Bool) {
  gift = Gift {
    giver: :household("giver"),
    evening: march(day),
    meals,
    price: 1,
    given_at: Moment.epoch(),
    is_confirmed,
  }

  db.gifts.put(db.gifts.size().zero_pad(6), gift)
}

// Closes the evening as the job would, and checks that this breaks none of the store's rules.
fn close_evening(edit db: State, day: Int) {
  before = copy db
  var tx = saved_state.fake_tx("", march(day).at(at(12)))
  settle(edit db, tx.now)
  saved_state.run_rules(before, db, edit tx)
  expect tx.broken_rule is none
}

test "matching is the same as handing out one ticket at a time" (
  asks: List<Ask>,
  given: List<Given>,
) {
  var db = State {}
  for day in 1..=3 { add_evening(edit db, day) }
  for ask in asks { add_order(edit db, ask.day, ask.household, ask.asked) }
  for gift in given { add_gift(edit db, gift.day, gift.meals, gift.is_confirmed) }

  var spent = List.filled(given.size, 0), had = [0; 5]
  for day in 1..=3 {
    line = [0, 1, 2, 3, 4].sorted_by(household => had[household])
    var got = [0; 5]
    for round in 1..=4 {
      for household in line {
        asked = asks.last_where(it => it.day == day and it.household == household)?.asked else 0
        if asked < round { continue }
        for i, gift in given {
          if not gift.is_confirmed or gift.day > day or spent[i] == gift.meals { continue }
          spent[i] += 1
          got[household] += 1
          break
        }
      }
    }

    close_evening(edit db, day)
    expect db.gifts.all().values().map(gift => gift.used) == spent
    for household in 0..5 {
      key = key_of(day, household)
      if db.orders.has(key) { expect request_at(db, key).covered == got[household] }
      had[household] += got[household]
    }
  }
}

test "cover that's already saved on a free evening stays, and gets no more" {
  var db = State {}
  for day in 1..=2 {
    add_evening(edit db, day)
    add_order(edit db, day, household: 0, asked: 4)
  }

  add_gift(edit db, 1, meals: 2, is_confirmed: true)
  close_evening(edit db, 1)
  _ = db.evenings.update(march(1), it => { it.plan.price = 0 })
  add_gift(edit db, 1, meals: 3, is_confirmed: true)
  _ = db.gifts.update("000001", it => { it.price = 0 })
  for day in 1..=2 { close_evening(edit db, day) }
  expect [1, 2].map(day => request_at(db, key_of(day, 0)).covered) == [2, 3]
}

test "over a whole month with too few gifts, 200 households get the same help" {
  set_time_limit(2m)
  var db = State {}
  for day in 1..=30 {
    add_evening(edit db, day)
    for household in 0..200 { add_order(edit db, day, household, asked: 3) }
    for _ in 0..20 { add_gift(edit db, day, meals: 7, is_confirmed: true) }
    close_evening(edit db, day)
  }

  // That's 4,200 gift meals, or 21 each.
  for household in 0..200 {
    var total = 0
    for day in 1..=30 { total += request_at(db, key_of(day, household)).covered }
    expect total == 21
  }
}
