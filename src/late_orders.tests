import calls { Edit, Seen }
import tasks
import test_tabs { css }
import server/scenarios { TestClient, wait }
import ../share/prices { Price }
import ./calling_off
import ./helpers {
  add_household, begin_order, covered, entering_late, family_named, give, give_and_pay, invited,
  joined, line_of, lowering, march, mark, open_kitchen, order, ordering, owed, owed_by, reentering,
  set_price, used, used_in_book, wait_until,
}
import ./main { play }
import ./office { OrderLine }
import ./packing
import ./people
import ./gift_book

with scenarios

fn ordered(organizer: TestClient) -> Int {
  organizer.send(Server.office.report(march(1))).summary.ordered
}

// Checks that the call is refused for this reason, and that it saves nothing.
fn expect_refused(organizer: TestClient, call: calls.ExportCall<()>, reason: Str) {
  (report, gifts) = (organizer.send(Server.office.report(march(1))), used_in_book(organizer))
  expect organizer.send(call) fails e and e.message.contains(reason)
  expect organizer.send(Server.office.report(march(1))) == report
  expect used_in_book(organizer) == gifts
}

test "a late order is covered from the waiting gifts, and can then only be lowered" {
  play(() => {
    (organizer, a, (b, id), giver) = (open_kitchen(), joined("a"), invited("b"), joined("giver"))
    give_and_pay(giver, organizer, 1, meals: 5)
    order(a, 1, meals: 3, asked: 2)
    wait_until(13)
    organizer.send(entering_late(id, 1, meals: 4, asked: 2))
    own = b.send(Server.orders.for_evening(march(1))).order else never
    expect (own.covered, own.by_organizer) == (2, true) and owed(b) == 15
    expect used(giver) == [4] and covered(a, 1) == 2 and owed(a) == 7.50

    change = Server.orders.change(march(1), Edit.of(own.choice, Choice { meals: 3, asked: 2 }))
    expect b.send(change) fails e and e.message.contains("have closed")
    expect b.send(Server.orders.cancel(march(1), Seen.of(own.choice))) fails e
      and e.message.contains("have closed")
    line = line_of(organizer, id, 1)
    expect_refused(organizer, reentering(organizer, id, 1, meals: 5, asked: 2), "have closed")
    expect_refused(organizer, lowering(line, 1, meals: 1), "can't go lower")
    organizer.send(lowering(line, 1, meals: 2))
    expect owed(b) == 0
  })
}

test "a gift that's confirmed later helps a late order, which is last in line" {
  play(() => {
    organizer = open_kitchen()
    (h, a) = (add_household(organizer), joined("a"))
    order(a, 1, meals: 2, asked: 2)
    wait_until(13)
    organizer.send(entering_late(h, 1, meals: 2, asked: 2))
    expect owed(a) == 15 and owed_by(organizer, h) == 15

    wait_until(14)
    give_and_pay(joined("giver"), organizer, 1, meals: 3)
    expect covered(a, 1) == 2 and owed(a) == 0
    expect line_of(organizer, h, 1).covered == 1 and owed_by(organizer, h) == 7.50
  })
}

test "a late order needs room, the price that was seen, and an enabled household with no order" {
  play(() => {
    (organizer, (a, a_id), (_, b)) = (open_kitchen(), invited("a"), invited("b"))
    h = add_household(organizer)
    order(a, 1, meals: 18)
    organizer.send(Server.people.set_disabled(b, true))
    wait_until(13)
    expect_refused(organizer, entering_late(h, 1, meals: 3), "only has room for 2 meals")
    expect_refused(organizer, entering_late(a_id, 1, meals: 1), "already have an order")
    expect_refused(organizer, entering_late(b, 1, meals: 1), "disabled")
    expect_refused(organizer, entering_late("nobody", 1, meals: 1), "isn't there")
    expect_refused(organizer, entering_late(h, 1, meals: 1, price: 7), "price has changed")
    expect ordered(organizer) == 18
    organizer.send(entering_late(h, 1, meals: 2))
    expect ordered(organizer) == 20
  })
}

test "a late order is taken from closing until midnight" {
  play(() => {
    organizer = open_kitchen()
    ids = ["H", "J", "K"].map(name => add_household(organizer, name))
    wait_until(11, 59)
    expect_refused(organizer, entering_late(ids[0], 1, meals: 1), "still open")
    wait_until(12)
    organizer.send(entering_late(ids[0], 1, meals: 1))
    wait_until(23, 59)
    organizer.send(entering_late(ids[1], 1, meals: 1))
    wait_until(24)
    expect_refused(organizer, entering_late(ids[2], 1, meals: 1), "midnight has passed")
  })
}

test "an evening that's called off takes no late order until it's brought back" {
  play(() => {
    organizer = open_kitchen()
    h = add_household(organizer)
    order(joined("a"), 1, meals: 1)
    wait_until(13)
    organizer.send(Server.calling_off.call_off(march(1)))
    expect_refused(organizer, entering_late(h, 1, meals: 2), "called off")
    organizer.send(Server.calling_off.bring_back(march(1)))
    organizer.send(entering_late(h, 1, meals: 2))
    expect owed_by(organizer, h) == 15
  })
}

test "a free evening ignores a late order's request" {
  play(() => {
    (organizer, giver) = (open_kitchen(), joined("giver"))
    h = add_household(organizer)
    give_and_pay(giver, organizer, 1, meals: 5)
    set_price(organizer, 1, price: 0)
    joined("a").send(ordering(1, meals: 1, price: 0))
    wait_until(13)
    organizer.send(entering_late(h, 1, meals: 2, asked: 2, price: 0))
    expect line_of(organizer, h, 1) is OrderLine { meals: 2, asked: 0, covered: 0, .. }
    expect owed_by(organizer, h) == 0 and used(giver) == [0]
  })
}

test "a family or a packer can't take a late order, for themselves or for another" {
  play(() => {
    (organizer, (outsider, own_id)) = (open_kitchen(), invited("pat", each(:family, :packer)))
    h = add_household(organizer)
    wait_until(13)
    for id in [own_id, h] {
      expect outsider.post_call(entering_late(id, 1, meals: 1)).status() == 403
    }

    expect order(outsider, 1, meals: 1) fails e and e.message.contains("have closed")
    expect ordered(organizer) == 0
  })
}

// ## Fair shares

test "a late request is refused just when it would be left short, and two behind another household" {
  // How many a neighbor has had, how many are left, what's asked for, and the cover if it's taken.
  cases: List<(Int, Int, Int, Int?)> = [
    (1, 0, 3, 0), (2, 0, 0, 0), (2, 0, 1, none), (2, 1, 3, 1), (3, 1, 1, 1), (3, 1, 2, none),
    (3, 2, 4, 2), (1, 4, 4, 4),
  ]
  (had, left, asked, cover) = each(cases)
  play(() => {
    (organizer, a) = (open_kitchen(), joined("a"))
    h = add_household(organizer)
    give_and_pay(joined("giver"), organizer, 1, meals: had + left)
    order(a, 1, meals: 3, asked: had)
    wait_until(13)
    taking = entering_late(h, 1, meals: 4, asked)
    if cover is none {
      expect_refused(organizer, taking, "Lower the meals to be covered to {left},")
      organizer.send(entering_late(h, 1, meals: 4, asked: left))
    } else {
      organizer.send(taking)
    }

    expect line_of(organizer, h, 1).covered == (cover else left) and covered(a, 1) == had
  })
}

test "a late order uses the oldest gifts, and none that's unpaid or for a later evening" {
  play(() => {
    (organizer, giver) = (open_kitchen(), joined("giver"))
    _ = give(giver, 1, meals: 2)
    for day in [2, 1, 1, 1] { give_and_pay(giver, organizer, day, meals: 2) }
    wait_until(13)
    organizer.send(entering_late(add_household(organizer), 1, meals: 4, asked: 3))
    expect used(giver) == [0, 0, 2, 1, 0]
  })
}

test "a late order's draw on a gift is added to the one that the evening made at closing"
    with test_tabs {
  play(() => {
    organizer = open_kitchen()
    h = add_household(organizer)
    organizer.send(Server.gift_book.record("Idris", 1))
    organizer.send(Server.gift_book.record("Maryam", 4))
    order(joined("a"), 1, meals: 2, asked: 2)
    wait_until(13)
    organizer.send(entering_late(h, 1, meals: 3, asked: 2))
    tab = organizer.open_tab(screen)
    expect tab.texts(css(".used li > *"))
      == ["Idris (in person)", "1 meal", "Maryam (in person)", "3 meals"]
    expect tab.texts(css(".stats dd")) == ["5 of 20", "4", "4", "1"]
    expect owed_by(organizer, h) == 7.50
  })
}

test "late orders that race share neither the kitchen's last meals nor a gift meal" {
  play(() => {
    (organizer, giver) = (open_kitchen(), joined("giver"))
    ids = ["H", "J", "K"].map(name => add_household(organizer, name))
    give_and_pay(giver, organizer, 1, meals: 3)
    order(joined("a"), 1, meals: 15)
    wait_until(13)
    statuses = simulate(only: [], () => tasks.map_index(4, i => {
      organizer.post_call(entering_late(ids[i % 3], 1, meals: 2, asked: 2)).status()
    }))

    expect statuses.count(status => status == 200) == 2 and statuses.all(status => status < 500)
    expect ordered(organizer) == 19 and used(giver) == [3]
  })
}

test "a late order that races the closing job comes after those who ordered in time" {
  play(() => {
    (organizer, a) = (open_kitchen(), joined("a"))
    h = add_household(organizer)
    give_and_pay(joined("giver"), organizer, 1, meals: 3)
    order(a, 1, meals: 2, asked: 2)
    wait_until(11, 59)
    simulate(only: [], () => {
      wait_until(12)
      organizer.send(entering_late(h, 1, meals: 2, asked: 2))
    })

    expect covered(a, 1) == 2 and line_of(organizer, h, 1).covered == 1
  })
}

// ## The page

const screen = "/kitchen/evenings/2027-03-01"

test "a late order is billed at once, and joins an open packing list as an ordinary bag"
    with test_tabs {
  play(() => {
    organizer = open_kitchen()
    (h, (packer, _)) = (add_household(organizer), invited("pat", :packer))
    order(joined("a"), 1, meals: 4)
    wait_until(17, 30)
    packing = packer.open_tab("/packing")
    tab = begin_order(organizer, "household", button: "Take a late order")
    expect tab.has_text(css("dialog"), "billed at once")
    expect tab.count(css("dialog [type=checkbox]")) == 0
    tab.type("Meals for their household", "3")
    tab.set_network(each(:ok, :lost_reply(1)))
    tab.click("Place order")
    wait(10s)
    expect tab.texts(css(".stats dd"))[0] == "7 of 20" and tab.count(css("dialog")) == 0
    expect tab.texts(css("tbody .note")) == [mark] and owed_by(organizer, h) == 22.50

    expect packing.texts(css("tbody tr > :nth-child(-n+2)")) == ["a", "4", "Household H", "3"]
    expect packing.count(css("tbody :checked")) == 0 and not packing.is_visible(mark)
    packing.click(css("tbody tr:last-child > :nth-child(3) input"))
    expect packer.send(Server.packing.list(none))?.bags
        .filter(it => it.is_packed)
        .map(it => it.meals)
      == [3]
  })
}

test "the family sees its late order's cover and mark, with no way to change or cancel it"
    with test_tabs {
  play(() => {
    (organizer, (b, _)) = (open_kitchen(), family_named("b", "Family B"))
    give_and_pay(joined("giver"), organizer, 1, meals: 5)
    wait_until(13)
    tab = begin_order(organizer, "family", button: "Take a late order")
    tab.type("Meals for their household", "4")
    tab.type("Meals to be covered", "2")
    tab.click("Place order")
    page = b.open_tab("/evenings/2027-03-01")
    expect page.texts(css(".receipt > div > *"))
      == ["4 meals", "$30.00", "2 covered by a neighbor", "−$15.00", "On your bill", "$15.00"]
    expect page.is_visible(mark) and page.count(css(".order button")) == 0
  })
}

test "Take a late order is offered from closing until midnight, unless the evening is called off"
    with test_tabs {
  play(() => {
    organizer = open_kitchen()
    order(joined("a"), 1, meals: 1)
    wait_until(11, 59)
    tab = organizer.open_tab(screen)
    expect not tab.is_visible("Take a late order")
    wait_until(12, 1)
    expect tab.is_visible("Take a late order") and not tab.is_visible("Take an order")
    organizer.send(Server.calling_off.call_off(march(1)))
    wait(5s)
    expect not tab.is_visible("Take a late order")
    organizer.send(Server.calling_off.bring_back(march(1)))
    wait(5s)
    expect tab.is_visible("Take a late order")
    tab.close()

    wait_until(23, 59)
    night = organizer.open_tab(screen)
    expect night.is_visible("Take a late order")
    wait_until(24, 1)
    expect not night.is_visible("Take a late order")
  })
}

test "a form that's still open is refused once its time is up, and keeps what was typed"
    with test_tabs {
  (button, hour, reason) =
    each(("Take an order", 12, "have closed"), ("Take a late order", 24, "midnight has passed"))
  play(() => {
    organizer = open_kitchen()
    _ = family_named("b", "Family B")
    wait_until(hour - 1, 59)
    tab = begin_order(organizer, "family", button)
    tab.type("Meals for their household", "3")
    wait_until(hour, each(0, 1))
    tab.click("Place order")
    expect tab.has_text(css("dialog"), reason) and ordered(organizer) == 0
    expect tab.value(css("[role=combobox]")) == "Family B"
    expect tab.value("Meals for their household") == "3"
  })
}

test "the late order's form says why each try is refused, until it fits and its share is fair"
    with test_tabs {
  play(() => {
    organizer = open_kitchen()
    h = add_household(organizer)
    give_and_pay(joined("giver"), organizer, 1, meals: 4)
    order(joined("a"), 1, meals: 18, asked: 3)
    wait_until(13)
    tab = begin_order(organizer, "household", button: "Take a late order")
    for (meals, asked, reason) in [
      ("31", "0", "Order from 1 to 30 meals."),
      ("2", "3", "only ask for as many"),
      ("3", "2", "only has room for 2 meals"),
      ("2", "2", "Lower the meals to be covered to 1,"),
    ] {
      tab.type("Meals for their household", meals)
      tab.type("Meals to be covered", asked)
      tab.click("Place order")
      expect tab.has_text(css("dialog"), reason) and ordered(organizer) == 18
      expect (tab.value("Meals for their household"), tab.value("Meals to be covered"))
        == (meals, asked)
    }

    tab.click("Meals to be covered: one fewer")
    tab.click("Place order")
    expect line_of(organizer, h, 1) is OrderLine { meals: 2, asked: 1, covered: 1, .. }
  })
}

test "a new price is refused once, and the form asks for no cover if the evening is then free"
    with test_tabs {
  play(() => {
    (organizer, price) = (open_kitchen(), each(Price(9), 0))
    h = add_household(organizer)
    wait_until(13)
    tab = begin_order(organizer, "household", button: "Take a late order")
    tab.click("Meals to be covered: one more")
    set_price(organizer, 1, price)
    wait(each(0s, 5s))
    tab.click("Place order")
    expect tab.has_text(css("dialog"), "price has changed") and ordered(organizer) == 0
    expect tab.has_text(css("dialog"), "${price} a meal")
    expect tab.has_text(css("dialog"), "Meals to be covered") == (price > 0)
    tab.click("Place order")
    expect ordered(organizer) == 1 and owed_by(organizer, h) == price
  })
}
