import calls { Edit }
import tasks
import test_tabs { css }
import server/scenarios { kill, start, stored_rows, wait }
import ../share/prices { Money }
import ./helpers {
  add_household, covered, entering, family_named, give_and_pay, id_of, invited, joined, line_of,
  march, moving_into, open_kitchen, order, ordering, owed, pay, used, wait_for_closing, wait_until,
}
import ./ledger
import ./main { play }
import ./orders { Choice, OwnOrder }
import ./packing
import ./people

with scenarios

test "an account takes over a household's orders, cover, ticks, marks, payments and past help"
    with test_tabs {
  play(() => {
    (organizer, giver) = (open_kitchen(), joined("giver"))
    ((a, _), (b, _)) = (family_named("a", "Family A"), family_named("b", "Family B"))
    h = add_household(organizer)
    give_and_pay(giver, organizer, 1, meals: 2)
    organizer.send(entering(h, 1, meals: 4, asked: 2))
    organizer.send(entering(h, 2, meals: 1, asked: 1))
    wait(1s)
    order(b, 2, meals: 1, asked: 1)
    wait_until(18)
    organizer.send(Server.packing.set_collected((march(1), h), true))
    pay(organizer, h, 5)
    placed_at = line_of(organizer, h, 1).placed_at

    tab = organizer.open_tab("/kitchen/people")
    tab.click("Change Household H")
    tab.click("Move into an account")
    tab.type(css("[role=combobox]"), "family a")
    tab.click(css("[role=option]"))
    tab.click("Continue")
    for words in [
      "Move Household H (no account) into Family A (a@example.com)?",
      "permanent",
      "the account will see what was covered",
    ] {
      expect tab.screen().contains(words)
    }

    expect owed(a) == 0
    tab.click("Move them")
    expect not tab.screen().contains("Household H") and tab.count(css("dialog")) == 0
    tab.visit("/kitchen/bills")
    expect tab.texts(css("tbody tr > :first-child")) == ["Family A", "Family B"]

    kill()
    start([])
    expect stored_rows("no_account").is_empty()
    expect a.send(Server.orders.for_evening(march(1))).order == OwnOrder {
      placed_at,
      choice: Choice { meals: 4, asked: 2 },
      covered: 2,
      by_organizer: true,
      is_packed: false,
      is_collected: true,
    }

    expect owed(a) == 10 and used(giver) == [2]
    bags = (organizer.send(Server.packing.list(march(1))) else never).bags
    expect bags.map(bag => "{bag.name} {bag.is_collected}") == ["Family A true"]

    give_and_pay(giver, organizer, 2, meals: 1)
    wait_for_closing(day: 2)
    expect covered(b, 2) == 1 and owed(a) == 17.50
  })
}

test "a moved order keeps its place in line" {
  play(() => {
    (organizer, (b, _), (a, id)) = (open_kitchen(), invited("b"), invited("a"))
    h = add_household(organizer)
    give_and_pay(joined("giver"), organizer, 1, meals: 1)
    organizer.send(entering(h, 1, meals: 1, asked: 1))
    wait(1s)
    order(b, 1, meals: 1, asked: 1)
    organizer.send(moving_into(h, id))
    wait_for_closing(day: 1)
    expect (covered(a, 1), covered(b, 1)) == (1, 0)
  })
}

test "a move is refused, and changes nothing, if both have an order or the account is disabled" {
  play(() => {
    (organizer, (a, a_id), (_, b_id)) = (open_kitchen(), invited("a"), invited("b"))
    h = add_household(organizer)
    for day in 1..=3 { organizer.send(entering(h, day, meals: 2)) }
    for day in [3, 2] { order(a, day, meals: 1) }
    pay(organizer, h, 5)
    organizer.send(Server.people.set_disabled(b_id, true))

    before = organizer.send(Server.ledger.bill(h))
    for (call, reason) in [
      (moving_into(h, a_id), "an order for March 2"),
      (moving_into(h, b_id), "disabled"),
      (moving_into(h, h), "account isn't there"),
      (moving_into(h, add_household(organizer, "J")), "account isn't there"),
      (moving_into(b_id, a_id, name: "b"), "household isn't there"),
      (moving_into(h, a_id, name: "An earlier name"), "changed"),
    ] {
      expect organizer.send(call) fails e and e.message.contains(reason)
    }

    expect organizer.send(Server.ledger.bill(h)) == before and owed(a) == 0
    for day in 2..=3 {
      a.send(Server.orders.cancel(march(day), Seen.of(Choice { meals: 1 })))
    }

    organizer.send(moving_into(h, a_id))
    expect line_of(organizer, a_id, 2).by_organizer
    _ = a.send(Server.orders.change(march(2), Edit.of(Choice { meals: 2 }, Choice { meals: 3 })))
    expect [1, 2, 3].map(day => line_of(organizer, a_id, day).by_organizer) == [true, false, true]
  })
}

test "a disabled household can be moved into an invitation, and the two's payments add up" {
  play(() => {
    organizer = open_kitchen()
    organizer.send(Server.people.invite("Ann", "ann@example.com", :family))
    (h, ann) = (add_household(organizer), id_of(organizer, "ann"))
    organizer.send(entering(h, 1, meals: 4))
    organizer.send(entering(ann, 2, meals: 2))
    wait_until(13, day: 2)
    for (id, amount) in [(h, Money(20)), (ann, Money(1)), (h, Money(-3))] {
      pay(organizer, id, amount)
    }

    organizer.send(Server.people.set_disabled(h, true))
    organizer.send(moving_into(h, ann))
    bill = organizer.send(Server.ledger.bill(ann))
    expect bill.receipts.map(it => it.amount) == [20, 1, -3] and bill.owed == 27
  })
}

test "an order or a payment that races with a move isn't lost, or left with nobody" {
  play(() => {
    (organizer, (a, id)) = (open_kitchen(), invited("a"))
    h = add_household(organizer)
    organizer.send(entering(h, 1, meals: 2))
    statuses = simulate(only: [], () => tasks.map_index(4, i => match i {
      0 => organizer.post_call(moving_into(h, id)).status()
      1 => a.post_call(ordering(1, meals: 3)).status()
      2 => organizer.post_call(entering(h, 2, meals: 1)).status()
      else => organizer.post_call(Server.ledger.record_payment(h, Seen.of(Money(0)), 5)).status()
    }))

    expect statuses.all(status => status < 500) and (statuses[0] == 200) != (statuses[1] == 200)
    bill = organizer.send(Server.ledger.bill(if statuses[0] == 200 { id } else { h }))
    expect bill.charges.size == (if statuses[2] == 200 { 2 } else { 1 })
    expect bill.paid == (if statuses[3] == 200 { 5 } else { 0 })
  })
}
