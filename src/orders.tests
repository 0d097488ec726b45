import tasks
import test_tabs { css }
import server/scenarios { anonymous, kill, start, wait }
import ./helpers {
  add_household, entering, entering_late, give_and_pay, joined, march, open_kitchen, order,
  ordering, set_price, usual_plan, wait_until,
}
import ./main { play }
import ./rows { Plan }
import ./office
import ./planning
import ./calling_off

with scenarios

test "placing, changing and canceling an order each move the evening's count" {
  play(() => {
    (organizer, ali, bashir) = (open_kitchen(), joined("ali"), joined("bashir"))
    order(ali, 1, meals: 4, asked: 2)
    order(bashir, 1, meals: 3)
    (first, second) = (Choice { meals: 4, asked: 2 }, Choice { meals: 6, asked: 1 })
    _ = ali.send(Server.orders.change(march(1), Edit.of(first, second)))
    expect organizer.send(Server.office.report(march(1))).summary.ordered == 9
    expect ali.send(Server.orders.for_evening(march(1))).order?.choice == second

    expect ali.send(Server.orders.cancel(march(1), Seen.of(first))) fails e
      and e.code == "changed_elsewhere"
    ali.send(Server.orders.cancel(march(1), Seen.of(second)))
    expect organizer.send(Server.office.report(march(1))).summary.ordered == 3
    expect ali.send(Server.orders.meals_by_evening()).is_empty()
  })
}

test "each mistake in an order is explained" {
  play(() => {
    (_, ali, bashir) = (open_kitchen(), joined("ali"), joined("bashir"))
    order(ali, 1, meals: 18)
    expect order(ali, 1, meals: 1) fails e and e.message.contains("already have an order")
    expect order(bashir, 1, meals: 3) fails e and e.message.contains("only has room for 2 meals")
    expect order(bashir, 4, meals: 3) fails e and e.message.contains("isn't cooking that evening")
    order(bashir, 1, meals: 2)
    expect order(joined("dawud"), 1, meals: 1) fails e and e.message.contains("kitchen is full")
    expect order(anonymous(), 2, meals: 1) fails e and e.kind is :signed_out
  })
}

test "an order can't be placed, changed or canceled once orders have closed" {
  play(() => {
    (_, ali, choice) = (open_kitchen(), joined("ali"), Choice { meals: 4 })
    order(ali, 1, meals: 4)
    (hour, day) = each((12, 1), (10, 2))
    wait_until(hour, day: day)
    changing = Server.orders.change(march(1), Edit.of(choice, Choice { meals: 4, asked: 4 }))
    expect ali.send(changing) fails e and e.message.contains("have closed")
    expect ali.send(Server.orders.cancel(march(1), Seen.of(choice))) fails e
      and e.message.contains("have closed")
    expect order(joined("bashir"), 1, meals: 1) fails e and e.message.contains("have closed")
  })
}

test "an evening that isn't taking orders says why, in words that suit who is asking" {
  play(() => {
    (organizer, a, seen) = (open_kitchen(), joined("a"), Seen.of(Choice { meals: 2 }))
    h = add_household(organizer)
    for day in 1..=2 { order(a, day, meals: 2) }
    organizer.send(Server.calling_off.call_off(march(2)))
    wait_until(13)
    expect a.send(Server.orders.cancel(march(1), seen)) fails e
      and e.message == "Orders for that evening have closed. Please talk to the organizer."
    expect organizer.send(entering(h, 1, meals: 1)) fails e
      and e.message == "March 1: Orders for that evening have closed."
    expect organizer.send(entering(h, 2, meals: 1)) fails e
      and e.message == "March 2: That evening has been called off."
    expect organizer.send(entering_late(h, 3, meals: 1)) fails e
      and e.message == "Orders for that evening are still open. Take an ordinary order."

    wait_until(24, day: 2)
    expect a.send(Server.orders.cancel(march(2), seen)) fails e
      and e.message == "That evening has been called off."
  })
}

test "nobody orders at a price that they haven't seen, and an order fixes the price" {
  play(() => {
    (organizer, ali) = (open_kitchen(), joined("ali"))
    set_price(organizer, 1, price: 9)
    expect order(ali, 1, meals: 4) fails e and e.message.contains("price has changed")

    order(ali, 2, meals: 4)
    expect set_price(organizer, 2, price: 9) fails e and e.message.contains("old price")
    smaller = Plan { ..usual_plan(), capacity: 3 }
    expect organizer.send(Server.planning.change(march(2), Edit.of(usual_plan(), smaller))) fails e
      and e.message == "Families have already ordered 4."
  })
}

test "of five families who race for 20 meals, six at a time, exactly three succeed" {
  play(() => {
    organizer = open_kitchen()
    families = ["ali", "bashir", "dawud", "farah", "hana"].map(name => joined(name))
    replies = tasks.map_index(families.size, i => families[i].post_call(ordering(1, meals: 6)))
    expect replies.count(reply => reply.status() == 200) == 3
    expect organizer.send(Server.office.report(march(1))).summary.ordered == 18
  })
}

test "an order that's sent again after a restart is placed once" {
  play(() => {
    (organizer, ali) = (open_kitchen(), joined("ali").with_header("idempotency-key", "first"))
    order(ali, 1, meals: 4, asked: 2)
    kill()
    start([])
    order(ali, 1, meals: 4, asked: 2)
    expect organizer.send(Server.office.report(march(1))).summary.ordered == 4
  })
}

// ## Through the page

test "a family orders, asks and gives on one form, and sees what it will cost" with test_tabs {
  play(() => {
    (_, ali) = (open_kitchen(), joined("ali"))
    tab = ali.open_tab("/")
    tab.click("Order for this evening")
    tab.type("Meals for your household", "5")
    tab.click("Meals to be covered: one more")
    tab.click("Meals to be covered: one more")
    tab.click("Gift meals: one more")
    expect tab.texts(css(".receipt dt")) == ["5 meals", "2 to be covered", "1 gift meal", "To pay"]
    expect tab.texts(css(".receipt dd")) == ["$37.50", "up to −$15.00", "$7.50", "$30.00 to $45.00"]

    tab.set_network(each(:ok, :lost_reply(1)))
    tab.click("Place order")
    wait(10s)
    expect tab.is_visible("Your order: 5 meals")
    expect ali.send(Server.orders.for_evening(march(1))).order?.choice
      == Choice { meals: 5, asked: 2 }
    expect ali.send(Server.gifts.mine()).map(gift => gift.meals) == [1]

    tab.click("Evenings")
    expect tab.texts(css(".evening .badge")) == ["5 meals ordered", "Order", "Order"]
    expect not tab.screen().contains("cover")
    tab.visit("/evenings/2027-03-02")
    expect tab.value("Meals for your household") == "5" and tab.value("Meals to be covered") == "0"
  })
}

test "lowering an order lowers its request too, and the order can then be canceled" with test_tabs {
  play(() => {
    (_, ali) = (open_kitchen(), joined("ali"))
    order(ali, 1, meals: 3, asked: 3)
    tab = ali.open_tab("/evenings/2027-03-01")
    tab.click("Change")
    expect tab.is_disabled("Meals to be covered: one more")
    tab.click("Meals for your household: one fewer")
    tab.click("Save changes")
    expect tab.texts(css(".receipt dt")) == ["2 meals", "2 to be covered", "To pay"]
    tab.click("Cancel order")
    tab.click("Yes, cancel it")
    expect tab.is_visible("Place order") and ali.send(Server.orders.meals_by_evening()).is_empty()
  })
}

test "changing an order to 0 meals is refused, and isn't saved as 1" with test_tabs {
  play(() => {
    (_, ali) = (open_kitchen(), joined("ali"))
    order(ali, 1, meals: 4)
    tab = ali.open_tab("/evenings/2027-03-01")
    tab.click("Change")
    tab.type("Meals for your household", "0")
    tab.click("Save changes")
    expect ali.send(Server.orders.meals_by_evening()) == [(march(1), 4)]
    expect tab.is_visible("Order from 1 to 30 meals.")
  })
}

test "a family that types its request has its order placed by one click" with test_tabs {
  play(() => {
    (_, ali) = (open_kitchen(), joined("ali"))
    tab = ali.open_tab("/evenings/2027-03-01")
    tab.type("Meals for your household", "5")
    tab.type("Meals to be covered", "3")
    tab.click("Place order")
    expect ali.send(Server.orders.for_evening(march(1))).order?.choice
      == Choice { meals: 5, asked: 3 }
  })
}

test "a change doesn't silently undo one from the family's other phone" with test_tabs {
  play(() => {
    (_, ali) = (open_kitchen(), joined("ali"))
    order(ali, 1, meals: 3)
    tab = ali.open_tab("/evenings/2027-03-01")
    tab.click("Change")
    tab.click("Meals for your household: one more")
    _ = ali.send(Server.orders.change(march(1), Edit.of(Choice { meals: 3 }, Choice { meals: 6 })))
    wait(3s)
    tab.click("Save changes")
    expect tab.screen().contains("while you were editing")
    expect ali.send(Server.orders.meals_by_evening()) == [(march(1), 6)]
  })
}

test "once orders close, a family sees what was covered and what it owes" with test_tabs {
  play(() => {
    (organizer, ali) = (open_kitchen(), joined("ali"))
    give_and_pay(joined("giver"), organizer, 1, meals: 2)
    order(ali, 1, meals: 5, asked: 3)
    tab = ali.open_tab("/evenings/2027-03-01")
    organizer.send(Server.planning.close(march(1)))
    wait(3s)
    expect tab.texts(css(".receipt dt")) == ["5 meals", "2 covered by a neighbor", "On your bill"]
    expect tab.texts(css(".receipt dd")) == ["$37.50", "−$15.00", "$22.50"]
    expect tab.has_text(css(".order .alert"), "gifts for 2 of the 3")
      and not tab.is_visible("Change")
  })
}

test "an order is repeated, without its gift, on the evenings that have room" with test_tabs {
  play(() => {
    (organizer, ali) = (open_kitchen(), joined("ali"))
    _ = organizer.send(Server.planning.add(march(4), march(5), usual_plan()))
    order(joined("bashir"), 3, meals: 18)
    order(ali, 2, meals: 3, asked: 1, gift_meals: 2)
    tab = ali.open_tab("/evenings/2027-03-02")
    tab.click("Repeat on other evenings")
    tab.click("Tick them all")
    tab.click("Thu, Mar 4 · $7.50 a meal")
    tab.click("Order for 2 evenings")
    expect tab.is_visible("Ordered for 2 more evenings.")
    expect ali.send(Server.orders.meals_by_evening()) == [1, 2, 5].map(day => (march(day), 3))
    expect ali.send(Server.orders.for_evening(march(5))).order?.choice.asked == 1
    expect ali.send(Server.gifts.mine()).size == 1
  })
}

test "a change of price clears that evening's tick in Repeat this order, and no other"
    with test_tabs {
  play(() => {
    (organizer, a) = (open_kitchen(), joined("a"))
    order(a, 1, meals: 2)
    tab = a.open_tab("/evenings/2027-03-01")
    tab.click("Repeat on other evenings")
    for day in ["Tue, Mar 2", "Wed, Mar 3"] { tab.click("{day} · $7.50 a meal") }
    set_price(organizer, 2, price: 9)
    wait(5s)
    expect not tab.is_checked("Tue, Mar 2 · $9.00 a meal")
    expect tab.is_checked("Wed, Mar 3 · $7.50 a meal")
    tab.click("Order for 1 evening")
    expect a.send(Server.orders.meals_by_evening()) == [(march(1), 2), (march(3), 2)]
  })
}

test "if an evening fills up while an order is being repeated, the family is told which"
    with test_tabs {
  play(() => {
    (_, ali, bashir) = (open_kitchen(), joined("ali"), joined("bashir"))
    order(ali, 1, meals: 3)
    tab = ali.open_tab("/evenings/2027-03-01")
    tab.click("Repeat on other evenings")
    tab.click("Tick them all")
    tab.set_network(:late_request(2s))
    tab.click("Order for 2 evenings")
    (taken, reason) = each((20, "is full that evening"), (18, "only has room for 2 meals for you"))
    order(bashir, 3, meals: taken)
    wait(30s)
    expect tab.is_visible("Wed, Mar 3: The kitchen {reason}.")
    expect ali.send(Server.orders.meals_by_evening()).size == 2
  })
}

test "a count's message goes once the plus button has corrected the count" with test_tabs {
  play(() => {
    (_, ali) = (open_kitchen(), joined("ali"))
    tab = ali.open_tab("/evenings/2027-03-01")
    (field, typed, button) = each(
      ("Gift meals", "-1", "Gift meals: one more"),
      ("Meals to be covered", "2", "Meals for your household: one more"),
    )
    tab.type(field, typed)
    tab.click("Place order")
    expect tab.count(css(".field-error")) == 1
    tab.click(button)
    expect tab.texts(css(".field-error")).is_empty()
  })
}

test "the message that the kitchen hasn't room goes once the minus button is pressed"
    with test_tabs {
  play(() => {
    (_, ali) = (open_kitchen(), joined("ali"))
    tab = ali.open_tab("/evenings/2027-03-01")
    tab.type("Meals for your household", "21")
    tab.click("Place order")
    expect tab.is_visible("The kitchen only has room for 20 meals for you.")
    tab.click("Meals for your household: one fewer")
    expect not tab.screen().contains("only has room")
  })
}
