import calls { Edit }
import tasks
import test_tabs { BrowserTab, css }
import server/scenarios { TestClient, wait }
import ./calling_off
import ./helpers {
  add_household, begin_order, entering, family_named, give_and_pay, id_of, invited, joined, line_of,
  lower, march, mark, open_kitchen, order, ordering, owed_by, pay, reentering, set_price,
  usual_plan, wait_for_closing, wait_until,
}
import ./ledger
import ./main { play }
import ./packing
import ./planning
import ./people
import ./households

with scenarios

test "the organizer finds a household by part of its name, and everyone but a packer sees the mark"
    with test_tabs {
  play(() => {
    (organizer, (a, _)) = (open_kitchen(), family_named("a", "Family A"))
    tab = begin_order(organizer, "MILY")
    expect not tab.has_text(css("dialog"), "Gift meals")
    tab.type("Meals for their household", "2")
    tab.click("Meals to be covered: one more")
    tab.set_network(each(:ok, :lost_reply(1)))
    tab.click("Place order")
    wait(10s)
    expect tab.texts(css(".stats dd"))[..2] == ["2 of 20", "1"]
    expect tab.texts(css("tbody .note")) == [mark] and tab.count(css("dialog")) == 0

    order(a, 2, meals: 1)
    expect order(a, 1, meals: 1) fails e and e.message.contains("already have an order")
    bill = a.open_tab("/bill")
    expect bill.texts(css("tbody tr:last-child .note")) == [mark] and bill.count(css(".note")) == 1
    packing = invited("pat", :packer).0.open_tab("/packing")
    expect packing.is_visible("Family A") and not packing.is_visible(mark)

    page = a.open_tab("/evenings/2027-03-01")
    expect page.is_visible("Your order: 2 meals") and page.is_visible(mark)
    page.click("Change")
    page.click("Meals for your household: one more")
    page.click("Save changes")
    expect page.is_visible("Your order: 3 meals") and not page.is_visible(mark)
  })
}

test "Take an order offers invitations and tells namesakes apart, but not anyone who's disabled"
    with test_tabs {
  play(() => {
    organizer = open_kitchen()
    _ = add_household(organizer)
    organizer.send(Server.people.invite("household h", "b@example.com", :family))
    for id in [add_household(organizer, "Household X"), family_named("y", "Household Y").1] {
      organizer.send(Server.people.set_disabled(id, true))
      expect organizer.send(entering(id, 1, meals: 1)) fails e and e.message.contains("disabled")
    }

    expect organizer.send(entering("nobody", 1, meals: 1)) fails e and e.kind is :not_found
    tab = organizer.open_tab("/kitchen/evenings/2027-03-01")
    tab.click("Take an order")
    tab.type(css("[role=combobox]"), "hold")
    expect tab.texts(css("[role=option]"))
      == ["household h (b@example.com)", "Household H (no account)"]
  })
}

test "a family's limits and its closing time apply to the organizer" {
  play(() => {
    organizer = open_kitchen()
    (h, (_, b)) = (add_household(organizer), invited("b"))
    organizer.send(entering(h, 1, meals: 18))
    for (call, reason) in [
      (entering(h, 1, meals: 1), "already have an order"),
      (entering(b, 1, meals: 3), "only has room for 2 meals"),
      (entering(b, 1, meals: 1, price: 7), "price has changed"),
      (entering(b, 4, meals: 1), "isn't cooking"),
    ] {
      expect organizer.send(call) fails e and e.message.contains(reason)
    }

    wait_until(12)
    expect organizer.send(entering(b, 1, meals: 1)) fails e and e.message.contains("have closed")
  })
}

test "lowering an order leaves its mark as it is" {
  play(() => {
    (organizer, (a, id), by_organizer) = (open_kitchen(), invited("a"), each(false, true))
    if by_organizer { organizer.send(entering(id, 1, meals: 3)) } else { order(a, 1, meals: 3) }
    lower(organizer, id, 1, meals: 2)
    expect line_of(organizer, id, 1).by_organizer == by_organizer
  })
}

test "if a family and the organizer place its order at the same time, it has just one" {
  play(() => {
    (organizer, (a, id)) = (open_kitchen(), invited("a"))
    statuses = simulate(only: [], () => tasks.map_index(2, i => if i == 0 {
      a.post_call(ordering(1, meals: 2)).status()
    } else {
      organizer.post_call(entering(id, 1, meals: 3)).status()
    }))

    line = line_of(organizer, id, 1)
    expect statuses.count(status => status == 200) == 1
    expect (line.meals, line.by_organizer)
      == if statuses[0] == 200 { (2, false) } else { (3, true) }
  })
}

test "the organizer's screens tell a household from an account that has taken its name"
    with test_tabs {
  play(() => {
    organizer = open_kitchen()
    organizer.send(entering(add_household(organizer), 1, meals: 1))
    order(family_named("b", "household h").0, 1, meals: 1)
    shown: List<Text> = ["household h (b@example.com)", "Household H (no account)"]
    tab = organizer.open_tab("/kitchen/bills")
    expect tab.texts(css("tbody tr > :first-child")) == shown
    tab.visit("/kitchen/evenings/2027-03-01")
    expect shown.all(name => tab.has_text(css("tbody"), name))
    tab.visit("/packing")
    expect tab.texts(css("tbody tr > :first-child")).sorted() == ["Household H", "household h"]
  })
}

test "disabling a household cancels its open orders, and it can't be removed while it has others" {
  play(() => {
    organizer = open_kitchen()
    h = add_household(organizer)
    give_and_pay(joined("giver"), organizer, 1, meals: 2)
    for day in 1..=2 { organizer.send(entering(h, day, meals: 2, asked: 2)) }
    wait_until(13)
    organizer.send(Server.people.set_disabled(h, true))
    expect line_of(organizer, h, 1).covered == 2
    expect organizer.send(Server.office.report(march(2))).summary.ordered == 0
    expect organizer.send(entering(h, 2, meals: 1)) fails e and e.message.contains("disabled")
    expect organizer.send(Server.households.remove(h)) fails e and e.message.contains("have orders")
    organizer.send(Server.households.remove(add_household(organizer, "Household J")))

    organizer.send(Server.people.set_disabled(h, false))
    organizer.send(entering(h, 2, meals: 1))
  })
}

// ## Changing and canceling

test "an order that the organizer raises keeps its place in line, and is shared and billed as usual" {
  play(() => {
    organizer = open_kitchen()
    ((a, _), (b, _), h) = (invited("a"), invited("b"), add_household(organizer))
    give_and_pay(joined("giver"), organizer, 1, meals: 4)
    organizer.send(entering(h, 1, meals: 3, asked: 3))
    wait(1s)
    order(a, 1, meals: 3, asked: 3)
    wait(1s)
    order(b, 1, meals: 2, asked: 2)
    wait(1s)
    organizer.send(reentering(organizer, h, 1, meals: 4, asked: 3))
    wait_for_closing(day: 1)

    expect organizer.send(Server.ledger.balances()).map(it => "{it.name} {it.covered} {it.owed}")
      == ["a 1 15.00", "b 1 7.50", "Household H 2 15.00"]
    expect organizer.send(Server.packing.list(none))?.bags.map(bag => bag.meals) == [3, 2, 4]
    pay(organizer, h, 15)
    expect owed_by(organizer, h) == 0
  })
}

fn save_meals(tab: BrowserTab, meals: Int) {
  tab.type("Meals for their household", "{meals}")
  tab.click("Save changes")
}

test "the organizer's change is refused if the family has changed the order, or orders have closed"
    with test_tabs {
  play(() => {
    (organizer, (a, id)) = (open_kitchen(), family_named("a", "Family A"))
    organizer.send(entering(id, 1, meals: 2, asked: 1))
    tab = organizer.open_tab("/kitchen/evenings/2027-03-01")
    tab.click("Change Family A's order")
    change = Edit.of(Choice { meals: 2, asked: 1 }, Choice { meals: 3, asked: 1 })
    _ = a.send(Server.orders.change(march(1), change))
    wait(each(0s, 5s))
    for _ in 0..2 {
      save_meals(tab, 4)
      expect tab.has_text(css("dialog"), "changed since you opened it")
      expect line_of(organizer, id, 1) is OrderLine { meals: 3, by_organizer: false, .. }
    }

    tab.click("Leave it as it was")
    wait(5s)
    tab.click("Change Family A's order")
    save_meals(tab, 4)
    expect line_of(organizer, id, 1) is OrderLine { meals: 4, asked: 1, by_organizer: true, .. }

    tab.click("Change Family A's order")
    wait_until(12)
    save_meals(tab, 5)
    expect tab.has_text(css("dialog"), "have closed") and line_of(organizer, id, 1).meals == 4
    tab.click("Leave it as it was")
    expect not tab.is_visible("Take an order") and not tab.is_visible("Change Family A's order")
  })
}

type Meanwhile = changed_back | placed_again | canceled | lowered | disabled | closed | called_off

test "an organizer's form that's out of date in any way neither changes nor cancels the order" {
  play(() => {
    (organizer, (a, id)) = (open_kitchen(), invited("a"))
    (two, three) = (Choice { meals: 2 }, Choice { meals: 3 })
    order(a, 1, meals: 2)
    seen = Seen.of(line_of(organizer, id, 1))
    wait(1s)
    match each(Meanwhile.all) {
      :changed_back => for change in [Edit.of(two, three), Edit.of(three, two)] {
        _ = a.send(Server.orders.change(march(1), change))
      }
      :placed_again => {
        a.send(Server.orders.cancel(march(1), Seen.of(two)))
        order(a, 1, meals: 2)
      }
      :canceled => a.send(Server.orders.cancel(march(1), Seen.of(two)))
      :lowered => lower(organizer, id, 1, meals: 1)
      :disabled => organizer.send(Server.people.set_disabled(id, true))
      :closed => organizer.send(Server.planning.close(march(1)))
      :called_off => organizer.send(Server.calling_off.call_off(march(1)))
    }

    before = organizer.send(Server.office.report(march(1)))
    for call in [
      Server.order_taking.change(march(1), seen, Choice { meals: 4 }),
      Server.order_taking.cancel(march(1), seen),
    ] {
      expect 400 <= organizer.post_call(call).status() < 500
    }

    expect organizer.send(Server.office.report(march(1))) == before
  })
}

test "an order can be raised into the room that's left, and no further" {
  play(() => {
    organizer = open_kitchen()
    h = add_household(organizer)
    order(joined("a"), 1, meals: 15)
    organizer.send(entering(h, 1, meals: 3))
    expect organizer.send(reentering(organizer, h, 1, meals: 6)) fails e
      and e.message == "The kitchen only has room for 5 meals for them."
    organizer.send(reentering(organizer, h, 1, meals: 5))
  })
}

test "an invitation can't be withdrawn until its order is canceled" with test_tabs {
  play(() => {
    organizer = open_kitchen()
    organizer.send(Server.people.invite("Ann", "ann@example.com", :family))
    id = id_of(organizer, "ann")
    organizer.send(entering(id, 2, meals: 2))
    expect organizer.send(Server.people.withdraw(id)) fails e and e.message.contains("have orders")

    tab = organizer.open_tab("/kitchen/evenings/2027-03-02")
    tab.click("Change Ann's order")
    tab.click("Cancel order")
    tab.click("Yes, cancel it")
    expect tab.is_visible("Nobody has ordered yet.") and tab.count(css("dialog")) == 0
    organizer.send(Server.people.withdraw(id))
  })
}

// ## Several evenings at once

// Each evening's meals ordered and asked for.
fn totals(organizer: TestClient) -> List<(Int, Int)> {
  organizer.send(Server.office.schedule()).evenings.map(it => (it.ordered, it.asked))
}

test "an order for every evening is placed whole or not at all, and a free one ignores the request"
    with test_tabs {
  play(() => {
    organizer = open_kitchen()
    _ = add_household(organizer)
    set_price(organizer, 3, price: 0)
    order(joined("a"), 2, meals: 18)
    tab = begin_order(organizer, "household")
    tab.type("Meals for their household", "3")
    tab.click("Tick them all")
    tab.click("Place order")
    expect tab.is_visible("March 2: The kitchen only has room for 2 meals for them.")
    expect totals(organizer) == [(0, 0), (18, 0), (0, 0)]

    tab.type("Meals for their household", "2")
    tab.type("Meals to be covered", "2")
    tab.click("Place order")
    expect tab.is_visible("Ordered for 3 evenings.")
    expect totals(organizer) == [(2, 2), (20, 2), (2, 0)]
  })
}

test "from a free evening, the request is offered while an evening with a price is ticked"
    with test_tabs {
  play(() => {
    organizer = open_kitchen()
    _ = add_household(organizer)
    set_price(organizer, 1, price: 0)
    tab = begin_order(organizer, "household")
    expect not tab.has_text(css("dialog"), "Meals to be covered")
    tab.click("Wed, Mar 3 · $7.50 a meal")
    tab.click("Meals to be covered: one more")
    tab.click("Place order")
    expect totals(organizer) == [(1, 0), (0, 0), (1, 1)]
  })
}

test "the organizer is told of each new price in turn, and of a ticked evening that's called off"
    with test_tabs {
  play(() => {
    organizer = open_kitchen()
    _ = add_household(organizer)
    tab = begin_order(organizer, "household")
    tab.click("Tick them all")
    for day in 1..=2 { set_price(organizer, day, price: 9) }
    organizer.send(Server.calling_off.call_off(march(3)))
    wait(5s)
    for refusal in ["March 1: The price", "March 2: The price", "March 3: The kitchen isn't"] {
      tab.click("Place order")
      expect tab.has_text(css("dialog"), refusal) and totals(organizer) == [(0, 0), (0, 0)]
    }

    expect tab.is_checked("Tue, Mar 2 · $9.00 a meal")
    tab.click("Wed, Mar 3 · $7.50 a meal")
    tab.click("Place order")
    expect totals(organizer) == [(1, 0), (1, 0)]
  })
}

table Obstacle | reason: Str {
  nothing      | ""
  full         | "is full"
  closed       | "have closed"
  called_off   | "been called off"
  removed      | "isn't cooking"
  new_price    | "price has changed"
  has_order    | "already have an order"
}

test "a refusal names the earliest evening that can't take the order, however they were listed" (
  obstacles: [Obstacle; 3],
  is_reversed: Bool,
) {
  set_time_limit(2m)
  play(() => {
    (organizer, neighbor) = (open_kitchen(), joined("a"))
    h = add_household(organizer)
    var refusals = List<(Int, Str)>()
    for i, obstacle in obstacles {
      day = i + 1
      match obstacle {
        :nothing => continue
        :full => order(neighbor, day, meals: 20)
        :closed => {
          if not organizer.send(Server.office.report(march(day))).may_close { continue }
          organizer.send(Server.planning.close(march(day)))
        }
        :called_off | :removed => {
          if obstacle is :called_off { order(neighbor, day, meals: 1) }
          organizer.send(Server.calling_off.call_off(march(day)))
        }
        :new_price => set_price(organizer, day, price: 9)
        :has_order => organizer.send(entering(h, day, meals: 1))
      }

      refusals.push((day, obstacle.reason))
    }

    before = totals(organizer)
    days: List<Int> = if is_reversed { [3, 2, 1] } else { [1, 2, 3] }
    offers = days.map(day => Offer { date: march(day), price: 7.50 })
    placing = Server.order_taking.place(h, offers, Choice { meals: 2, asked: 1 })
    if refusals.first() is some((day, reason)) {
      expect organizer.send(placing) fails e
        and e.message.starts_with("March {day}: ")
        and e.message.contains(reason)
      expect totals(organizer) == before
    } else {
      organizer.send(placing)
      expect totals(organizer) == [(2, 1), (2, 1), (2, 1)]
    }
  })
}

test "of three orders that race for the middle evening's room, two are placed whole" {
  play(() => {
    organizer = open_kitchen()
    ids = ["H", "J", "K"].map(name => add_household(organizer, name))
    order(joined("a"), 2, meals: 10)
    offers = [1, 2, 3].map(day => Offer { date: march(day), price: 7.50 })
    _ = tasks.map_index(3, i => {
      organizer.post_call(Server.order_taking.place(ids[i], offers, Choice { meals: 4 })).status()
    })

    expect totals(organizer) == [(8, 0), (18, 0), (8, 0)]
  })
}

// ## On a phone

// Whether the target is wholly inside the dialog, and the dialog inside the window.
fn is_in_view(tab: BrowserTab, target: Str, window_height: Int) -> Bool {
  (box, dialog) = (tab.bounding_box(target), tab.bounding_box(css("dialog")))
  0.0 <= dialog.y <= box.y and box.y + box.height <= dialog.y + dialog.height <= F64(window_height)
}

test "with a month of other evenings, Place order is in view, and each of them can be ticked"
    with test_tabs {
  set_time_limit(2m)
  (width, height) = each((390, 800), (360, 560))
  play(() => {
    organizer = open_kitchen()
    _ = organizer.send(Server.planning.add(march(4), march(28), usual_plan()))
    _ = add_household(organizer)
    order(joined("a"), 28, meals: 20)
    tab = organizer.open_tab("/kitchen/evenings/2027-03-01")
    tab.resize(width, height)
    tab.click("Take an order")
    tab.type(css("[role=combobox]"), "household")
    tab.click(css("[role=option]"))
    expect is_in_view(tab, "Place order", height)

    others = tab.texts(css(".repeats label"))
    expect others.size == 27
    for evening in others { tab.click(evening) }
    tab.click("Place order")
    refusal = "March 28: The kitchen is full that evening."
    expect is_in_view(tab, css("*", text: refusal), height)
    expect is_in_view(tab, "Place order", height)

    tab.click(others[26])
    tab.click("Place order")
    expect totals(organizer) == List.filled(27, (1, 0)) + [(20, 0)]
  })
}
