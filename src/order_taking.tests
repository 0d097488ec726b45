import tasks
import test_tabs { BrowserTab, css }
import server/scenarios { TestClient, wait }
import ./account { joined }
import ./helpers {
  add_household, entering, give_and_pay, line_of, march, open_kitchen, order, ordering, usual_plan,
}
import ./households { family_named }
import ./ledger
import ./main { play }
import ./office
import ./packing
import ./people { id_of, invited }
import ./planning
import ./rows { Money, Plan }

with scenarios

const mark = "Entered by the organizer"

// Opens the form on March 1's screen, and picks the one household whose name has `part` in it.
fn begin_order(organizer: TestClient, part: Str) -> BrowserTab {
  tab = organizer.open_tab("/kitchen/evenings/2027-03-01")
  tab.click("Take an order")
  tab.type(css("[role=combobox]"), part)
  tab.click(css("[role=option]"))
  tab
}

test "the organizer finds a household by part of its name, and everyone but a packer sees the mark"
    with test_tabs {
  play(() => {
    (organizer, (a, _)) = (open_kitchen(), family_named("a", "Family A"))
    tab = begin_order(organizer, "MILY")
    expect not tab.has_text(css("dialog"), "Gift meals")
    tab.type("Meals for their household", "2")
    tab.click("Meals to be covered: one more")
    tab.set_network(each(:ok, :lost_reply(1)))
    tab.click("Place order")
    wait(10s)
    expect tab.texts(css(".stats dd"))[..2] == ["2 of 20", "1"]
    expect tab.texts(css("tbody .note")) == [mark] and tab.count(css("dialog")) == 0

    order(a, 2, meals: 1)
    expect order(a, 1, meals: 1) fails e and e.message.contains("already have an order")
    bill = a.open_tab("/bill")
    expect bill.texts(css("tbody tr:last-child .note")) == [mark] and bill.count(css(".note")) == 1
    packing = invited("pat", :packer).0.open_tab("/packing")
    expect packing.is_visible("Family A") and not packing.is_visible(mark)

    page = a.open_tab("/evenings/2027-03-01")
    expect page.is_visible("Your order: 2 meals") and page.is_visible(mark)
    page.click("Change")
    page.click("Meals for your household: one more")
    page.click("Save changes")
    expect page.is_visible("Your order: 3 meals") and not page.is_visible(mark)
  })
}

test "the form offers invitations and tells namesakes apart, but leaves out anyone who's disabled"
    with test_tabs {
  play(() => {
    organizer = open_kitchen()
    _ = add_household(organizer)
    organizer.send(Server.people.invite("household h", "b@example.com", :family))
    for id in [add_household(organizer, "Household X"), family_named("y", "Household Y").1] {
      organizer.send(Server.people.set_disabled(id, true))
      expect organizer.send(entering(id, 1, meals: 1)) fails e and e.message.contains("disabled")
    }

    expect organizer.send(entering("nobody", 1, meals: 1)) fails e and e.kind is :not_found
    tab = organizer.open_tab("/kitchen/evenings/2027-03-01")
    tab.click("Take an order")
    tab.type(css("[role=combobox]"), "hold")
    expect tab.texts(css("[role=option]"))
      == ["household h (b@example.com)", "Household H (no account)"]
  })
}

test "a family's limits and its closing time apply to the organizer" {
  play(() => {
    organizer = open_kitchen()
    (h, (_, b)) = (add_household(organizer), invited("b"))
    organizer.send(entering(h, 1, meals: 18))
    for (call, reason) in [
      (entering(h, 1, meals: 1), "already have an order"),
      (entering(b, 1, meals: 3), "only has room for 2 meals"),
      (entering(b, 1, meals: 1, price: 7), "price has changed"),
      (entering(b, 4, meals: 1), "isn't cooking"),
    ] {
      expect organizer.send(call) fails e and e.message.contains(reason)
    }

    wait(8h)
    expect organizer.send(entering(b, 1, meals: 1)) fails e and e.message.contains("have closed")
  })
}

test "lowering an order leaves its mark as it is" {
  play(() => {
    (organizer, (a, id), by_organizer) = (open_kitchen(), invited("a"), each(false, true))
    if by_organizer { organizer.send(entering(id, 1, meals: 3)) } else { order(a, 1, meals: 3) }
    organizer.send(Server.office.lower_order(march(1), Seen.of(line_of(organizer, id, 1)), 2))
    expect line_of(organizer, id, 1).by_organizer == by_organizer
  })
}

test "if a family and the organizer place its order at the same time, it has just one" {
  play(() => {
    (organizer, (a, id)) = (open_kitchen(), invited("a"))
    statuses = simulate(only: [], () => tasks.map_index(2, i => if i == 0 {
      a.post_call(ordering(1, meals: 2)).status()
    } else {
      organizer.post_call(entering(id, 1, meals: 3)).status()
    }))

    line = line_of(organizer, id, 1)
    expect statuses.count(status => status == 200) == 1
    expect (line.meals, line.by_organizer)
      == if statuses[0] == 200 { (2, false) } else { (3, true) }
  })
}

test "the organizer's screens tell a household from an account that has taken its name"
    with test_tabs {
  play(() => {
    organizer = open_kitchen()
    organizer.send(entering(add_household(organizer), 1, meals: 1))
    order(family_named("b", "household h").0, 1, meals: 1)
    shown: List<Text> = ["household h (b@example.com)", "Household H (no account)"]
    tab = organizer.open_tab("/kitchen/bills")
    expect tab.texts(css("tbody tr > :first-child")) == shown
    tab.visit("/kitchen/evenings/2027-03-01")
    expect shown.all(name => tab.has_text(css("tbody"), name))
    tab.visit("/packing")
    expect tab.texts(css("tbody tr > :first-child")).sorted() == ["Household H", "household h"]
  })
}

test "disabling a household cancels its open orders, and it can't be removed while it has others" {
  play(() => {
    organizer = open_kitchen()
    h = add_household(organizer)
    give_and_pay(joined("giver"), organizer, 1, meals: 2)
    for day in 1..=2 { organizer.send(entering(h, day, meals: 2, asked: 2)) }
    wait(9h)
    organizer.send(Server.people.set_disabled(h, true))
    expect line_of(organizer, h, 1).covered == 2
    expect organizer.send(Server.office.report(march(2))).summary.ordered == 0
    expect organizer.send(entering(h, 2, meals: 1)) fails e and e.message.contains("disabled")
    expect organizer.send(Server.households.remove(h)) fails e and e.message.contains("have orders")
    organizer.send(Server.households.remove(add_household(organizer, "Household J")))

    organizer.send(Server.people.set_disabled(h, false))
    organizer.send(entering(h, 2, meals: 1))
  })
}
