import calls { Edit }
import test_tabs { css }
import server/scenarios { TestClient, wait }
import ./helpers {
  covered, give, give_and_pay, id_of, invited, joined, line_of, lower, lower_by_form, lowering,
  march, open_kitchen, order, owed, used_in_book, wait_for_closing, wait_until,
}
import ./main { play }
import ./orders { Choice }
import ./planning
import ./packing

with scenarios

// Ten meals are ordered for March 1. Six are asked for, and only three gift meals can be used.
fn short_evening() -> TestClient {
  (organizer, ali, bashir, dawud) =
    (open_kitchen(), joined("ali"), joined("bashir"), joined("dawud"))
  order(ali, 1, meals: 5, asked: 4)
  order(bashir, 1, meals: 2, asked: 2)
  order(dawud, 1, meals: 3)
  give_and_pay(dawud, organizer, 1, meals: 3)
  give_and_pay(dawud, organizer, 2, meals: 8)
  _ = give(dawud, 1, meals: 9)
  organizer
}

test "the organizer is warned of a shortfall, closes orders and sees who was covered"
    with test_tabs {
  play(() => {
    tab = short_evening().open_tab("/kitchen/evenings/2027-03-01")
    expect tab.texts(css(".stats dd")) == ["10 of 20", "6", "0", "3"]
    expect tab.has_text(css(".alert"), "Gifts are 3 meals short.")
    tab.click("Close orders now")
    tab.click("Close them")
    expect tab.texts(css(".stats dd")) == ["10 of 20", "6", "3", "0"]
    expect tab.texts(css("tbody tr > :nth-child(-n+4)")).join(" ")
      == "ali 5 4 2 bashir 2 2 1 dawud 3 – –"
    expect tab.texts(css(".used li > *")) == ["dawud", "3 meals"]
    expect tab.has_text(css(".alert"), "Gifts are 3 meals short.")
    expect not tab.is_visible("Close orders now")

    tab.visit("/kitchen/evenings")
    expect tab.texts(css("tbody tr > :nth-child(n+3)"))[..8]
      == ["Orders closed", "10 of 20", "6", "3", "Taking orders", "0 of 20", "0", "0"]
  })
}

// What the evening's screen has under "Gift meals waiting", and the first sentence of any warning.
fn outlook(organizer: TestClient, day: Int) -> Text {
  tab = organizer.open_tab("/kitchen/evenings/{march(day)}")
  shown =
    [copy tab.texts(css(".stats dd"))[3]] + tab.texts(css(".alert")).map(it => Text(it.cut('.').0))
  tab.close()
  shown.join(", ")
}

test "an open evening doesn't count the gifts that an earlier one will use" with test_tabs {
  play(() => {
    (organizer, ali, giver) = (open_kitchen(), joined("ali"), joined("giver"))
    give_and_pay(giver, organizer, 1, meals: 5)
    for day in 1..=2 { order(ali, day, meals: 5, asked: 5) }
    expect outlook(organizer, 1) == "5"
    expect outlook(organizer, 2) == "0, Gifts are 5 meals short"
    give_and_pay(giver, organizer, 2, meals: 3)
    expect outlook(organizer, 2) == "3, Gifts are 2 meals short"
    change = Edit.of(Choice { meals: 5, asked: 5 }, Choice { meals: 5, asked: 4 })
    _ = ali.send(Server.orders.change(march(1), change))
    expect outlook(organizer, 2) == "4, Gifts are 1 meal short"
  })
}

test "the organizer can lower an order after closing, but not raise it or undo its cover"
    with test_tabs {
  play(() => {
    organizer = short_evening()
    organizer.send(Server.planning.close(march(1)))
    tab = organizer.open_tab("/kitchen/evenings/2027-03-01")
    tab.click("Lower ali's order")
    for (meals, answer) in [
      ("6", "Enter fewer than 5."),
      ("1", "Gifts have covered 2, so it can't go lower."),
    ] {
      lower_by_form(tab, meals)
      expect tab.is_visible(answer)
    }

    lower_by_form(tab, "3")
    tab.click("Lower dawud's order")
    lower_by_form(tab, "0")
    expect tab.texts(css("tbody tr > :nth-child(-n+4)")).join(" ") == "ali 3 3 2 bashir 2 2 1"
    expect tab.texts(css(".stats dd")) == ["5 of 20", "5", "3", "0"]
      and tab.count(css("dialog")) == 0
  })
}

test "the schedule hides past evenings until they're asked for" with test_tabs {
  play(() => {
    organizer = short_evening()
    wait_until(4, day: 2)
    tab = organizer.open_tab("/kitchen/evenings")
    expect tab.texts(css("tbody a")) == ["Tue, Mar 2", "Wed, Mar 3"]
    tab.click("Show past evenings")
    expect tab.texts(css("tbody .status")) == ["Served", "Taking orders", "Taking orders"]
  })
}

test "a bag that's been packed has to be packed again if its order is lowered" {
  play(() => {
    organizer = short_evening()
    organizer.send(Server.planning.close(march(1)))
    line = copy organizer.send(Server.office.report(march(1))).lines[0]
    organizer.send(Server.packing.set_packed((march(1), line.household), Seen.of(line.meals), true))
    call = lowering(line, 1, line.meals - 1)
    expect invited("pat", each(:family, :packer)).0.send(call) fails e and e.kind is :forbidden
    organizer.send(call)
    expect (organizer.send(Server.packing.list(none)) else never).bags.all(bag => not bag.is_packed)
    expect organizer.send(call) fails e and e.code == "changed_elsewhere"
  })
}

test "a collected order can't be lowered until its tick is cleared" {
  play(() => {
    (organizer, (ali, ali_id)) = (open_kitchen(), invited("ali"))
    order(ali, 1, meals: 4)
    organizer.send(Server.planning.close(march(1)))
    organizer.send(Server.packing.set_collected((march(1), ali_id), true))
    expect lower(organizer, ali_id, 1, meals: each(3, 0)) fails e
      and e.message.contains("collected")
    expect owed(ali) == 30

    organizer.send(Server.packing.set_collected((march(1), ali_id), false))
    lower(organizer, ali_id, 1, meals: 3)
    expect owed(ali) == 22.50
  })
}

test "the organizer sees which orders are collected, and is told why one can't be lowered"
    with test_tabs {
  play(() => {
    organizer = short_evening()
    organizer.send(Server.planning.close(march(1)))
    organizer.send(Server.packing.set_collected((march(1), id_of(organizer, "bashir")), true))
    tab = organizer.open_tab("/kitchen/evenings/2027-03-01")
    expect tab.texts(css("tbody tr > :nth-child(5)")) == ["–", "Collected", "–"]
    tab.click("Lower bashir's order")
    lower_by_form(tab, "1")
    expect tab.has_text(css("dialog"), "has been collected, so its meals stay on the bill")
  })
}

test "a lowered order asks for no more than it has, and keeps its place in line" {
  play(() => {
    (organizer, (b, _), (a, a_id)) = (open_kitchen(), invited("b"), invited("a"))
    organizer.send(Server.gift_book.record("Idris", 3))
    order(a, 1, meals: 5, asked: 4)
    wait(1s)
    order(b, 1, meals: 3, asked: 3)
    wait(1s)
    lower(organizer, a_id, 1, meals: 3)
    expect line_of(organizer, a_id, 1) is OrderLine { meals: 3, asked: 3, .. }

    wait_for_closing(day: 1)
    expect (covered(a, 1), covered(b, 1)) == (2, 1) and owed(a) == 7.50 and owed(b) == 15
    organizer.send(Server.gift_book.record("Maryam", 5))
    expect used_in_book(organizer) == [3, 3] and owed(a) == 0 and owed(b) == 0
  })
}

test "Lower an order follows a family's change, and is refused once after it" with test_tabs {
  play(() => {
    (organizer, (a, id)) = (open_kitchen(), invited("a"))
    order(a, 1, meals: 5)
    tab = organizer.open_tab("/kitchen/evenings/2027-03-01")
    tab.click("Lower a's order")
    tab.type("Meals to keep", "2")
    _ = a.send(Server.orders.change(march(1), Edit.of(Choice { meals: 5 }, Choice { meals: 4 })))
    wait(5s)
    expect tab.has_text(css("dialog"), "It's for 4 meals.")

    tab.click("Lower it")
    expect tab.has_text(css("dialog"), "changed") and line_of(organizer, id, 1).meals == 4
    tab.click("Lower it")
    expect line_of(organizer, id, 1).meals == 2 and tab.count(css("dialog")) == 0
  })
}

test "the dialogs for lowering an order and a gift each have their own limits" with test_tabs {
  play(() => {
    organizer = open_kitchen()
    order(joined("a"), 1, meals: 5)
    organizer.send(Server.gift_book.record("Idris", 10))
    for (screen, button, too_many, too_few) in [
      (
        "evenings/2027-03-01",
        "Lower a's order",
        "Enter a number from 0 to 30.",
        "Enter a number from 0 to 30.",
      ),
      (
        "gifts",
        "Lower Idris (in person)'s $75.00",
        "Enter fewer than 10.",
        "A gift has to keep at least 1 meal.",
      ),
    ] {
      tab = organizer.open_tab("/kitchen/{screen}")
      tab.click(button)
      for (meals, reason) in [("31", too_many), ("-1", too_few)] {
        lower_by_form(tab, meals)
        expect tab.texts(css(".field-error")) == [reason]
      }
    }
  })
}
