// Evenings that are priced at 0.
import calls { Seen }
import test_tabs { css }
import server/scenarios { wait }
import ../share/prices { Price }
import ./gift_book
import ./gifts
import ./helpers {
  covered, give_and_pay, joined, march, open_kitchen, order, ordering, owed, set_price, used,
  wait_until,
}
import ./main { play }
import ./orders

with scenarios

test "a free evening leaves the gifts for the next one, and nobody is short on it" with test_tabs {
  play(() => {
    (organizer, ali, giver) = (open_kitchen(), joined("ali"), joined("giver"))
    set_price(organizer, 2, price: 0)
    give_and_pay(giver, organizer, 1, meals: 3)
    ali.send(ordering(2, meals: 3, asked: 3, price: 0))
    order(ali, 3, meals: 3, asked: 3)
    wait_until(13, day: 2)
    expect used(giver) == [0]
    for (client, path) in [(copy organizer, "/kitchen/evenings"), (copy ali, "/evenings")] {
      tab = client.open_tab("{path}/2027-03-02")
      expect tab.screen().contains("Orders closed") and tab.count(css(".alert")) == 0
      tab.close()
    }

    wait_until(13, day: 3)
    expect covered(ali, 3) == 3 and owed(ali) == 0
  })
}

test "a gift for a free evening is refused, with or without an order" {
  play(() => {
    (organizer, ali) = (open_kitchen(), joined("ali"))
    set_price(organizer, 2, price: 0)
    giving = each(
      Server.gifts.give(march(2), Seen<Price>.of(0), 2),
      ordering(2, meals: 1, gift_meals: 2, price: 0),
    )
    expect ali.send(giving) fails e and e.message.contains("is free")
    expect ali.send(Server.gifts.mine()).is_empty()
      and ali.send(Server.orders.meals_by_evening()).is_empty()
  })
}

test "a gift in person is for the next evening that has a price, if there is one" {
  play(() => {
    organizer = open_kitchen()
    set_price(organizer, 2, price: 0)
    wait_until(4, day: 2)
    organizer.send(Server.gift_book.record("Collection box", 2))
    expect organizer.send(Server.gift_book.list()).map(it => "{it.evening} {it.amount}")
      == ["2027-03-03 15.00"]
    set_price(organizer, 3, price: 0)
    expect organizer.send(Server.gift_book.record("Collection box", 2)) fails e
      and e.message.contains("no evening left")
  })
}

// ## Through the page

test "no form offers asking or giving for a free evening" with test_tabs {
  play(() => {
    (organizer, ali) = (open_kitchen(), joined("ali"))
    set_price(organizer, 2, price: 0)
    tab = ali.open_tab("/gifts")
    expect tab.texts(css("option")) == ["Monday, Mar 1", "Wednesday, Mar 3"]
    tab.visit("/evenings/2027-03-02")
    expect tab.texts(css(".stepper strong")) == ["Meals for your household"]
    tab.click("Place order")
    tab.click("Change")
    expect tab.texts(css(".stepper strong")) == ["Meals for your household"]
  })
}

test "a request that was repeated onto a free evening doesn't stop its order being lowered"
    with test_tabs {
  play(() => {
    (organizer, ali) = (open_kitchen(), joined("ali"))
    set_price(organizer, 2, price: 0)
    ali.send(ordering(2, meals: 3, asked: 3, price: 0))
    tab = ali.open_tab("/evenings/2027-03-02")
    expect tab.texts(css(".receipt dt")) == ["3 meals", "To pay"]
    tab.click("Change")
    tab.type("Meals for your household", "1")
    tab.click("Save changes")
    expect ali.send(Server.orders.meals_by_evening()) == [(march(2), 1)]
  })
}

test "a form that's open when its evening is made free drops the request and the gift"
    with test_tabs {
  play(() => {
    (organizer, ali) = (open_kitchen(), joined("ali"))
    tab = ali.open_tab("/evenings/2027-03-02")
    for label in ["Meals for your household", "Meals to be covered", "Gift meals"] {
      tab.type(label, "3")
    }

    set_price(organizer, 2, price: 0)
    wait(3s)
    expect tab.texts(css(".receipt dt")) == ["3 meals", "To pay"]

    // The first press is stopped, since the price has changed.
    for _ in 0..2 { tab.click("Place order") }
    expect tab.is_visible("Your order: 3 meals") and ali.send(Server.gifts.mine()).is_empty()
  })
}
