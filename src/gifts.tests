import tasks
import test_tabs { css }
import server/scenarios { wait }
import ./gift_book
import ./helpers {
  give, give_and_pay, invited, joined, lower_by_form, march, open_kitchen, order, owed,
  used_in_book, wait_until,
}
import ./main { play }
import ./planning
import ./people

with scenarios

test "a gift that's added to an order waits to be confirmed, and can be taken back until then" {
  play(() => {
    (organizer, ali) = (open_kitchen(), joined("ali"))
    order(ali, 1, meals: 4, gift_meals: 3)
    gift = copy ali.send(Server.gifts.mine())[0]
    expect gift.meals == 3 and gift.amount == 22.50 and not gift.is_confirmed

    organizer.send(Server.gift_book.confirm(gift.id))
    expect ali.send(Server.gifts.take_back(gift.id)) fails e and e.message.contains("has confirmed")
    expect organizer.send(Server.gift_book.remove(gift.id)) fails e and e.message.contains("Undo")
    organizer.send(Server.gift_book.undo_confirming(gift.id))
    ali.send(Server.gifts.take_back(gift.id))
    expect organizer.send(Server.gift_book.confirm(gift.id)) fails e
      and e.message == "That gift has been taken back."
  })
}

test "an order that's refused leaves no gift behind" {
  play(() => {
    (_, ali) = (open_kitchen(), joined("ali"))
    expect order(ali, 1, meals: 21, gift_meals: 3) fails _
    expect ali.send(Server.gifts.mine()).is_empty()
  })
}

test "nobody but the organizer confirms a gift, and nobody takes back another's" {
  play(() => {
    (_, ali, (packer, _)) = (open_kitchen(), joined("ali"), invited("pat", :packer))
    id = give(ali, 1, meals: 2)
    for user in [copy ali, copy packer] {
      expect user.send(Server.gift_book.confirm(id)) fails e and e.kind is :forbidden
    }

    expect packer.send(Server.gifts.take_back(id)) fails e and e.kind is :not_found
    expect packer.send(Server.gifts.mine()).is_empty()
  })
}

test "one can give for tonight after orders close, but not for last night" {
  play(() => {
    (organizer, ali) = (open_kitchen(), joined("ali"))
    wait_until(16)
    _ = give(ali, 1, meals: 2)
    wait_until(4, day: 2)
    expect give(ali, 1, meals: 2) fails e and e.message.contains("too late")

    organizer.send(Server.gift_book.record("Collection box", 5))
    entries = organizer.send(Server.gift_book.list())
    expect entries.map(it => "{it.giver} {it.evening} {it.is_confirmed}")
      == ["ali 2027-03-01 false", "Collection box (in person) 2027-03-02 true"]
    wait_until(4, day: 4)
    expect organizer.send(Server.gift_book.record("Collection box", 5)) fails e
      and e.message.contains("no evening left")
  })
}

test "a family can have 60 gifts that aren't paid for, and no more" {
  play(() => {
    (organizer, ali) = (open_kitchen(), joined("ali"))
    give_and_pay(ali, organizer, 1, meals: 1)
    for _ in 0..60 { _ = give(ali, 1, meals: 1) }
    expect give(ali, 1, meals: 1) fails e and e.message.contains("earlier gifts first")
    _ = give(joined("bashir"), 1, meals: 1)
  })
}

// ## Through the page

test "a family gives without ordering, and sees when the organizer confirms it" with test_tabs {
  play(() => {
    (office, tab) = (open_kitchen().open_tab("/kitchen/gifts"), joined("ali").open_tab("/gifts"))
    expect office.is_visible("There's nothing to confirm.")
    tab.type("Gift meals", "4")
    tab.type("To be used from", "2027-03-02")
    tab.click("Give 4 meals for $30.00")
    expect tab.is_visible("From Tue, Mar 2 · $30.00") and tab.is_visible("Not paid yet")

    wait(3s)
    office.click("Confirm ali's $30.00")
    office.click("Yes, confirm it")
    wait(3s)
    expect tab.is_visible("0 of 4 used") and not tab.is_visible("Take back")

    office.click("Undo confirming ali's gift")
    wait(3s)
    tab.click("Take back 4 meals from Tue, Mar 2")
    expect tab.is_visible("The meals that you give will be listed here.")
  })
}

test "a giver's totals are their own, and the organizer's are everyone's" with test_tabs {
  play(() => {
    (organizer, ali, bashir) = (open_kitchen(), joined("ali"), joined("bashir"))
    give_and_pay(bashir, organizer, 1, meals: 1)
    give_and_pay(ali, organizer, 1, meals: 7)
    _ = give(ali, 1, meals: 4)
    order(joined("dawud"), 1, meals: 3, asked: 3)
    organizer.send(Server.planning.close(march(1)))

    tab = ali.open_tab("/gifts")
    expect tab.texts(css(".stats dd")) == ["11", "2", "5", "$30.00"]
    expect tab.attribute(css("progress"), "max") == "7" and tab.is_visible("2 of 7 used")
    expect not tab.received_text().contains("dawud")

    office = organizer.open_tab("/kitchen/gifts")
    office.click("Record a gift")
    office.type("Who it's from", "Mr. Idris")
    office.type("Meals", "10")
    office.click("Record it")
    expect office.texts(css(".stats dd")) == ["15", "3", "$135.00", "$30.00"]
    expect office.texts(css("tbody tr > :nth-child(1)"))
      == ["bashir", "ali", "Mr. Idris (in person)"]
    expect office.texts(css("tbody tr > :nth-child(5)")) == ["1 of 1", "2 of 7", "0 of 10"]
  })
}

test "a giver sees how many meals were used unless they're a packer, who is told why"
    with test_tabs {
  play(() => {
    (organizer, (giver, giver_id)) = (open_kitchen(), invited("pat", :packer))
    give_and_pay(giver, organizer, 1, meals: 8)
    order(joined("ali"), 1, meals: 8, asked: 8)
    organizer.send(Server.planning.close(march(1)))
    tab = giver.open_tab("/gifts")
    expect tab.texts(css(".stats dt")) == ["Meals given", "Still to pay"]
    expect tab.texts(css(".gifts :is(strong, small, span)"))
      == ["8 meals", "From Mon, Mar 1 · $60.00", "Paid"]
    expect tab.is_visible("Packers don't see how many were used")
    expect organizer.open_tab("/kitchen/gifts").is_visible("8 of 8")

    organizer.send(Server.people.set_role(giver_id, each(:family, :organizer)))
    tab.reload()
    expect tab.texts(css(".stats dd")) == ["8", "8", "0", "$0.00"] and tab.is_visible("8 of 8 used")
    expect not tab.is_visible("Packers don't see how many were used")
  })
}

test "an evening thanks a family for the gifts that it gave for that evening" with test_tabs {
  play(() => {
    (_, ali) = (open_kitchen(), joined("ali"))
    for (day, meals) in [(1, 1), (2, 2), (2, 4), (3, 8)] { _ = give(ali, day, meals) }
    expect ali.open_tab("/evenings/2027-03-02")
      .screen()
      .contains("You've given 6 meals for this evening.")
  })
}

// ## Lowering a gift that was recorded in person

test "only the organizer lowers a gift in person, down to what's used, and later gifts take over" {
  play(() => {
    (organizer, a, b, (packer, _)) =
      (open_kitchen(), joined("a"), joined("b"), invited("pat", :packer))
    organizer.send(Server.gift_book.record("Idris", 10))
    give_and_pay(b, organizer, 1, meals: 5)
    order(a, 1, meals: 3, asked: 3)
    wait_until(13)
    ids = organizer.send(Server.gift_book.list()).map(gift => copy gift.id)
    for user in [copy b, copy packer] {
      for id in ids {
        expect user.send(Server.gift_book.lower(id, 4)) fails e and e.kind is :forbidden
      }
    }

    expect organizer.send(Server.gift_book.lower(ids[1], 4)) fails e
      and e.message.contains("in person")
    expect organizer.send(Server.gift_book.lower(ids[0], 2)) fails e
      and e.message.contains("3 have been used")
    organizer.send(Server.gift_book.lower(ids[0], 3))
    order(a, 2, meals: 2, asked: 2)
    wait_until(13, day: 2)
    expect used_in_book(organizer) == [3, 2] and owed(a) == 0
  })
}

test "a gift that's lowered as its evening closes never has more used than it has" {
  play(() => {
    (organizer, a, first) = (open_kitchen(), joined("a"), each(0, 1))
    organizer.send(Server.gift_book.record("Idris", 10))
    order(a, 1, meals: 5, asked: 5)
    id = copy organizer.send(Server.gift_book.list())[0].id
    statuses = tasks.map_index(2, i => if i == first {
      organizer.post_call(Server.gift_book.lower(id, 2)).status()
    } else {
      organizer.post_call(Server.planning.close(march(1))).status()
    })

    gift = copy organizer.send(Server.gift_book.list())[0]
    expect statuses.all(it => it < 500)
    expect (gift.meals, gift.used, owed(a))
      == if statuses[first] == 200 { (2, 2, Money(22.50)) } else { (10, 5, Money(0)) }
  })
}

test "a gift of 500 that should have been 50 is put right, though one meal has been used"
    with test_tabs {
  play(() => {
    (organizer, a) = (open_kitchen(), joined("a"))
    order(a, 1, meals: 2, asked: 1)
    wait_until(13)
    organizer.send(Server.gift_book.record("Idris", 500))
    office = organizer.open_tab("/kitchen/gifts")
    expect office.texts(css("tbody tr > :is(:nth-child(4), :nth-child(5))"))
      == ["$3,750.00", "1 of 500"]

    office.click("Lower Idris (in person)'s $3,750.00")
    lower_by_form(office, "50")
    expect office.count(css("dialog")) == 0 and owed(a) == 7.50
    office.click("Lower Idris (in person)'s $375.00")
    for (meals, reason) in [
      ("50", "Enter fewer than 50."),
      ("0", "A gift has to keep at least 1 meal."),
      ("51", "Enter fewer than 50."),
    ] {
      lower_by_form(office, meals)
      expect office.is_visible(reason)
    }

    office.click("Cancel")
    expect office.texts(css("tbody tr > :is(:nth-child(4), :nth-child(5))"))
      == ["$375.00", "1 of 50"]
    expect office.texts(css(".stats dd")) == ["49", "1", "$375.00", "$0.00"]
  })
}

test "the gift book offers lowering for each gift in person, confirmed or not, and for no other"
    with test_tabs {
  play(() => {
    (organizer, b) = (open_kitchen(), joined("b"))
    give_and_pay(b, organizer, 1, meals: 5)
    _ = give(b, 1, meals: 5)
    organizer.send(Server.gift_book.record("Idris", 10))
    office = organizer.open_tab("/kitchen/gifts")
    expect office.count(css("button", text: "Lower")) == 1
    office.click("Undo confirming Idris (in person)'s gift")
    expect office.count(css("button", text: "Lower")) == 1
    office.click("Lower Idris (in person)'s $75.00")
    lower_by_form(office, "4")
    expect office.is_visible("Confirm Idris (in person)'s $30.00")
  })
}

test "Lower a gift follows its use and keeps what was typed, and its first press works"
    with test_tabs {
  play(() => {
    organizer = open_kitchen()
    organizer.send(Server.gift_book.record("Idris", 10))
    order(joined("a"), 1, meals: 3, asked: 3)
    office = organizer.open_tab("/kitchen/gifts")
    office.click("Lower Idris (in person)'s $75.00")
    office.type("Meals to keep", "4")
    organizer.send(Server.planning.close(march(1)))
    wait(5s)
    expect office.has_text(css("dialog"), "with 3 used") and office.value("Meals to keep") == "4"
    office.click("Lower it")
    expect office.is_visible("3 of 4") and office.count(css("dialog")) == 0
  })
}

test "Lower a gift stays while its confirming is undone, and goes for good with the gift"
    with test_tabs {
  play(() => {
    organizer = open_kitchen()
    organizer.send(Server.gift_book.record("Idris", 10))
    (office, other) = (organizer.open_tab("/kitchen/gifts"), organizer.open_tab("/kitchen/gifts"))
    office.click("Lower Idris (in person)'s $75.00")
    other.click("Undo confirming Idris (in person)'s gift")
    wait(5s)
    expect office.texts(css("dialog h2")) == ["Lower the gift from Idris (in person)"]

    other.click("Remove Idris (in person)'s $75.00")
    other.click("Remove it")
    wait(5s)
    expect office.count(css("dialog")) == 0
    organizer.send(Server.gift_book.record("Idris", 10))
    wait(5s)
    expect office.is_visible("0 of 10") and office.count(css("dialog")) == 0
  })
}
