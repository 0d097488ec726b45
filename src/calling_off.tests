import calls { Edit, Seen }
import tasks
import test_tabs { BrowserTab, css }
import server/scenarios { TestClient, wait }
import ../share/prices { Money }
import ./helpers {
  covered, give_and_pay, id_of, invited, joined, lower, march, open_kitchen, order, owed,
  set_time_zone, used, used_in_book, wait_for_closing, wait_until,
}
import ./main { play }
import ./orders { Choice }
import ./packing
import ./planning

with scenarios

test "calling an evening off frees just the gifts that it used, for the next one" {
  play(() => {
    (organizer, ali, giver) = (open_kitchen(), joined("ali"), joined("giver"))
    for meals in [3, 4] { give_and_pay(giver, organizer, 1, meals) }
    for day in 1..=3 { order(ali, day, meals: 2, asked: 2) }
    wait_for_closing(day: 2)
    expect used(giver) == [3, 1]
    organizer.send(Server.calling_off.call_off(march(2)))
    expect used(giver) == [2, 0] and (covered(ali, 1), covered(ali, 2)) == (2, 0)
    expect order(giver, 2, meals: 1) fails e and e.message.contains("called off")
    wait_for_closing(day: 3)
    expect used(giver) == [3, 1] and covered(ali, 3) == 2
  })
}

test "freed gifts go at once to a later evening that has closed short" {
  play(() => {
    (organizer, ali) = (open_kitchen(), joined("ali"))
    give_and_pay(joined("giver"), organizer, 1, meals: 2)
    for day in 1..=2 {
      order(ali, day, meals: 2, asked: 2)
      organizer.send(Server.planning.close(march(day)))
    }

    expect covered(ali, 2) == 0
    organizer.send(Server.calling_off.call_off(march(1)))
    expect covered(ali, 2) == 2
  })
}

test "an evening can't be called off once a bag has been collected, or by a packer" {
  play(() => {
    (organizer, (packer, packer_id)) = (open_kitchen(), invited("pat", :packer))
    order(packer, 1, meals: 2)
    expect packer.send(Server.calling_off.call_off(march(1))) fails e and e.kind is :forbidden
    organizer.send(Server.planning.close(march(1)))
    packer.send(Server.packing.set_collected((march(1), packer_id), true))
    expect organizer.send(Server.calling_off.call_off(march(1))) fails e
      and e.message.contains("have been collected")
  })
}

test "a family is told of an evening that's called off, and it can be brought back" with test_tabs {
  play(() => {
    (organizer, ali) = (open_kitchen(), joined("ali"))
    give_and_pay(joined("giver"), organizer, 1, meals: 1)
    order(ali, 1, meals: 2, asked: 2)
    organizer.send(Server.planning.close(march(1)))
    office = organizer.open_tab("/kitchen/evenings/2027-03-01")
    office.click("Call off")
    office.click("Call it off")
    home = ali.open_tab("/")
    expect home.texts(css("h1")) == ["Tuesday, Mar 2"]
    expect home.texts(css(".evening .badge")) == ["Called off", "Order", "Order"]
    tab = ali.open_tab("/evenings/2027-03-01")
    expect tab.has_text(css(".order"), "nothing to pay") and tab.count(css(".receipt")) == 0

    office.click("Bring it back")
    expect office.has_text(css("dialog"), "Its orders will stand and be billed.")
      and covered(ali, 1) == 0
    office.click("Yes, bring it back")
    expect covered(ali, 1) == 1
  })
}

test "an evening with no orders leaves the calendar, and its gifts carry on" with test_tabs {
  play(() => {
    (organizer, ali) = (open_kitchen(), joined("ali"))
    give_and_pay(joined("giver"), organizer, 1, meals: 1)
    order(ali, 2, meals: 2, asked: 2)
    office = organizer.open_tab("/kitchen/evenings/2027-03-01")
    office.click("Call off")
    office.click("Call it off")
    expect office.address() == "/kitchen/evenings" and office.count(css("tbody tr")) == 2
    organizer.send(Server.planning.close(march(2)))
    expect covered(ali, 2) == 1
  })
}

// ## Until its midnight

test "an evening can't be brought back from its midnight on" {
  play(() => {
    (organizer, ali, giver) = (open_kitchen(), joined("ali"), joined("giver"))
    give_and_pay(giver, organizer, 1, meals: 2)
    order(ali, 1, meals: 4, asked: 2)
    organizer.send(Server.calling_off.call_off(march(1)))
    (hour, day) = each((24, 1), (4, 4))
    wait_until(hour, day: day)
    expect organizer.send(Server.calling_off.bring_back(march(1))) fails e
      and e.message.contains("midnight")
    expect owed(ali) == 0 and used(giver) == [0]
  })
}

test "a missed evening can't be brought back in a time zone where its midnight is still to come" {
  play(() => {
    (organizer, ali) = (open_kitchen(), joined("ali"))
    order(ali, 1, meals: 4)
    organizer.send(Server.calling_off.call_off(march(1)))
    wait_until(1, day: 2)
    set_time_zone(organizer, "America/Los_Angeles")
    expect organizer.send(Server.calling_off.bring_back(march(1))) fails e
      and e.message.contains("midnight")
    expect owed(ali) == 0
  })
}

test "a family can cancel while an evening is called off, and is held to it once it's back" {
  play(() => {
    (organizer, ali, bashir) = (open_kitchen(), joined("ali"), joined("bashir"))
    choice = Choice { meals: 4, asked: 2 }
    give_and_pay(joined("giver"), organizer, 1, meals: 2)
    for family in [copy ali, copy bashir] { order(family, 1, meals: 4, asked: 2) }
    wait_until(13)
    expect (covered(ali, 1), covered(bashir, 1)) == (1, 1)
    organizer.send(Server.calling_off.call_off(march(1)))
    changing = Server.orders.change(march(1), Edit.of(choice, Choice { meals: 2 }))
    expect bashir.send(changing) fails e and e.message.contains("called off")
    bashir.send(Server.orders.cancel(march(1), Seen.of(choice)))
    expect order(bashir, 1, meals: 1) fails e and e.message.contains("called off")

    wait_until(14)
    organizer.send(Server.calling_off.bring_back(march(1)))
    expect covered(ali, 1) == 2 and (owed(ali), owed(bashir)) == (15, 0)
    expect ali.send(Server.orders.cancel(march(1), Seen.of(choice))) fails e
      and e.message.contains("have closed")
  })
}

test "the page offers canceling and bringing back until a called-off evening's midnight"
    with test_tabs {
  play(() => {
    (organizer, ali, bashir) = (open_kitchen(), joined("ali"), joined("bashir"))
    for family in [copy ali, copy bashir] { order(family, 1, meals: 4) }
    organizer.send(Server.calling_off.call_off(march(1)))
    wait_until(23)
    tab = ali.open_tab("/evenings/2027-03-01")
    expect tab.has_text(css(".order"), "unless you cancel it") and not tab.is_visible("Change")
    tab.click("Cancel order")
    tab.click("Yes, cancel it")
    expect tab.is_visible("This evening has been called off.")
    tab.close()

    wait_until(24)
    late = bashir.open_tab("/evenings/2027-03-01")
    expect late.has_text(css(".order"), "nothing to pay") and not late.is_visible("Cancel order")
    office = organizer.open_tab("/kitchen/evenings/2027-03-01")
    expect office.texts(css("tbody tr > :first-child")) == ["bashir"]
    expect not office.is_visible("Bring it back") and not office.is_visible("Call off")
  })
}

// ## From its midnight on

// It's 23:59 on March 1. A gift has covered both of A's meals, and B owes for four. Returns the
// organizer, A and B.
fn last_minute() -> (TestClient, TestClient, TestClient) {
  (organizer, a, b) = (open_kitchen(), joined("a"), joined("b"))
  give_and_pay(joined("giver"), organizer, 1, meals: 2)
  order(a, 1, meals: 2, asked: 2)
  order(b, 1, meals: 4)
  wait_until(23, 59)
  (organizer, a, b)
}

fn ask_to_call_off(organizer: TestClient) -> BrowserTab {
  tab = organizer.open_tab("/kitchen/evenings/2027-03-01")
  tab.click("Call off")
  tab
}

test "an evening with a packed bag can be called off until its midnight, whenever that was asked"
    with test_tabs {
  play(() => {
    ((organizer, a, b), is_midnight) = (last_minute(), each(false, true))
    organizer.send(Server.packing.set_packed((march(1), id_of(organizer, "a")), Seen.of(2), true))
    tab = ask_to_call_off(organizer)
    if is_midnight { wait_until(24) }
    tab.click("Call it off")
    expect tab.screen().contains("is ticked as packed") == is_midnight
    expect (covered(a, 1), owed(b), used_in_book(organizer)[0])
      == if is_midnight { (2, Money(30), 2) } else { (0, Money(0), 0) }
  })
}

test "the next morning, the question says what calling off an evening with no ticks would undo"
    with test_tabs {
  play(() => {
    (organizer, _, b) = last_minute()
    wait_until(9, day: 2)
    tab = ask_to_call_off(organizer)
    warning =
      "This can't be undone. It clears $30.00 from the bills, and 2 gift meals will be used again."
    expect tab.has_text(css("dialog"), warning)
    tab.click("Cancel")
    expect owed(b) == 30 and used_in_book(organizer) == [2]

    tab.click("Call off")
    tab.click("Call it off")
    expect owed(b) == 0 and used_in_book(organizer) == [0]
  })
}

test "an evening that's over is only called off from a question that said what it would undo"
    with test_tabs {
  play(() => {
    (organizer, _, b) = last_minute()
    tab = ask_to_call_off(organizer)
    expect not tab.has_text(css("dialog"), "can't be undone")
    wait_until(24)
    tab.click("Call it off")
    expect tab.screen().contains("Press Call off again") and owed(b) == 30

    tab.click("Call off")
    expect tab.has_text(css("dialog"), "can't be undone. It clears $30.00")
    lower(organizer, id_of(organizer, "b"), 1, meals: 3)
    wait(5s)
    tab.click("Call it off")
    expect owed(b) == 22.50

    tab.click("Call off")
    expect tab.has_text(css("dialog"), "It clears $22.50")
    tab.click("Call it off")
    expect owed(b) == 0
  })
}

test "if a tick and calling off come together after midnight, just one of them is saved" {
  play(() => {
    (organizer, a, _) = last_minute()
    wait_until(24)
    key = (march(1), id_of(organizer, "a"))
    first = each(0, 1)
    statuses = tasks.map_index(2, i => if i == first {
      organizer.post_call(Server.packing.set_packed(key, Seen.of(2), true)).status()
    } else {
      warned_of = Reversal { cleared: 30, gift_meals: 2 }
      organizer.post_call(Server.calling_off.call_off(march(1), warned_of)).status()
    })

    expect statuses.count(it => it == 200) == 1 and statuses.all(it => it < 500)
    expect covered(a, 1) == if statuses[first] == 200 { 2 } else { 0 }
  })
}
