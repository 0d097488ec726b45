import test_tabs { css }
import server/scenarios { wait }
import ./account { joined }
import ./helpers { covered, give_and_pay, march, open_kitchen, order, used }
import ./main { play }
import ./packing
import ./people { invited }
import ./planning

with scenarios

test "calling an evening off frees just the gifts that it used, for the next one" {
  play(() => {
    (organizer, ali, giver) = (open_kitchen(), joined("ali"), joined("giver"))
    for meals in [3, 4] { give_and_pay(giver, organizer, 1, meals) }
    for day in 1..=3 { order(ali, day, meals: 2, asked: 2) }
    wait(32h)
    expect used(giver) == [3, 1]
    organizer.send(Server.calling_off.call_off(march(2)))
    expect used(giver) == [2, 0] and (covered(ali, 1), covered(ali, 2)) == (2, 0)
    expect order(giver, 2, meals: 1) fails e and e.message.contains("called off")
    wait(24h)
    expect used(giver) == [3, 1] and covered(ali, 3) == 2
  })
}

test "freed gifts go at once to a later evening that has closed short" {
  play(() => {
    (organizer, ali) = (open_kitchen(), joined("ali"))
    give_and_pay(joined("giver"), organizer, 1, meals: 2)
    for day in 1..=2 {
      order(ali, day, meals: 2, asked: 2)
      organizer.send(Server.planning.close(march(day)))
    }

    expect covered(ali, 2) == 0
    organizer.send(Server.calling_off.call_off(march(1)))
    expect covered(ali, 2) == 2
  })
}

test "an evening can't be called off once a bag has been collected, or by a packer" {
  play(() => {
    (organizer, (packer, packer_id)) = (open_kitchen(), invited("pat", :packer))
    order(packer, 1, meals: 2)
    expect packer.send(Server.calling_off.call_off(march(1))) fails e and e.kind is :forbidden
    organizer.send(Server.planning.close(march(1)))
    packer.send(Server.packing.set_collected((march(1), packer_id), true))
    expect organizer.send(Server.calling_off.call_off(march(1))) fails e
      and e.message.contains("have been collected")
  })
}

test "a family is told of an evening that's called off, and it can be brought back" with test_tabs {
  play(() => {
    (organizer, ali) = (open_kitchen(), joined("ali"))
    give_and_pay(joined("giver"), organizer, 1, meals: 1)
    order(ali, 1, meals: 2, asked: 2)
    organizer.send(Server.planning.close(march(1)))
    office = organizer.open_tab("/kitchen/evenings/2027-03-01")
    office.click("Call off")
    office.click("Call it off")
    home = ali.open_tab("/")
    expect home.texts(css("h1")) == ["Tuesday, Mar 2"]
    expect home.texts(css(".evening .badge")) == ["Called off", "Order", "Order"]
    tab = ali.open_tab("/evenings/2027-03-01")
    expect tab.has_text(css(".order"), "nothing to pay") and tab.count(css(".receipt")) == 0

    office.click("Bring it back")
    expect covered(ali, 1) == 1
  })
}

test "an evening with no orders leaves the calendar, and its gifts carry on" with test_tabs {
  play(() => {
    (organizer, ali) = (open_kitchen(), joined("ali"))
    give_and_pay(joined("giver"), organizer, 1, meals: 1)
    order(ali, 2, meals: 2, asked: 2)
    office = organizer.open_tab("/kitchen/evenings/2027-03-01")
    office.click("Call off")
    office.click("Call it off")
    expect office.address() == "/kitchen/evenings" and office.count(css("tbody tr")) == 2
    organizer.send(Server.planning.close(march(2)))
    expect covered(ali, 2) == 1
  })
}
