import calls { Seen }
import tasks
import test_tabs { css }
import server/scenarios { TestClient, wait }
import ./calling_off
import ./helpers {
  give_and_pay, invited, joined, march, open_kitchen, order, pay, wait_for_closing,
}
import ./ledger
import ./main { play }
import ./planning

with scenarios

// Ali has 5 meals on the 1st, of which 2 are covered, 4 on the 2nd, which is called off, and 3 on
// the 3rd, which is still open. Bashir gave the 2, and has 1 meal on the 1st.
fn three_evenings() -> (TestClient, TestClient, Text) {
  (organizer, (ali, ali_id), bashir) = (open_kitchen(), invited("ali"), joined("bashir"))
  give_and_pay(bashir, organizer, 1, meals: 2)
  order(bashir, 1, meals: 1)
  for day in 1..=3 { order(ali, day, meals: 6 - day, asked: 3) }
  organizer.send(Server.planning.close(march(1)))
  organizer.send(Server.calling_off.call_off(march(2)))
  (organizer, ali, ali_id)
}

test "a family owes for the meals that weren't covered, on the evenings that have closed" {
  play(() => {
    (organizer, ali, ali_id) = three_evenings()
    expect ali.send(Server.bills.mine()).owed == 22.50
    pay(organizer, ali_id, 20)
    wait_for_closing(day: 3)
    bill = ali.send(Server.bills.mine())
    expect bill.charges.map(it => it.amount) == [22.50, 0, 22.50] and bill.owed == 25
  })
}

test "a payment that two organizers write down at once is counted once" {
  play(() => {
    (organizer, ali, ali_id) = three_evenings()
    organizers = [organizer, invited("omar", :organizer).0]
    recording = Server.ledger.record_payment(ali_id, Seen.of(Money(0)), 20)
    replies = tasks.map_index(2, i => organizers[i].post_call(recording))
    expect replies.count(reply => reply.status() == 200) == 1
    expect ali.send(Server.bills.mine()).paid == 20
  })
}

test "only the organizer records a payment or sees another family's bill" {
  play(() => {
    ((_, ali, ali_id), (packer, _)) = (three_evenings(), invited("pat", :packer))
    expect ali.send(Server.ledger.record_payment(ali_id, Seen.of(Money(0)), 20)) fails e
      and e.kind is :forbidden
    expect packer.send(Server.ledger.bill(ali_id)) fails e and e.kind is :forbidden
    expect packer.send(Server.bills.mine()).charges.is_empty()
  })
}

// ## Through the page

test "a family's bill has each evening, and follows the organizer's entries" with test_tabs {
  play(() => {
    (organizer, ali, _) = three_evenings()
    (tab, office) = (ali.open_tab("/bill"), organizer.open_tab("/kitchen/bills"))
    expect tab.texts(css("tbody tr > *")).join("|")
      == "Wed, Mar 3|3|0|Not yet|Tue, Mar 2|4|0|Called off|Mon, Mar 1|5|2|$22.50"
    expect office.texts(css(".stats dd")) == ["$30.00", "2", "$0.00"]

    office.click("ali")
    for amount in ["10", "15"] {
      office.type("Amount", amount)
      office.click("Record payment")
    }

    wait(3s)
    expect tab.texts(css(".stats dd")) == ["$2.50", "$22.50", "$25.00"]
      and tab.is_visible("In credit")
    expect tab.texts(css(".payments strong")) == ["$10.00", "$15.00"]

    // One family's credit doesn't lower what another owes.
    office.visit("/kitchen/bills")
    expect office.texts(css(".stats dd")) == ["$7.50", "1", "$25.00"]
    expect office.texts(css("tbody tr > *")).join("|")
      == "ali|5|2|$25.00|$2.50 in credit|bashir|1|0|$0.00|$7.50"

    office.click("ali")
    office.click("Remove $15.00")
    office.click("Remove it")
    expect office.texts(css(".stats dd")) == ["$12.50", "$22.50", "$10.00"]
  })
}
