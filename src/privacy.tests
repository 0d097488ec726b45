// Each scene is played twice, changing only a secret. The outsiders then call every export,
// including any that's added later, and the test fails if they're sent anything different.
import calls { Edit, Seen }
import test_tabs
import server/scenarios { Reply, TestClient, anonymous }
import server/two_worlds
import ./helpers {
  add_household, covered, entering, entering_late, give, give_and_pay, invited, joined, line_of,
  lowering, march, moving_into, open_kitchen, order, ordering, reentering, used_in_book,
}
import ./households { Details }
import ./order_taking
import ./main { play }
import ./orders { Choice }
import ./planning
import ./bills
import ./calling_off
import ./evenings
import ./gift_book
import ./gifts
import ./ledger
import ./office
import ./packing
import ./people

with scenarios

// Changes an order of three meals on March 1, which didn't ask for any.
fn ask_for(family: TestClient, asked: Int) -> Reply {
  change = Edit.of(Choice { meals: 3 }, Choice { meals: 3, asked })
  family.post_call(Server.orders.change(march(1), change))
}

// These writes need arguments that agree with each other, so the test can't make them up.
fn use_the_app(outsider: TestClient) {
  order(outsider, 2, meals: 2, asked: 1, gift_meals: 1)
  change = Edit.of(Choice { meals: 2, asked: 1 }, Choice { meals: 1 })
  _ = outsider.send(Server.orders.change(march(2), change))
  _ = give(outsider, 2, meals: 1)
}

test "a packer or a neighbor can't tell whether a family asked and was covered" {
  set_time_limit(5m)
  two_worlds.run(play, worlds => {
    (organizer, ali, neighbor) = (open_kitchen(), joined("ali"), joined("bashir"))
    (packer, _) = invited("pat", :packer)
    give_and_pay(joined("giver"), organizer, 1, meals: 5)
    order(ali, 1, meals: 3)
    order(neighbor, 1, meals: 2)
    _ = worlds.secretly_either(
      owner: ali,
      outsiders: [copy packer, copy neighbor, anonymous()],
      () => ask_for(ali, 2),
      () => ask_for(ali, 0),
    )

    organizer.send(Server.planning.close(march(1)))
    for outsider in [packer, neighbor] { use_the_app(outsider) }
  })
}

test "a giver who also packs can't tell which family their gift went to" {
  set_time_limit(5m)
  two_worlds.run(play, worlds => {
    (organizer, ali, bashir) = (open_kitchen(), joined("ali"), joined("bashir"))
    (giver, _) = invited("pat", :packer)
    give_and_pay(giver, organizer, 1, meals: 5)
    order(ali, 1, meals: 3)
    order(bashir, 1, meals: 3)
    _ = worlds.secretly_either(
      owner: ali,
      outsiders: [copy giver],
      () => ask_for(ali, 2),
      () => ask_for(bashir, 2),
    )

    organizer.send(Server.planning.close(march(1)))
    expect used_in_book(organizer) == [2]
    use_the_app(giver)
  })
}

test "a packer's own gift doesn't say that the one large bag was covered" {
  set_time_limit(5m)
  two_worlds.run(play, worlds => {
    (organizer, ali, (packer, _)) = (open_kitchen(), joined("ali"), invited("pat", :packer))
    give_and_pay(packer, organizer, 1, meals: 8)
    for i in 0..5 { order(joined("neighbor-{i}"), 1, meals: 1) }
    _ = worlds.secretly_either(
      owner: ali,
      outsiders: [copy packer],
      () => ali.post_call(ordering(1, meals: 8, asked: 8)),
      () => ali.post_call(ordering(1, meals: 8)),
    )

    organizer.send(Server.planning.close(march(1)))
    expect packer.send(Server.gifts.mine()).map(it => "{it.meals} {it.amount} {it.is_confirmed}")
      == ["8 60.00 true"]
    use_the_app(packer)
  })
}

test "a family can't tell whose gift it had" {
  set_time_limit(5m)
  two_worlds.run(play, worlds => {
    (organizer, ali, bashir) = (open_kitchen(), joined("ali"), joined("bashir"))
    (first, second) = (give(bashir, 1, meals: 2), give(joined("dawud"), 1, meals: 2))
    order(ali, 1, meals: 3, asked: 2)
    _ = worlds.secretly_either(
      owner: organizer,
      outsiders: [copy ali],
      () => organizer.post_call(Server.gift_book.confirm(first)),
      () => organizer.post_call(Server.gift_book.confirm(second)),
    )

    organizer.send(Server.planning.close(march(1)))
    expect covered(ali, 1) == 2
    use_the_app(ali)
  })
}

// ## After orders close

type Ending = called_off | brought_back

// Both worlds have to send the same replies to these, as they do to the calls at the scene's end.
fn look_around(outsiders: [TestClient]) {
  for outsider in outsiders {
    _ = outsider.post_call(Server.evenings.upcoming())
    _ = outsider.post_call(Server.orders.for_evening(march(1)))
    _ = outsider.post_call(Server.bills.mine())
    _ = outsider.post_call(Server.gifts.mine())
    _ = outsider.post_call(Server.packing.list(march(1)))
  }
}

// Takes March 1 from its closing to its ending, and has the outsiders look after each step. The
// orders of three meals are lowered to two, and their families then pay whatever they owe.
fn live_out_the_evening(
  organizer: TestClient,
  outsiders: [TestClient],
  late_gift: Str,
  ending: Ending,
) {
  organizer.send(Server.planning.close(march(1)))
  look_around(outsiders)
  organizer.send(Server.gift_book.confirm(late_gift))
  look_around(outsiders)
  for line in organizer.send(Server.office.report(march(1))).lines.filter(it => it.meals == 3) {
    organizer.send(lowering(line, 1, meals: 2))
    look_around(outsiders)
    bill = organizer.send(Server.ledger.bill(line.household))
    if bill.owed > 0 {
      organizer.send(Server.ledger.record_payment(line.household, Seen.of(bill.paid), bill.owed))
    }

    look_around(outsiders)
  }

  organizer.send(Server.calling_off.call_off(march(1)))
  look_around(outsiders)
  if ending is :brought_back { organizer.send(Server.calling_off.bring_back(march(1))) }
  for outsider in outsiders { use_the_app(outsider) }
}

test "nothing that happens later tells a packer or a neighbor that a family asked" {
  set_time_limit(5m)
  ending = each(Ending.called_off, :brought_back)
  two_worlds.run(play, worlds => {
    (organizer, ali, neighbor, giver) =
      (open_kitchen(), joined("ali"), joined("bashir"), joined("giver"))
    outsiders = [invited("pat", :packer).0, copy neighbor]
    give_and_pay(giver, organizer, 1, meals: 1)
    late_gift = give(giver, 1, meals: 4)
    order(ali, 1, meals: 3)
    order(neighbor, 1, meals: 2)
    _ = worlds.secretly_either(
      owner: ali,
      outsiders: outsiders,
      () => ask_for(ali, 2),
      () => ask_for(ali, 0),
    )
    live_out_the_evening(organizer, outsiders, late_gift, ending)
  })
}

test "nothing that happens later tells a giver who also packs where their gift went" {
  set_time_limit(5m)
  ending = each(Ending.called_off, :brought_back)
  two_worlds.run(play, worlds => {
    (organizer, ali, bashir) = (open_kitchen(), joined("ali"), joined("bashir"))
    (giver, _) = invited("pat", :packer)
    give_and_pay(giver, organizer, 1, meals: 1)
    late_gift = give(giver, 1, meals: 4)
    order(ali, 1, meals: 3)
    order(bashir, 1, meals: 3)
    _ = worlds.secretly_either(
      owner: ali,
      outsiders: [copy giver],
      () => ask_for(ali, 2),
      () => ask_for(bashir, 2),
    )
    live_out_the_evening(organizer, [copy giver], late_gift, ending)
    expect used_in_book(organizer)[..2] == if ending is :brought_back { [1, 1] } else { [0, 0] }
  })
}

test "nothing that happens later tells a family whose gift it had" {
  set_time_limit(5m)
  ending = each(Ending.called_off, :brought_back)
  two_worlds.run(play, worlds => {
    (organizer, ali, bashir) = (open_kitchen(), joined("ali"), joined("bashir"))
    (first, second) = (give(bashir, 1, meals: 1), give(joined("dawud"), 1, meals: 1))
    late_gift = give(bashir, 1, meals: 4)
    order(ali, 1, meals: 3, asked: 2)
    _ = worlds.secretly_either(
      owner: organizer,
      outsiders: [copy ali],
      () => organizer.post_call(Server.gift_book.confirm(first)),
      () => organizer.post_call(Server.gift_book.confirm(second)),
    )

    live_out_the_evening(organizer, [copy ali], late_gift, ending)
    expect covered(ali, 1) == if ending is :brought_back { 2 } else { 0 }
  })
}

// ## Orders that the organizer enters

test "a packer or a neighbor can't tell who placed an order, or that the organizer changed its request" {
  set_time_limit(5m)
  is_placed_first = each(false, true)
  two_worlds.run(play, worlds => {
    (organizer, (ali, id), giver) = (open_kitchen(), invited("ali"), joined("giver"))
    outsiders = [invited("pat", :packer).0, joined("bashir")]
    late_gift = give(giver, 1, meals: 4)
    if is_placed_first { order(ali, 1, meals: 3) }
    _ = worlds.secretly_either(
      owner: organizer,
      outsiders: outsiders,
      () => if is_placed_first {
        organizer.post_call(reentering(organizer, id, 1, meals: 3, asked: 2))
      } else {
        organizer.post_call(entering(id, 1, meals: 3))
      },
      () => if is_placed_first {
        organizer.post_call(Server.office.report(march(1)))
      } else {
        ali.post_call(ordering(1, meals: 3))
      },
    )

    look_around(outsiders)
    live_out_the_evening(organizer, outsiders, late_gift, :brought_back)
  })
}

test "a packer or a neighbor can't tell whether a late order asked and was covered" {
  set_time_limit(5m)
  two_worlds.run(play, worlds => {
    (organizer, (packer, _), neighbor) = (open_kitchen(), invited("pat", :packer), joined("bashir"))
    h = add_household(organizer)
    give_and_pay(packer, organizer, 1, meals: 3)
    order(neighbor, 1, meals: 2, asked: 2)
    organizer.send(Server.planning.close(march(1)))
    outsiders = [packer, neighbor]
    _ = worlds.secretly_either(
      owner: organizer,
      outsiders: outsiders,
      () => organizer.post_call(entering_late(h, 1, meals: 3, asked: 2)),
      () => organizer.post_call(entering_late(h, 1, meals: 3)),
    )

    expect line_of(organizer, h, 1).meals == 3
    look_around(outsiders)
    for outsider in outsiders { use_the_app(outsider) }
  })
}

test "a packer or a neighbor can't tell what a household's note is" {
  set_time_limit(5m)
  two_worlds.run(play, worlds => {
    organizer = open_kitchen()
    outsiders = [invited("pat", :packer).0, joined("bashir")]
    (h, saved) = (add_household(organizer), Details { name: "Household H", note: "555-0100" })
    organizer.send(entering(h, 1, meals: 3, asked: 1))
    change = Edit.of(saved, Details { ..saved, note: "Ring twice" })
    _ = worlds.secretly_either(
      owner: organizer,
      outsiders: outsiders,
      () => organizer.post_call(Server.households.change(h, change)),
      () => organizer.post_call(Server.households.change(h, Edit.of(saved, saved))),
    )

    organizer.send(Server.planning.close(march(1)))
    for outsider in outsiders { use_the_app(outsider) }
  })
}

test "a packer or a family can do nothing to another household, and is never sent its note"
    with test_tabs {
  play(() => {
    (organizer, (_, b)) = (open_kitchen(), invited("b"))
    (outsider, own_id) = invited("pat", each(:family, :packer))
    (h, saved) = (add_household(organizer), Details { name: "Household H", note: "555-0100" })
    organizer.send(entering(h, 1, meals: 3))
    for reply in [
      outsider.post_call(Server.people.list()),
      outsider.post_call(Server.order_taking.households()),
      outsider.post_call(Server.households.add(Details { name: "Household J" })),
      outsider.post_call(Server.households.change(h, Edit.of(saved, saved))),
      outsider.post_call(Server.people.set_disabled(h, true)),
      outsider.post_call(Server.households.remove(h)),
      outsider.post_call(moving_into(h, own_id)),
      outsider.post_call(entering(h, 2, meals: 1)),
      outsider.post_call(entering(b, 2, meals: 1)),
      outsider.post_call(reentering(organizer, h, 1, meals: 1)),
      outsider.post_call(Server.order_taking.cancel(march(1), Seen.of(line_of(organizer, h, 1)))),
    ] {
      expect reply.status() == 403 and not reply.contains("555-0100")
    }

    tab = outsider.open_tab("/")
    for path in ["/evenings/2027-03-01", "/bill", "/packing", "/kitchen/people"] { tab.visit(path) }
    expect not tab.received_text().contains("555-0100")
  })
}
