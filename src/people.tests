import tasks
import test_tabs { css, open_tab }
import server/scenarios { TestClient, anonymous, checkpoint, stored_rows }
import ./helpers {
  covered, give_and_pay, id_of, invited, joined, mailed_code, march, open_kitchen, order, ordering,
  owed, pay, signed_in, wait_for_closing, wait_until,
}
import ./ledger
import ./main { play }
import ./office
import ./people
import ./reset
import ./account

test "an organizer invites another, demotes them, and disables them" with scenarios, test_tabs {
  play(() => {
    (office, since) = (signed_in("admin").open_tab("/kitchen/people"), checkpoint())
    office.click("Invite someone")
    office.type("Their name", "ann")
    office.type("Their email", "ann@example.com")
    office.type("Their role", "Organizer")
    office.click("Invite")
    anonymous().send(Server.reset.set_password(mailed_code("ann", since), "a-password"))

    ann = signed_in("ann")
    expect ann.send(Server.people.list()).size == 2
    office.click("Change ann@example.com")
    office.click("Make packer")
    expect ann.send(Server.people.list()) fails e and e.kind is :forbidden
    office.click("Change ann@example.com")
    office.click("Disable")
    expect office.has_text(css("dialog"), "This cancels their orders and requests")
    expect ann.send(Server.account.me()).may_pack
    office.click("Disable them")
    expect ann.send(Server.people.list()) fails e and e.kind is :signed_out
    office.click("Change ann@example.com")
    office.click("Enable")
    expect signed_in("ann").send(Server.account.me()).may_pack
  })
}

test "a packer can't see people's accounts, invite anyone or give a role" with scenarios {
  play(() => {
    ((ann, ann_id), (_, bo_id)) = (invited("ann", :packer), invited("bo"))
    expect ann.send(Server.people.list()) fails e and e.kind is :forbidden
    inviting = Server.people.invite("cy", "cy@example.com", :family)
    expect ann.send(inviting) fails e and e.kind is :forbidden
    expect ann.send(Server.people.set_role(ann_id, :organizer)) fails e and e.kind is :forbidden
    expect ann.send(Server.people.set_disabled(bo_id, true)) fails e and e.kind is :forbidden
  })
}

test "an organizer can disable another, even the first, but not themselves" with scenarios {
  play(() => {
    ((ann, ann_id), first) = (invited("ann", :organizer), signed_in("admin"))
    ann.send(Server.people.set_disabled(id_of(ann, "admin"), true))
    expect first.send(Server.people.list()) fails e and e.kind is :signed_out
    expect ann.send(Server.people.set_disabled(ann_id, true)) fails e and e.kind is :forbidden
  })
}

// ## Disabling an account that has orders

test "a disabled account's open order takes no gifts, and enabling doesn't restore it"
    with scenarios {
  play(() => {
    (organizer, ali, (bashir, bashir_id)) = (open_kitchen(), joined("ali"), invited("bashir"))
    give_and_pay(joined("giver"), organizer, 1, meals: 6)
    order(bashir, 1, meals: 2, asked: 2)
    for family in [copy ali, copy bashir] { order(family, 2, meals: 4, asked: 4) }
    wait_until(13)
    organizer.send(Server.people.set_disabled(bashir_id, true))
    wait_until(14)
    organizer.send(Server.people.set_disabled(bashir_id, false))
    expect covered(signed_in("bashir"), 1) == 2
    expect organizer.send(Server.office.report(march(2))).summary.ordered == 4
    wait_for_closing(day: 2)
    expect covered(ali, 2) == 4 and owed(ali) == 0
  })
}

test "an order that's placed just as its account is disabled doesn't outlive that" with scenarios {
  play(() => {
    (organizer, (ali, ali_id)) = (open_kitchen(), invited("ali"))
    statuses = simulate(only: [], () => tasks.map_index(2, i => if i == 0 {
      ali.post_call(ordering(1, meals: 4, asked: 4)).status()
    } else {
      organizer.post_call(Server.people.set_disabled(ali_id, true)).status()
    }))

    expect statuses[0] is 200 | 401 and statuses[1] == 200
    expect organizer.send(Server.office.report(march(1))).lines.is_empty()
  })
}

// ## Withdrawing an invitation

// Invites Ann to be an organizer, and returns her account's id and the code in her link.
fn invite_ann(organizer: TestClient) -> (Text, Text) {
  since = checkpoint()
  organizer.send(Server.people.invite("Ann", "ann@example.com", :organizer))
  (id_of(organizer, "ann"), mailed_code("ann", since))
}

test "withdrawing an invitation ends its link, and frees its address but not its role"
    with scenarios, test_tabs {
  play(() => {
    organizer = signed_in("admin")
    (_, code) = invite_ann(organizer)
    office = organizer.open_tab("/kitchen/people")
    office.click("Change ann@example.com")
    office.click("Withdraw the invitation")
    expect not office.is_visible("ann@example.com")
    expect stored_rows("names").size == 1
    expect anonymous().send(Server.reset.set_password(code, "a-password")) fails _
    expect not joined("ann").send(Server.account.me()).may_pack
  })
}

test "an invitation can't be withdrawn by a packer, or once it's accepted" with scenarios {
  play(() => {
    (organizer, (packer, _)) = (signed_in("admin"), invited("pat", :packer))
    (id, code) = invite_ann(organizer)
    expect packer.send(Server.people.withdraw(id)) fails e and e.kind is :forbidden
    anonymous().send(Server.reset.set_password(code, "a-password"))
    expect organizer.send(Server.people.withdraw(id)) fails e and e.code == "in_use"
    expect signed_in("ann").send(Server.account.me()).name == "Ann"
  })
}

test "an invitation that's accepted just as it's withdrawn leaves a whole account or none"
    with scenarios {
  play(() => {
    organizer = signed_in("admin")
    (id, code) = invite_ann(organizer)
    statuses = simulate(only: [], () => tasks.map_index(2, i => if i == 0 {
      anonymous().post_call(Server.reset.set_password(code, "a-password")).status()
    } else {
      organizer.post_call(Server.people.withdraw(id)).status()
    }))

    expect statuses.count(status => status == 200) == 1
    names = organizer.send(Server.people.list()).map(it => copy it.name).sorted()
    expect names == if statuses[0] == 200 { ["Ann", "Organizer"] } else { ["Organizer"] }
  })
}

test "withdrawing an invitation doesn't lose a payment that was recorded for it" with scenarios {
  play(() => {
    organizer = signed_in("admin")
    (id, _) = invite_ann(organizer)
    pay(organizer, id, 20)
    expect organizer.send(Server.people.withdraw(id)) fails e and e.message.contains("payment")
    expect organizer.send(Server.ledger.balances()).map(it => it.paid) == [20]

    receipt = copy organizer.send(Server.ledger.bill(id)).receipts[0]
    organizer.send(Server.ledger.remove_payment(id, receipt.id))
    organizer.send(Server.people.withdraw(id))
  })
}
