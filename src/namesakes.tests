// Telling apart accounts that have the same name.
import test_tabs { css }
import server/scenarios { TestClient }
import ./bills
import ./gift_book
import ./gifts
import ./helpers {
  give, give_and_pay, id_of, invited, joined, march, open_kitchen, order, pay, rename,
}
import ./ledger
import ./main { play }
import ./office
import ./packing
import ./planning

with scenarios

// Each name gets an account, from a@example.com on, which orders, gives a meal that's used, and
// promises two more. March 1 has then closed. Returns the organizer and the families.
fn families_named(names: [Str]) -> (TestClient, List<TestClient>) {
  organizer = open_kitchen()
  var families = List<TestClient>()
  for i, name in names {
    login = ["a", "b", "c", "d"][i]
    family = joined(login)
    rename(family, name)
    order(family, 1, meals: 2, asked: 1)
    give_and_pay(family, organizer, 1, meals: 1)
    _ = give(family, 1, meals: 2)
    families.push(family)
  }

  organizer.send(Server.planning.close(march(1)))
  (organizer, families)
}

const first = "Family A (a@example.com)"
const shown: List<Text> = [first, "family a (b@example.com)", "Family B"]

test "the organizer's screens have the emails of two accounts with one name, and no other"
    with test_tabs {
  play(() => {
    (organizer, _) = families_named(["Family A", "family a", "Family B"])
    tab = organizer.open_tab("/kitchen/gifts")
    expect tab.texts(css(".unpaid strong")) == shown
    expect tab.texts(css("tbody tr > :first-child")) == shown
    tab.visit("/kitchen/bills")
    expect tab.texts(css("tbody tr > :first-child")) == shown
    tab.click(first)
    expect tab.texts(css("h1")) == [first]
    tab.visit("/kitchen/evenings/2027-03-01")
    expect tab.texts(css("tbody tr > :first-child")) == shown
    expect tab.texts(css(".used li > div")) == shown

    for client in [invited("pat", :packer).0, invited("omar", :organizer).0] {
      packing = client.open_tab("/packing")
      expect packing.count(css("tbody tr")) == 3
        and not packing.received_text().contains("@example.com")
    }
  })
}

test "the organizer's dialogs have the email of an account that has a namesake" with test_tabs {
  play(() => {
    (organizer, _) = families_named(["Family A", "family a"])
    id = id_of(organizer, "a")
    pay(organizer, id, 5)
    for (path, button) in [
      ("gifts", "Confirm {first}'s $15.00"),
      ("gifts", "Remove {first}'s $15.00"),
      ("bills/{id}", "Remove $5.00"),
      ("evenings/2027-03-01", "Lower {first}'s order"),
    ] {
      tab = organizer.open_tab("/kitchen/{path}")
      tab.click(button)
      expect tab.has_text(css("dialog"), first)
    }
  })
}

// Names that match have the same `group`.
table Name           | text: Str      | group: Int {
  plain              | "Émile Ali"    | 1
  lower              | "émile ali"    | 1
  upper              | "ÉMILE ALI"    | 1
  padded             | "  Émile Ali " | 1
  joined_up          | "ÉmileAli"     | 2
  unaccented         | "Emile Ali"    | 3
  like_the_organizer | "organizer"    | 4
}

test "just the accounts whose names match have an email, and only for the organizer" (
  names: [Name; 4],
) {
  set_time_limit(2m)
  play(() => {
    (organizer, families) = families_named(names.map(name => name.text))
    packer = invited("pat", :packer).0
    for i, login in ["a", "b", "c", "d"] {
      has_namesake =
        names[i] is :like_the_organizer or names.count(it => it.group == names[i].group) > 1
      for reply in [
        organizer.post_call(Server.gift_book.list()),
        organizer.post_call(Server.ledger.balances()),
        organizer.post_call(Server.ledger.bill(id_of(organizer, login))),
        organizer.post_call(Server.office.report(march(1))),
      ] {
        expect reply.contains("{login}@example.com") == has_namesake
      }

      for reply in [
        families[i].post_call(Server.bills.mine()),
        families[i].post_call(Server.gifts.mine()),
        packer.post_call(Server.packing.list(march(1))),
        organizer.post_call(Server.packing.list(march(1))),
      ] {
        expect reply.status() == 200 and not reply.contains("@")
      }
    }
  })
}
