import tasks
import test_tabs { css }
import server/scenarios { TestClient, checkpoint, stored_rows }
import ./helpers { add_household, family_named, id_of, invited, joined, pay, rename, signed_in }
import ./ledger
import ./main { play }
import ./people

with scenarios

fn names_listed(organizer: TestClient) -> List<Text> {
  organizer.send(Server.people.list()).map(it => copy it.name).sorted()
}

fn edit_household(organizer: TestClient, id: Str, name: Str, note: Str = "555-0100") {
  saved = organizer.send(Server.people.list()).first_where(it => it.id == id) else never
  change = Edit.of(Details { name: saved.name, note: saved.note }, Details { name, note })
  _ = organizer.send(Server.households.change(id, change))
}

test "the organizer adds, edits, disables, enables and removes a household, and nobody is mailed"
    with test_tabs {
  play(() => {
    (tab, since) = (signed_in("admin").open_tab("/kitchen/people"), checkpoint())
    tab.click("Add a household")
    tab.type("Name", "Household H")
    tab.click("Add")
    expect tab.texts(css("tbody tr:first-child > :nth-child(-n+3)"))
      == ["Household H", "(no account)", "–"]

    tab.click("Change Household H")
    expect tab.texts(css("[role=menuitem]"))
      == ["Edit", "Move into an account", "Remove", "Disable"]
    tab.click("Edit")
    tab.type("Name", "Hana")
    tab.type("Contact note", "5".repeat(501))
    tab.click("Save")
    expect tab.is_visible("Keep this to 500 characters.")
    tab.type("Contact note", "é".repeat(500))
    tab.click("Save")
    expect tab.texts(css(".note")) == ["é".repeat(500)]

    tab.click("Change Hana")
    tab.click("Disable")
    expect tab.has_text(css("dialog"), "Disable Hana (no account)?")
    tab.click("Disable them")
    expect tab.texts(css("tbody .badge")) == ["Disabled"]
    tab.click("Change Hana")
    tab.click("Enable")
    expect tab.count(css("tbody .badge")) == 0

    tab.click("Change Hana")
    tab.click("Remove")
    tab.click("Remove them")
    expect tab.texts(css("tbody tr > :first-child")) == ["Organizer"]
    expect stored_rows("no_account").is_empty() and since.outgoing_calls("MAIL").is_empty()
  })
}

test "a name that's taken is refused, but a household keeps one that an account takes later" {
  play(() => {
    organizer = signed_in("admin")
    ((_, _), (b, _)) = (family_named("a", "Family A"), family_named("b", "Family B"))
    h = add_household(organizer)
    for taken in [" family a ", "HOUSEHOLD H"] {
      expect add_household(organizer, taken) fails e and e.message.contains("already has that name")
    }

    expect edit_household(organizer, h, "FAMILY B") fails e and e.field == "name"
    rename(b, "household h")
    edit_household(organizer, h, "Household H", note: "555-0199")
    expect names_listed(organizer) == ["Family A", "Household H", "Organizer", "household h"]
    expect organizer.send(Server.ledger.bill(h)).name == "Household H (no account)"
  })
}

test "of three organizers who add one household at the same time, one succeeds" {
  play(() => {
    organizers = [signed_in("admin"), invited("omar", :organizer).0, invited("zed", :organizer).0]
    adding = Server.households.add(Details { name: "Household H" })
    statuses = tasks.map_index(3, i => organizers[i].post_call(adding).status())
    expect statuses.count(status => status == 200) == 1 and stored_rows("no_account").size == 1
  })
}

test "a household can't be removed while it has a payment" {
  play(() => {
    organizer = signed_in("admin")
    h = add_household(organizer)
    pay(organizer, h, 20)
    expect organizer.send(Server.households.remove(h)) fails e and e.message.contains("payment")
    expect organizer.send(Server.ledger.balances()).map(it => it.paid) == [20]
  })
}

test "an account isn't treated as a household without one, nor the other way around" {
  play(() => {
    (organizer, _) = (signed_in("admin"), joined("ali"))
    (h, ali) = (add_household(organizer), id_of(organizer, "ali"))
    expect organizer.send(Server.people.set_role(h, :packer)) fails e and e.kind is :not_found
    expect organizer.send(Server.people.withdraw(h)) fails e and e.kind is :not_found
    expect organizer.send(Server.households.remove(ali)) fails e and e.kind is :not_found
    expect edit_household(organizer, ali, "Bashir") fails e and e.kind is :not_found
    expect names_listed(organizer) == ["Household H", "Organizer", "ali"]
  })
}

test "an id doesn't show whether its household has an account, even by how it sorts" {
  play(() => {
    ids = [invited("ali").1, add_household(signed_in("admin")), invited("bashir").1]
    expect ids.sorted() == ids and ids.all(id => id.size == ids[0].size and id[0] == ids[0][0])
  })
}
