// The example in README.md, press by press. Change the two together.
import test_tabs { BrowserTab, css, open_tab }
import server/scenarios { wait }
import ./helpers { join_by_form, lower_by_form, sign_in_by_form }
import ./main { play }

with scenarios, test_tabs

fn fill_in(tab: BrowserTab, fields: [(Str, Str)]) {
  for (label, text) in fields { tab.type(label, text) }
}

fn record_gift(office: BrowserTab, giver: Str, meals: Str) {
  office.click("Gift book")
  office.click("Record a gift")
  fill_in(office, [("Who it's from", giver), ("Meals", meals)])
  office.click("Record it")
}

fn bills_shown(office: BrowserTab) -> Text {
  office.click("Bills")
  office.texts(css("tbody tr > *")).join(" ")
}

test "README.md's example runs an evening, from an empty server to the bills" {
  set_time_limit(2m)
  play(() => {
    office = open_tab("/")
    sign_in_by_form(office, "admin", "a-password")
    office.click("Set up the kitchen")
    fill_in(office, [
      ("Kitchen's name", "Noor Kitchen"),
      ("First day of Ramadan", "2027-03-02"),
      ("Time zone", "new york"),
    ])

    office.click("America/New York")
    office.click("Save")

    office.click(css("[role=tab]", text: "Evenings"))
    office.click("Add evenings")
    fill_in(office, [
      ("Price of a meal", "7.50"),
      ("Most meals you can cook", "20"),
      ("Orders close at", "12:00"),
      ("Pickup from", "17:00"),
    ])

    office.click("Add to the calendar")
    record_gift(office, "Idris", meals: "3")

    for (name, meals, asked) in [("A", "5", "4"), ("B", "3", "3")] {
      family = open_tab("/", browser: name)
      join_by_form(family, name)
      family.click("Order for this evening")
      fill_in(family, [("Meals for your household", meals), ("Meals to be covered", asked)])
      family.click("Place order")
      wait(5s)
    }

    office.click(css("[role=tab]", text: "Evenings"))
    office.click("Tue, Mar 2")
    office.click("Lower A's order")
    lower_by_form(office, "3")
    expect office.texts(css("tbody tr > :nth-child(-n+3)")).join(" ") == "A 3 3 B 3 3"

    office.click("Close orders now")
    office.click("Close them")
    expect bills_shown(office) == "A 3 2 $0.00 $7.50 B 3 1 $0.00 $15.00"

    record_gift(office, "Maryam", meals: "5")
    expect office.texts(css("tbody tr > :nth-child(5)")) == ["3 of 3", "3 of 5"]
    expect bills_shown(office) == "A 3 3 $0.00 $0.00 B 3 3 $0.00 $0.00"
  })
}
