import test_tabs { css }
import server/scenarios
import ./helpers { invited, joined, noor_kitchen, set_up_kitchen, signed_in }
import ./main { play }

with scenarios

test "the organizer sets the kitchen up, and families then see it" with test_tabs {
  play(() => {
    family = joined("ali").open_tab("/")
    expect family.is_visible("The kitchen isn't taking orders yet.")

    tab = signed_in("admin").open_tab("/")
    tab.click("Set up the kitchen")
    tab.type("Kitchen's name", "Noor Kitchen")
    tab.type("First day of Ramadan", "2027-02-08")
    tab.type("Time zone", "new york")
    tab.click("America/New York")
    tab.click("Save")
    expect signed_in("admin").send(Server.kitchen.details())?.time_zone == "America/New_York"
    family.reload()
    expect family.has_text(css(".brand"), "Noor Kitchen")
  })
}

test "only the organizer changes the kitchen, and only to a real time zone" {
  play(() => {
    organizer = set_up_kitchen()
    on_mars = Details { ..noor_kitchen(), time_zone: "Mars/Olympus" }
    saving = Server.kitchen.save(Edit.of(some(noor_kitchen()), some(on_mars)))
    expect organizer.send(saving) fails e and e.message == "Choose the kitchen's time zone."
    expect invited("pat", each(:family, :packer)).0.send(saving) fails e and e.kind is :forbidden
  })
}
