// A form that was opened for an order is closed for good once that order is gone.
import calls { Seen }
import test_tabs { BrowserTab, css }
import server/scenarios { TestClient, wait }
import ./helpers { add_household, line_of, march, open_kitchen, order }
import ./main { play }
import ./orders { Choice }
import ./people { invited }

with scenarios, test_tabs

test "Lower an order doesn't come back over another household's new order" {
  play(() => {
    (organizer, (a, a_id)) = (open_kitchen(), invited("a"))
    h = add_household(organizer)
    order(a, 1, meals: 5)
    tab = organizer.open_tab("/kitchen/evenings/2027-03-01")
    tab.click("Lower a's order")
    a.send(Server.orders.cancel(march(1), Seen.of(Choice { meals: 5 })))
    wait(5s)

    tab.click("Take an order")
    tab.type(css("[role=combobox]"), "household")
    tab.click(css("[role=option]"))
    tab.focus("Meals for their household")
    order(a, 1, meals: 6)
    wait(5s)
    expect tab.texts(css("dialog h2")) == ["Take an order"]
    expect tab.is_focused("Meals for their household")
    tab.type("Meals for their household", "2")
    tab.press("enter")
    expect (line_of(organizer, h, 1).meals, line_of(organizer, a_id, 1).meals) == (2, 6)
  })
}
