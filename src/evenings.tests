import test_tabs { css }
import server/scenarios
import ./helpers { joined, open_kitchen, set_up_kitchen, wait_until }
import ./main { play }

with scenarios, test_tabs

test "the organizer adds the rest of Ramadan, and gives one evening its own menu" {
  play(() => {
    tab = set_up_kitchen().open_tab("/")
    tab.click("Plan the evenings")
    tab.click("Add evenings")
    expect tab.value("First evening") == "2027-03-02" and tab.value("Last evening") == "2027-03-09"
    tab.type("Menu", "Harira")
    tab.type("Price of a meal", "6")
    tab.type("Most meals you can cook", "40")
    tab.type("Orders close at", "13:00")
    tab.type("Pickup from", "17:30")
    tab.click("Add to the calendar")
    expect tab.is_visible("Added 8 evenings.") and tab.count(css("tbody tr")) == 8

    tab.click("Wed, Mar 3")
    tab.click("Edit")
    tab.type("Menu", "Haleem")
    tab.type("Most meals you can cook", "4")
    tab.click("Save")

    family = joined("ali").open_tab("/")
    expect family.texts(css(".evening .dish"))[..3] == ["Harira", "Haleem", "Harira"]
    expect family.texts(css(".evening .badge"))[..3] == ["Order", "4 meals left", "Order"]
    expect family.texts(css(".evening small"))[7] == "30 Ramadan"
  })
}

test "the banner has tonight's facts, and follows the clock" {
  play(() => {
    _ = open_kitchen()
    tab = joined("ali").open_tab("/")
    expect tab.texts(css(".banner hgroup > *"))
      == ["Tonight's iftar · 22 Ramadan", "Monday, Mar 1", "Chicken biryani"]
    expect tab.texts(css(".facts li")) == [
      "Order by 12:00 PM",
      "$7.50 a meal",
      "Pickup from 5:00 PM · The side door, 48 Cedar Street",
    ]
    tab.hide()
    wait_until(12)
    tab.show()
    expect tab.texts(css(".evening .badge")) == ["Orders closed", "Order", "Order"]
  })
}
