// What the scenes share. Each starts on Monday, March 1, 2027, just after 09:00 UTC, which is 04:00
// at the kitchen in New York.
import calls { Edit }
import time
import server/scenarios { TestClient }
import ./account { signed_in }
import ./kitchen { Details }

pub fn march(day: Int) -> time.Date { time.Date.of(2027, 3, day) else panic("that's in March") }

pub fn noor_kitchen() -> Details {
  Details {
    name: "Noor Community Kitchen",
    pickup_place: "The side door, 48 Cedar Street",
    how_to_pay: "Hand cash to Maryam after prayers.",
    time_zone: "America/New_York",
    first_fast: time.Date.of(2027, 2, 8) else panic("that's a date"),
  }
}

// Sets the kitchen up, and returns its organizer.
pub fn set_up_kitchen() -> TestClient {
  organizer = signed_in("admin")
  saved = organizer.send(Server.kitchen.details())
  _ = organizer.send(Server.kitchen.save(Edit.of(saved, some(noor_kitchen()))))
  organizer
}
