import server/scenarios { TestClient, anonymous, wait }
import ./account { joined, signed_in }
import ./calendar { Phase }
import ./helpers { at, march, noor_kitchen, open_kitchen, set_up_kitchen, usual_plan }
import ./kitchen { Details }
import ./main { play }
import ./evenings

with scenarios

fn phases(family: TestClient) -> List<Phase> {
  family.send(Server.evenings.upcoming()).map(evening => evening.phase)
}

test "adding a run of evenings leaves those that are there as they were" {
  play(() => {
    organizer = open_kitchen()
    soup = Plan { ..usual_plan(), menu: "Soup" }
    expect organizer.send(Server.planning.add(march(3), march(10), soup)) == 7
    evenings = joined("ali").send(Server.evenings.upcoming())
    expect evenings.size == 10 and evenings.find_where(evening => evening.plan == soup) == 3
    expect evenings[0].day_of_ramadan == 22 and evenings[8].day_of_ramadan == 30
    expect evenings[9].day_of_ramadan is none
    expect anonymous().send(Server.evenings.upcoming()) fails e and e.kind is :signed_out
  })
}

test "each mistake in a plan is explained" {
  play(() => {
    expect signed_in("admin").send(Server.planning.add(march(1), march(1), usual_plan())) fails e
      and e.message.contains("Set up the kitchen first")
    organizer = set_up_kitchen()
    (last, closes, reason) = each(
      (march(1), at(3), "would have closed already"),
      (march(1), at(19), "close before pickup"),
      (march(1).plus_days(each(-1, 31)) else never, at(12), "within a month"),
    )
    adding = Server.planning.add(march(1), last, Plan { ..usual_plan(), closes })
    expect organizer.send(adding) fails e and e.message.contains(reason)
    expect phases(organizer).is_empty()
  })
}

test "orders close at noon on the kitchen's clock, and the evening is listed until its midnight" {
  play(() => {
    organizer = open_kitchen()
    wait(7h + 58m)
    expect phases(organizer) == [:open, :open, :open]
    wait(2m)
    expect phases(organizer) == [:closed, :open, :open]
    wait(11h + 58m)
    expect phases(organizer) == [:closed, :open, :open]
    wait(2m)
    expect phases(organizer) == [:open, :open]
  })
}

test "the closing time can be put off, but not into the past or once it has come" {
  play(() => {
    organizer = open_kitchen()
    (early, late) =
      (Plan { ..usual_plan(), closes: at(3) }, Plan { ..usual_plan(), closes: at(14) })
    expect organizer.send(Server.planning.change(march(1), Edit.of(usual_plan(), early))) fails e
      and e.message == "That time has passed."
    _ = organizer.send(Server.planning.change(march(1), Edit.of(usual_plan(), late)))
    wait(9h)
    expect phases(organizer)[0] is :open
    wait(1h)
    later = Plan { ..late, closes: at(16) }
    expect organizer.send(Server.planning.change(march(1), Edit.of(late, later))) fails e
      and e.message.contains("Orders have closed")
  })
}

test "correcting the time zone moves the deadlines" {
  play(() => {
    organizer = open_kitchen()
    in_london = Details { ..noor_kitchen(), time_zone: "Europe/London" }
    _ = organizer.send(Server.kitchen.save(Edit.of(some(noor_kitchen()), some(in_london))))
    wait(3h)
    expect phases(organizer) == [:closed, :open, :open]
  })
}
