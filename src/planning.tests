import server/scenarios { TestClient, anonymous }
import ./calendar { Phase }
import ./calling_off
import ./helpers {
  at, covered, give_and_pay, joined, march, noor_kitchen, open_kitchen, order, set_time_zone,
  set_up_kitchen, signed_in, usual_plan, wait_until,
}
import ./kitchen { Details }
import ./main { play }
import ./evenings

with scenarios

fn phases(family: TestClient) -> List<Phase> {
  family.send(Server.evenings.upcoming()).map(evening => evening.phase)
}

test "adding a run of evenings leaves those that are there as they were" {
  play(() => {
    organizer = open_kitchen()
    soup = Plan { ..usual_plan(), menu: "Soup" }
    expect organizer.send(Server.planning.add(march(3), march(10), soup)) == 7
    evenings = joined("ali").send(Server.evenings.upcoming())
    expect evenings.size == 10 and evenings.find_where(evening => evening.plan == soup) == 3
    expect evenings[0].day_of_ramadan == 22 and evenings[8].day_of_ramadan == 30
    expect evenings[9].day_of_ramadan is none
    expect anonymous().send(Server.evenings.upcoming()) fails e and e.kind is :signed_out
  })
}

test "each mistake in a plan is explained" {
  play(() => {
    expect signed_in("admin").send(Server.planning.add(march(1), march(1), usual_plan())) fails e
      and e.message.contains("Set up the kitchen first")
    organizer = set_up_kitchen()
    (last, closes, reason) = each(
      (march(1), at(3), "would have closed already"),
      (march(1), at(19), "close before pickup"),
      (march(1).plus_days(each(-1, 31)) else never, at(12), "within a month"),
    )
    adding = Server.planning.add(march(1), last, Plan { ..usual_plan(), closes })
    expect organizer.send(adding) fails e and e.message.contains(reason)
    expect phases(organizer).is_empty()
  })
}

test "orders close at noon on the kitchen's clock, and the evening is listed until its midnight" {
  play(() => {
    organizer = open_kitchen()
    wait_until(11, 58)
    expect phases(organizer) == [:open, :open, :open]
    wait_until(12)
    expect phases(organizer) == [:closed, :open, :open]
    wait_until(23, 58)
    expect phases(organizer) == [:closed, :open, :open]
    wait_until(24)
    expect phases(organizer) == [:open, :open]
  })
}

test "the closing time can be put off, but not into the past or once it has come" {
  play(() => {
    organizer = open_kitchen()
    (early, late) =
      (Plan { ..usual_plan(), closes: at(3) }, Plan { ..usual_plan(), closes: at(14) })
    expect organizer.send(Server.planning.change(march(1), Edit.of(usual_plan(), early))) fails e
      and e.message == "That time has passed."
    _ = organizer.send(Server.planning.change(march(1), Edit.of(usual_plan(), late)))
    wait_until(13)
    expect phases(organizer)[0] is :open
    wait_until(14)
    later = Plan { ..late, closes: at(16) }
    expect organizer.send(Server.planning.change(march(1), Edit.of(late, later))) fails e
      and e.message.contains("Orders have closed")
  })
}

test "the closing time can be put off while an evening is called off" {
  play(() => {
    (organizer, late) = (open_kitchen(), Plan { ..usual_plan(), closes: at(14) })
    order(joined("ali"), 1, meals: 2)
    organizer.send(Server.calling_off.call_off(march(1)))
    _ = organizer.send(Server.planning.change(march(1), Edit.of(usual_plan(), late)))
    wait_until(13)
    organizer.send(Server.calling_off.bring_back(march(1)))
    expect phases(organizer)[0] is :open
  })
}

test "correcting the time zone moves the deadlines" {
  play(() => {
    organizer = open_kitchen()
    in_london = Details { ..noor_kitchen(), time_zone: "Europe/London" }
    _ = organizer.send(Server.kitchen.save(Edit.of(some(noor_kitchen()), some(in_london))))
    wait_until(7)  // It's noon in London.
    expect phases(organizer) == [:closed, :open, :open]
  })
}

test "an evening that closed by the wrong clock takes late gifts until the right midnight" {
  play(() => {
    (organizer, ali) = (open_kitchen(), joined("ali"))
    set_time_zone(organizer, "Europe/London")
    order(ali, 1, meals: 2, asked: 2)
    wait_until(8)
    set_time_zone(organizer, "America/New_York")
    wait_until(20)  // It's already tomorrow in London.
    expect phases(ali) == [:closed, :open, :open]
    give_and_pay(joined("giver"), organizer, 1, meals: 2)
    expect covered(ali, 1) == 2
  })
}

test "an evening that's brought back closes by the clock that the kitchen has now" {
  play(() => {
    (organizer, ali) = (open_kitchen(), joined("ali"))
    set_time_zone(organizer, "Europe/London")
    order(ali, 1, meals: 2)
    organizer.send(Server.calling_off.call_off(march(1)))
    set_time_zone(organizer, "America/New_York")
    organizer.send(Server.calling_off.bring_back(march(1)))
    wait_until(11, 58)
    expect phases(ali)[0] is :open
    wait_until(12)
    expect phases(ali)[0] is :closed
  })
}
