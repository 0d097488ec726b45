import calls { Edit, Seen }
import server/access_test { Customer }
import server/request_search
import server/scenarios { TestClient, anonymous }
import server/two_worlds
import ./gift_book
import ./households { Details }
import ./helpers {
  add_household, entering, entering_late, id_of, invited, joined, line_of, lowering, march,
  moving_into, open_kitchen, order, reentering, signed_in, usual_plan,
}
import ./main { play }
import ./orders { Choice }
import ./office
import ./evenings
import ./planning
import ./packing
import ./rows { Plan }
import ./order_taking
import ./people

// This fails if a family can see or change what's another's, or if a family or a packer can use
// what's only for the organizer. It finds each export by itself.
test "each route keeps users apart" with scenarios {
  set_time_limit(5m)
  access_test.run(play_with_evenings, set_up_users, [
    :shared("/_calls/account/join"),
    :shared("/_calls/reset/*"),
    :shared("/_calls/kitchen/details"),
    :shared("/_calls/evenings/upcoming"),
    :shared_table("evenings"),  // Each order adds to its evening's count.
  ])
}

// The test above lets a `:shared` route send anything. This one plays a scene twice, changing only
// a secret, and fails if any route then sends an outsider something different.
test "only the organizer can tell what a member's email address is" with scenarios {
  set_time_limit(5m)
  two_worlds.run(play, worlds => {
    (admin, (bo, _)) = (signed_in("admin"), invited("bo"))
    _ = worlds.secretly_either(
      owner: admin,
      outsiders: [bo, anonymous()],
      () => admin.post_call(Server.people.invite("Ann", "ann@example.com", :family)),
      () => admin.post_call(Server.people.invite("Ann", "amy@example.com", :family)),
    )
  })
}

// This sends generated calls, moves the clock and restarts the server. It fails if a call gets a
// 500, as it would if a mutation forgot to refuse something that a rule forbids.
test "no request breaks a rule" (seed: request_search.Seed) with scenarios {
  set_time_limit(5m)
  request_search.run(play_with_evenings, seed, set_up_users)
}

fn play_with_evenings(scene: fn()) {
  play(() => {
    roomy = Plan { ..usual_plan(), capacity: 10_000 }
    _ = open_kitchen().send(Server.planning.add(march(4), march(4), roomy))
    scene()
  })
}

// What a packer may use comes after `except`, so that a route that's added later is refused too.
const not_for_packers = """
  /_calls/* except /_calls/account/* /_calls/reset/* /_calls/session /_calls/sign_out
  /_calls/kitchen/details /_calls/evenings/* /_calls/gifts/* /_calls/orders/*
  /_calls/packing/* /_calls/bills/*
  """

// This is called for each of two families, on one server.
fn set_up_users(name: Str) -> Customer {
  (family, signed_out, organizer) = (joined(name), joined("old-{name}"), signed_in("admin"))
  expect signed_out.post("/_calls/sign_out", "").status() == 204
  ((packer, _), (leaver, leaver_id)) =
    (invited("packer-{name}", :packer), invited("left-{name}", :organizer))
  invite_and_withdraw(name, organizer)
  record_and_lower(name, organizer)
  order_for_a_caller(name, organizer)
  order_and_lower(name, family, organizer)
  close_and_pack(name, family, organizer)
  Customer {
    people: [family],
    staff: [copy organizer, copy packer],
    staff_only: [
      "/_calls/people/*", "/_calls/planning/*", "/_calls/office/*", "/_calls/ledger/*",
      "/_calls/calling_off/*", "/_calls/packing/*", "/_calls/gift_book/*", "/_calls/kitchen/save",
      "/_calls/kitchen/time_zones", "/_calls/households/*", "/_calls/order_taking/*",
      "/_calls/moving/*", "/_calls/late_orders/*",
    ],
    refused: [(signed_out, "/_calls/account/me"), (packer, not_for_packers)],
    leavers: [(leaver, organizer.new_call(Server.people.set_disabled(leaver_id, true)))],
  }
}

// ## Calls that the tests above can't make up, and so copy

fn invite_and_withdraw(name: Str, organizer: TestClient) {
  organizer.send(Server.people.invite("guest-{name}", "guest-{name}@example.com", :family))
  guest = organizer.send(Server.people.list()).last()?.id else panic("they've just been invited")
  organizer.send(Server.people.withdraw(guest))
}

fn record_and_lower(name: Str, organizer: TestClient) {
  organizer.send(Server.gift_book.record("box-{name}", 500))
  gift = organizer.send(Server.gift_book.list()).last()?.id else panic("it's just been recorded")
  organizer.send(Server.gift_book.lower(gift, 50))
}

// The tests copy these for dozens of households, so they're for March 4, which has room for that.
fn order_for_a_caller(name: Str, organizer: TestClient) {
  id = add_household(organizer, "caller-{name}")
  saved = Details { name: "caller-{name}", note: "555-0100" }
  _ = organizer.send(Server.households.change(id, Edit.of(saved, Details { ..saved, note: name })))
  organizer.send(entering(id, 4, meals: 1))
  organizer.send(Server.order_taking.cancel(march(4), Seen.of(line_of(organizer, id, 4))))
  organizer.send(entering(id, 4, meals: 2, asked: 1))
  organizer.send(reentering(organizer, id, 4, meals: 1, asked: 1))
  joiner = add_household(organizer, "joiner-{name}")
  organizer.send(entering(joiner, 4, meals: 1))
  organizer.send(moving_into(joiner, id_of(organizer, "old-{name}"), name: "joiner-{name}"))
}

fn order_and_lower(name: Str, family: TestClient, organizer: TestClient) {
  order(family, 3, meals: 3, asked: 2, gift_meals: 1)
  change = Edit.of(Choice { meals: 3, asked: 2 }, Choice { meals: 4, asked: 2 })
  _ = family.send(Server.orders.change(march(3), change))
  lines = organizer.send(Server.office.report(march(3))).lines
  line = lines.first_where(it => it.name == name) else panic("they've just ordered")
  organizer.send(lowering(line, 3, meals: 3))
}

fn close_and_pack(name: Str, family: TestClient, organizer: TestClient) {
  upcoming = family.send(Server.evenings.upcoming())
  date = upcoming.first_where(it => it.phase is :open)?.date else panic("there are four evenings")
  order(family, date.day, meals: 2, asked: 2)
  organizer.send(Server.planning.close(date))
  organizer.send(entering_late(add_household(organizer, "walk-in-{name}"), date.day, meals: 1))
  key = (date, copy organizer.send(Server.office.report(date)).lines[0].household)
  organizer.send(Server.packing.set_packed(key, Seen.of(2), true))
  organizer.send(Server.packing.set_collected(key, true))
}
