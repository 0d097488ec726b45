import calls { Edit }
import server/access_test { Customer }
import server/request_search
import server/scenarios { anonymous }
import server/two_worlds
import ./account { joined, signed_in }
import ./helpers { march, open_kitchen, order }
import ./main { play }
import ./orders { Choice }
import ./people { invited }

// This fails if a family can see or change what's another's, or if a family or a packer can use
// what's only for the organizer. It finds each export by itself.
test "each route keeps users apart" with scenarios {
  set_time_limit(5m)
  access_test.run(play_with_evenings, set_up_users, [
    :shared("/_calls/account/join"),
    :shared("/_calls/reset/*"),
    :shared("/_calls/kitchen/details"),
    :shared("/_calls/evenings/upcoming"),
    :shared_table("evenings"),  // Each order adds to its evening's count.
  ])
}

// The test above lets a `:shared` route send anything. This one plays a scene twice, changing only
// a secret, and fails if any route then sends an outsider something different.
test "only the organizer can tell what a member's email address is" with scenarios {
  set_time_limit(5m)
  two_worlds.run(play, worlds => {
    (admin, (bo, _)) = (signed_in("admin"), invited("bo"))
    _ = worlds.secretly_either(
      owner: admin,
      outsiders: [bo, anonymous()],
      () => admin.post_call(Server.people.invite("Ann", "ann@example.com", :family)),
      () => admin.post_call(Server.people.invite("Ann", "amy@example.com", :family)),
    )
  })
}

// This sends generated calls, moves the clock and restarts the server. It fails if a call gets a
// 500, as it would if a mutation forgot to refuse something that a rule forbids.
test "no request breaks a rule" (seed: request_search.Seed) with scenarios {
  set_time_limit(5m)
  request_search.run(play_with_evenings, seed, set_up_users)
}

fn play_with_evenings(scene: fn()) {
  play(() => {
    _ = open_kitchen()
    scene()
  })
}

// What a packer may use comes after `except`, so that a route that's added later is refused too.
const not_for_packers = """
  /_calls/* except /_calls/account/* /_calls/reset/* /_calls/session /_calls/sign_out
  /_calls/kitchen/details /_calls/evenings/* /_calls/gifts/* /_calls/orders/*
  /_calls/packing/* /_calls/bills/*
  """

// This is called for each of two families, on one server.
fn set_up_users(name: Str) -> Customer {
  (family, signed_out, organizer) = (joined(name), joined("old-{name}"), signed_in("admin"))
  expect signed_out.post("/_calls/sign_out", "").status() == 204
  ((packer, _), (leaver, leaver_id)) =
    (invited("packer-{name}", :packer), invited("left-{name}", :organizer))
  order(family, 1, meals: 3, asked: 2, gift_meals: 1)
  change = Edit.of(Choice { meals: 3, asked: 2 }, Choice { meals: 4, asked: 2 })
  _ = family.send(Server.orders.change(march(1), change))
  Customer {
    people: [family],
    staff: [copy organizer, copy packer],
    staff_only: [
      "/_calls/people/*", "/_calls/planning/*", "/_calls/office/*", "/_calls/ledger/*",
      "/_calls/calling_off/*", "/_calls/packing/*", "/_calls/gift_book/*", "/_calls/kitchen/save",
      "/_calls/kitchen/time_zones",
    ],
    refused: [(signed_out, "/_calls/account/me"), (packer, not_for_packers)],
    leavers: [(leaver, organizer.new_call(Server.people.set_disabled(leaver_id, true)))],
  }
}
