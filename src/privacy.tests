// Each scene is played twice, changing only a secret. The outsiders then call every export,
// including any that's added later, and the test fails if they're sent anything different.
import calls { Edit }
import server/scenarios { Reply, TestClient, anonymous }
import server/two_worlds
import ./account { joined }
import ./helpers { covered, give, give_and_pay, march, open_kitchen, order, used }
import ./main { play }
import ./orders { Choice }
import ./people { invited }
import ./planning
import ./gift_book

with scenarios

// Changes an order of three meals on March 1, which didn't ask for any.
fn ask_for(family: TestClient, asked: Int) -> Reply {
  change = Edit.of(Choice { meals: 3 }, Choice { meals: 3, asked })
  family.post_call(Server.orders.change(march(1), change))
}

// These writes need arguments that agree with each other, so the test can't make them up.
fn use_the_app(outsider: TestClient) {
  order(outsider, 2, meals: 2, asked: 1, gift_meals: 1)
  change = Edit.of(Choice { meals: 2, asked: 1 }, Choice { meals: 1 })
  _ = outsider.send(Server.orders.change(march(2), change))
  _ = give(outsider, 2, meals: 1)
}

test "a packer or a neighbor can't tell whether a family asked and was covered" {
  set_time_limit(5m)
  two_worlds.run(play, worlds => {
    (organizer, ali, neighbor) = (open_kitchen(), joined("ali"), joined("bashir"))
    (packer, _) = invited("pat", :packer)
    give_and_pay(joined("giver"), organizer, 1, meals: 5)
    order(ali, 1, meals: 3)
    order(neighbor, 1, meals: 2)
    _ = worlds.secretly_either(
      owner: ali,
      outsiders: [copy packer, copy neighbor, anonymous()],
      () => ask_for(ali, 2),
      () => ask_for(ali, 0),
    )

    organizer.send(Server.planning.close(march(1)))
    for outsider in [packer, neighbor] { use_the_app(outsider) }
  })
}

test "a giver who also packs can't tell which family their gift went to" {
  set_time_limit(5m)
  two_worlds.run(play, worlds => {
    (organizer, ali, bashir) = (open_kitchen(), joined("ali"), joined("bashir"))
    (giver, _) = invited("pat", :packer)
    give_and_pay(giver, organizer, 1, meals: 5)
    order(ali, 1, meals: 3)
    order(bashir, 1, meals: 3)
    _ = worlds.secretly_either(
      owner: ali,
      outsiders: [copy giver],
      () => ask_for(ali, 2),
      () => ask_for(bashir, 2),
    )

    organizer.send(Server.planning.close(march(1)))
    expect used(giver) == [2]
    use_the_app(giver)
  })
}

test "a family can't tell whose gift it had" {
  set_time_limit(5m)
  two_worlds.run(play, worlds => {
    (organizer, ali, bashir) = (open_kitchen(), joined("ali"), joined("bashir"))
    (first, second) = (give(bashir, 1, meals: 2), give(joined("dawud"), 1, meals: 2))
    order(ali, 1, meals: 3, asked: 2)
    _ = worlds.secretly_either(
      owner: organizer,
      outsiders: [copy ali],
      () => organizer.post_call(Server.gift_book.confirm(first)),
      () => organizer.post_call(Server.gift_book.confirm(second)),
    )

    organizer.send(Server.planning.close(march(1)))
    expect covered(ali, 1) == 2
    use_the_app(ali)
  })
}
