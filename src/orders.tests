import tasks
import server/scenarios { anonymous, kill, start, wait }
import ./account { joined }
import ./helpers { march, open_kitchen, order, ordering, usual_plan }
import ./main { play }
import ./rows { Plan }
import ./office
import ./planning

with scenarios

test "placing, changing and canceling an order each move the evening's count" {
  play(() => {
    (organizer, ali, bashir) = (open_kitchen(), joined("ali"), joined("bashir"))
    order(ali, 1, meals: 4, asked: 2)
    order(bashir, 1, meals: 3)
    (first, second) = (Choice { meals: 4, asked: 2 }, Choice { meals: 6, asked: 1 })
    _ = ali.send(Server.orders.change(march(1), Edit.of(first, second)))
    expect organizer.send(Server.office.one_evening(march(1))).ordered == 9
    expect ali.send(Server.orders.for_evening(march(1))).order?.choice == second

    expect ali.send(Server.orders.cancel(march(1), Seen.of(first))) fails e
      and e.code == "changed_elsewhere"
    ali.send(Server.orders.cancel(march(1), Seen.of(second)))
    expect organizer.send(Server.office.one_evening(march(1))).ordered == 3
    expect ali.send(Server.orders.meals_by_evening()).is_empty()
  })
}

test "each mistake in an order is explained" {
  play(() => {
    (_, ali, bashir) = (open_kitchen(), joined("ali"), joined("bashir"))
    order(ali, 1, meals: 18)
    expect order(ali, 1, meals: 1) fails e and e.message.contains("already have an order")
    expect order(bashir, 1, meals: 3) fails e and e.message.contains("only has room for 2 meals")
    expect order(bashir, 4, meals: 3) fails e and e.message.contains("isn't cooking that evening")
    order(bashir, 1, meals: 2)
    expect order(joined("dawud"), 1, meals: 1) fails e and e.message.contains("kitchen is full")
    expect order(anonymous(), 2, meals: 1) fails e and e.kind is :signed_out
  })
}

test "an order can't be placed, changed or canceled once orders have closed" {
  play(() => {
    (_, ali, choice) = (open_kitchen(), joined("ali"), Choice { meals: 4 })
    order(ali, 1, meals: 4)
    wait(each(8h, 30h))
    changing = Server.orders.change(march(1), Edit.of(choice, Choice { meals: 4, asked: 4 }))
    expect ali.send(changing) fails e and e.message.contains("have closed")
    expect ali.send(Server.orders.cancel(march(1), Seen.of(choice))) fails e
      and e.message.contains("have closed")
    expect order(joined("bashir"), 1, meals: 1) fails e and e.message.contains("have closed")
  })
}

test "nobody orders at a price that they haven't seen, and an order fixes the price" {
  play(() => {
    (organizer, ali, dearer) = (open_kitchen(), joined("ali"), Plan { ..usual_plan(), price: 9 })
    _ = organizer.send(Server.planning.change(march(1), Edit.of(usual_plan(), dearer)))
    expect order(ali, 1, meals: 4) fails e and e.message.contains("price has changed")

    order(ali, 2, meals: 4)
    expect organizer.send(Server.planning.change(march(2), Edit.of(usual_plan(), dearer))) fails e
      and e.message.contains("old price")
    smaller = Plan { ..usual_plan(), capacity: 3 }
    expect organizer.send(Server.planning.change(march(2), Edit.of(usual_plan(), smaller))) fails e
      and e.message == "Families have already ordered 4."
  })
}

test "of five families who race for 20 meals, six at a time, exactly three succeed" {
  play(() => {
    organizer = open_kitchen()
    families = ["ali", "bashir", "dawud", "farah", "hana"].map(name => joined(name))
    replies = tasks.map_index(families.size, i => families[i].post_call(ordering(1, meals: 6)))
    expect replies.count(reply => reply.status() == 200) == 3
    expect organizer.send(Server.office.one_evening(march(1))).ordered == 18
  })
}

test "an order that's sent again after a restart is placed once" {
  play(() => {
    (organizer, ali) = (open_kitchen(), joined("ali").with_header("idempotency-key", "first"))
    order(ali, 1, meals: 4, asked: 2)
    kill()
    start([])
    order(ali, 1, meals: 4, asked: 2)
    expect organizer.send(Server.office.one_evening(march(1))).ordered == 4
  })
}
