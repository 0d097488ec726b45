import tasks
import server/scenarios { TestClient, kill, start, wait }
import ./account { joined }
import ./gift_book
import ./helpers { covered, give, give_and_pay, march, open_kitchen, order, used }
import ./main { play }
import ./planning

with scenarios

fn three_families() -> (TestClient, TestClient, TestClient) {
  (joined("ali"), joined("bashir"), joined("dawud"))
}

test "when orders close, each household gets one meal before any gets a second" {
  play(() => {
    (organizer, (ali, bashir, dawud), giver) = (open_kitchen(), three_families(), joined("giver"))
    give_and_pay(giver, organizer, 1, meals: 4)
    order(ali, 1, meals: 5, asked: 5)
    order(bashir, 1, meals: 2, asked: 1)
    order(dawud, 1, meals: 3, asked: 3)
    wait(7h)
    expect covered(ali, 1) == 0 and used(giver) == [0]
    wait(1h)
    expect (covered(ali, 1), covered(bashir, 1), covered(dawud, 1)) == (2, 1, 1)
    expect used(giver) == [4]
  })
}

test "gifts go oldest first, once confirmed and from their own evening on, and the rest carries over" {
  play(() => {
    (organizer, ali, giver) = (open_kitchen(), joined("ali"), joined("giver"))
    (_unpaid, for_third) = (give(giver, 1, meals: 9), give(giver, 3, meals: 2))
    (older, newer) = (give(giver, 1, meals: 2), give(giver, 1, meals: 5))
    for id in [newer, older, for_third] { organizer.send(Server.gift_book.confirm(id)) }
    for day in 1..=3 {
      order(ali, day, meals: 4, asked: if day == 2 { 1 } else { 3 })
    }

    wait(8h)
    expect used(giver) == [0, 0, 2, 1]
    wait(24h)
    expect used(giver) == [0, 0, 2, 2]
    wait(24h)
    expect used(giver) == [0, 2, 2, 3]
    expect organizer.send(Server.gift_book.undo_confirming(newer)) fails e
      and e.message.contains("has been used")
  })
}

test "a household that went without goes first on the next evening" {
  play(() => {
    (organizer, (ali, bashir, giver)) = (open_kitchen(), three_families())
    for day in 1..=3 {
      give_and_pay(giver, organizer, day, meals: 1)
      order(bashir, day, meals: 2, asked: 2)
      wait(1s)
      order(ali, day, meals: 2, asked: 2)
    }

    wait(56h)
    expect [1, 2, 3].map(day => covered(bashir, day)) == [1, 0, 1]
    expect [1, 2, 3].map(day => covered(ali, day)) == [0, 1, 0]
  })
}

test "a gift that's confirmed after orders close still helps that night, but not the next morning" {
  play(() => {
    (organizer, ali, giver) = (open_kitchen(), joined("ali"), joined("giver"))
    order(ali, 1, meals: 4, asked: 4)
    (first, second) = (give(giver, 1, meals: 1), give(giver, 1, meals: 1))
    wait(14h)
    organizer.send(Server.gift_book.confirm(first))
    expect covered(ali, 1) == 1
    organizer.send(Server.gift_book.record("Collection box", 2))
    expect covered(ali, 1) == 3
    wait(7h)
    organizer.send(Server.gift_book.confirm(second))
    expect covered(ali, 1) == 3 and used(giver) == [1, 0]
  })
}

test "evenings that fell due while the server was down are matched in order" {
  play(() => {
    (organizer, (ali, bashir, giver)) = (open_kitchen(), three_families())
    give_and_pay(giver, organizer, 1, meals: 3)
    order(bashir, 2, meals: 2, asked: 2)
    order(ali, 1, meals: 2, asked: 2)
    kill()
    wait(34h)
    start([])
    wait(1m)
    expect (covered(ali, 1), covered(bashir, 2)) == (2, 1) and used(giver) == [3]
  })
}

test "a gift is used once, however often it's confirmed, and even if the server crashes" {
  play(() => {
    (organizer, ali, giver) = (open_kitchen(), joined("ali"), joined("giver"))
    order(ali, 1, meals: 5, asked: 5)
    confirming = Server.gift_book.confirm(give(giver, 1, meals: 2))
    organizer.send(Server.planning.close(march(1)))
    _ = simulate(() => tasks.map_index(2, _ => organizer.post_call(confirming)))
    organizer.send(confirming)
    expect covered(ali, 1) == 2 and used(giver) == [2]
  })
}

test "the organizer can close the next evening early, but can't skip ahead of it" {
  play(() => {
    (organizer, ali, giver) = (open_kitchen(), joined("ali"), joined("giver"))
    give_and_pay(giver, organizer, 1, meals: 1)
    order(ali, 1, meals: 2, asked: 2)
    expect ali.send(Server.planning.close(march(1))) fails e and e.kind is :forbidden
    expect organizer.send(Server.planning.close(march(2))) fails e
      and e.message.contains("earlier evening")
    organizer.send(Server.planning.close(march(1)))
    expect covered(ali, 1) == 1
    expect order(giver, 1, meals: 1) fails e and e.message.contains("have closed")
  })
}
