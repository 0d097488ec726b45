import server/scenarios { wait }
import ./account { joined }
import ./gift_book
import ./helpers { give, open_kitchen, order }
import ./main { play }
import ./people { invited }

with scenarios

test "a gift that's added to an order waits to be confirmed, and can be taken back until then" {
  play(() => {
    (organizer, ali) = (open_kitchen(), joined("ali"))
    order(ali, 1, meals: 4, gift_meals: 3)
    gift = copy ali.send(Server.gifts.mine())[0]
    expect gift.meals == 3 and gift.amount == 22.50 and not gift.is_confirmed

    organizer.send(Server.gift_book.confirm(gift.id))
    expect ali.send(Server.gifts.take_back(gift.id)) fails e and e.message.contains("has confirmed")
    expect organizer.send(Server.gift_book.remove(gift.id)) fails e and e.message.contains("Undo")
    organizer.send(Server.gift_book.undo_confirming(gift.id))
    ali.send(Server.gifts.take_back(gift.id))
    expect organizer.send(Server.gift_book.confirm(gift.id)) fails e
      and e.message == "That gift has been taken back."
  })
}

test "an order that's refused leaves no gift behind" {
  play(() => {
    (_, ali) = (open_kitchen(), joined("ali"))
    expect order(ali, 1, meals: 21, gift_meals: 3) fails _
    expect ali.send(Server.gifts.mine()).is_empty()
  })
}

test "nobody but the organizer confirms a gift, and nobody takes back another's" {
  play(() => {
    (_, ali, (packer, _)) = (open_kitchen(), joined("ali"), invited("pat", :packer))
    id = give(ali, 1, meals: 2)
    for user in [copy ali, copy packer] {
      expect user.send(Server.gift_book.confirm(id)) fails e and e.kind is :forbidden
    }

    expect packer.send(Server.gifts.take_back(id)) fails e and e.kind is :not_found
    expect packer.send(Server.gifts.mine()).is_empty()
  })
}

test "one can give for tonight after orders close, but not for last night" {
  play(() => {
    (organizer, ali) = (open_kitchen(), joined("ali"))
    wait(12h)
    _ = give(ali, 1, meals: 2)
    wait(12h)
    expect give(ali, 1, meals: 2) fails e and e.message.contains("too late")

    organizer.send(Server.gift_book.record("Collection box", 5))
    entries = organizer.send(Server.gift_book.list())
    expect entries.map(it => "{it.giver} {it.evening} {it.is_confirmed}")
      == ["ali 2027-03-01 false", "Collection box (in person) 2027-03-02 true"]
    wait(48h)
    expect organizer.send(Server.gift_book.record("Collection box", 5)) fails e
      and e.message.contains("no evening left")
  })
}
