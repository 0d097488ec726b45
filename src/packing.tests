import tasks
import test_tabs { BrowserTab, css }
import server/scenarios { TestClient, wait }
import ./helpers {
  add_household, entering, entering_late, give_and_pay, id_of, invited, joined, lower, march,
  open_kitchen, order, rename, sign_in_by_form,
}
import ./main { play }
import ./planning
import ./account

with scenarios

test "a packer sees names and counts, without gifts, and ticks the bags off" with test_tabs {
  play(() => {
    (organizer, zaid, ali) = (open_kitchen(), joined("zaid"), joined("ali"))
    order(zaid, 1, meals: 2, gift_meals: 6)
    order(ali, 1, meals: 5, asked: 3)
    order(ali, 2, meals: 1)
    give_and_pay(zaid, organizer, 1, meals: 2)
    tab = invited("pat", :packer).0.open_tab("/")
    tab.click("Packing")
    expect tab.is_disabled("Packed: ali")

    organizer.send(Server.planning.close(march(1)))
    wait(3s)
    expect tab.texts(css("tbody tr > :nth-child(-n+2)")) == ["ali", "5", "zaid", "2"]
    for box in ["Packed: ali", "Packed: zaid", "Collected: zaid"] { tab.click(box) }
    expect tab.texts(css(".stats dd")) == ["7", "2 of 2", "1 of 2"]
    expect not tab.received_text().contains("covered") and not tab.received_text().contains("asked")
    expect ali.open_tab("/evenings/2027-03-01").is_visible("Packed and ready")

    tab.click("Tue, Mar 2")
    expect tab.texts(css(".stats dd")) == ["1", "0 of 1", "0 of 1"]
  })
}

test "a family can't see the list or tick a bag, and a packer can't tick one too soon" {
  play(() => {
    (organizer, (ali, ali_id), (packer, _)) =
      (open_kitchen(), invited("ali"), invited("pat", :packer))
    order(ali, 1, meals: 5)
    ticking = Server.packing.set_collected((march(1), ali_id), true)
    expect packer.send(ticking) fails e and e.message.contains("still open")
    organizer.send(Server.planning.close(march(1)))
    expect ali.send(Server.packing.list(none)) fails e and e.kind is :forbidden
    expect ali.send(ticking) fails e and e.kind is :forbidden
    expect not ali.send(Server.account.me()).may_pack
    packer.send(ticking)
  })
}

test "two packers who tick the same bag at once don't undo each other" {
  play(() => {
    (organizer, (ali, ali_id), (packer, _)) =
      (open_kitchen(), invited("ali"), invited("pat", :packer))
    order(ali, 1, meals: 5)
    organizer.send(Server.planning.close(march(1)))
    key = (march(1), ali_id)
    _ = tasks.map_index(2, i => if i == 0 {
      packer.post_call(Server.packing.set_packed(key, Seen.of(5), true))
    } else {
      organizer.post_call(Server.packing.set_collected(key, true))
    })

    list = packer.send(Server.packing.list(none)) else never
    expect list.bags[0].is_packed and list.bags[0].is_collected
  })
}

// ## An order that's lowered while it's being packed

// March 1 has closed, and Ali's order is the only one. Returns the organizer, a packer and Ali's
// id.
fn one_bag(meals: Int) -> (TestClient, TestClient, Text) {
  organizer = open_kitchen()
  order(joined("ali"), 1, meals)
  organizer.send(Server.planning.close(march(1)))
  (organizer, invited("pat", :packer).0, id_of(organizer, "ali"))
}

fn saved_bag(packer: TestClient) -> Bag {
  copy (packer.send(Server.packing.list(march(1))) else never).bags[0]
}

test "a tick for five meals doesn't count once the order is for four" with test_tabs {
  play(() => {
    (organizer, packer, ali) = one_bag(meals: 5)
    tab = packer.open_tab("/packing")
    tab.set_network(:late_request(5s))
    tab.click("Packed: ali")
    lower(organizer, ali, 1, meals: 4)
    wait(30s)
    expect not saved_bag(packer).is_packed and not tab.is_checked("Packed: ali")
    expect tab.screen().contains("has been lowered")
  })
}

type Step = lower | press | lower_and_press | press_and_lower

// The packer fills the bag by the count on their screen, and only reads it again after a press.
test "a bag that's ticked as packed has as many meals as its order" (steps: [Step; 6])
    with test_tabs {
  set_time_limit(2m)
  play(() => {
    (organizer, packer, ali) = one_bag(meals: 10)
    tab = packer.open_tab("/packing")
    tab.set_network(:late_request(2s))
    var meals = 10, last_read = 10, in_bag = 0
    for step in steps {
      if step is not :press { meals -= 1 }
      if step is :lower | :lower_and_press { lower(organizer, ali, 1, meals) }
      if step is not :lower {
        in_bag = last_read
        tab.click("Packed: ali")
      }

      if step is :press_and_lower { lower(organizer, ali, 1, meals) }
      wait(20s)
      bag = saved_bag(packer)
      expect not bag.is_packed or bag.meals == in_bag
      expect tab.is_checked("Packed: ali") == bag.is_packed
      if step is not :lower { last_read = bag.meals }
    }

    // However often they've been stopped, they can finish the job.
    for _ in 0..2 {
      if not tab.is_checked("Packed: ali") { tab.click("Packed: ali") }
      wait(20s)
    }

    expect saved_bag(packer).is_packed
  })
}

// ## What a packer's tab has shown

// March 1 has closed, with 5 meals for Ali and then 1 for Zaid. Returns the organizer, and a packer
// with the tab in which they've opened the list.
fn two_bags() -> (TestClient, TestClient, BrowserTab) {
  (organizer, (packer, _)) = (open_kitchen(), invited("pat", :packer))
  order(joined("ali"), 1, meals: 5)
  order(joined("zaid"), 1, meals: 1)
  organizer.send(Server.planning.close(march(1)))
  tab = packer.open_tab("/packing?evening=2027-03-01")
  (organizer, packer, tab)
}

// Ticks a bag as packed. Returns true if that's saved with no message, and false if it's refused
// with one.
fn tick(tab: BrowserTab, witness: TestClient, name: Str) -> Bool {
  tab.click("Packed: {name}")
  wait(3s)
  bags = (witness.send(Server.packing.list(march(1))) else never).bags
  is_saved = bags.any(bag => bag.name == name and bag.is_packed)
  expect tab.is_checked("Packed: {name}") == is_saved
  expect tab.screen().contains("That order has been lowered") == not is_saved
  is_saved
}

test "a packer is stopped once at a bag that was lowered while a search hid it" with test_tabs {
  play(() => {
    (organizer, packer, tab) = two_bags()
    tab.type("Search", "zaid")
    lower(organizer, id_of(organizer, "ali"), 1, meals: 2)
    expect tick(tab, packer, "zaid")
    tab.type("Search", "ali")
    expect not tick(tab, packer, "ali")
    expect tick(tab, packer, "ali")
  })
}

test "a packer is stopped once at a lowered bag after a reload, or another tick 11 minutes later"
    with test_tabs {
  play(() => {
    (organizer, packer, tab) = two_bags()
    lower(organizer, id_of(organizer, "ali"), 1, meals: 2)
    if each(true, false) {
      wait(11m)
      expect tick(tab, packer, "zaid")
    } else {
      tab.reload()
    }

    expect not tick(tab, packer, "ali")
    expect tick(tab, packer, "ali")
  })
}

test "a packer who first opens the list after an order was lowered is told nothing" with test_tabs {
  play(() => {
    ((organizer, _, _), (other, _)) = (two_bags(), invited("quinn", :packer))
    lower(organizer, id_of(organizer, "ali"), 1, meals: 2)
    expect tick(other.open_tab("/packing"), other, "ali")
  })
}

test "in a tab that two packers share, only the one who saw the higher count is stopped"
    with test_tabs {
  play(() => {
    ((organizer, _, tab), _) = (two_bags(), invited("quinn", :packer))
    tab.click("Bill")
    lower(organizer, id_of(organizer, "ali"), 1, meals: 2)
    for (name, is_saved) in [("quinn", true), ("pat", false)] {
      sign_in_again(tab, name)
      tab.click("Packing")
      expect tick(tab, organizer, "ali") == is_saved
      if is_saved { tab.click("Packed: ali") }
    }
  })
}

test "a count from before closing stops a packer only if it was still on the screen afterward"
    with test_tabs {
  play(() => {
    (organizer, (packer, _), has_left) =
      (open_kitchen(), invited("pat", :packer), each(false, true))
    order(joined("ali"), 1, meals: 5)
    order(joined("zaid"), 1, meals: 3)
    tab = packer.open_tab("/packing")
    lower(organizer, id_of(organizer, "zaid"), 1, meals: 1)
    wait(3s)
    if has_left { tab.click("Bill") }
    tab.set_network(:offline, optional: true)
    organizer.send(Server.planning.close(march(1)))
    lower(organizer, id_of(organizer, "ali"), 1, meals: 2)
    tab.set_network(:ok)
    wait(1m)
    if has_left { tab.click("Packing") }
    expect tick(tab, packer, "zaid")
    expect tick(tab, packer, "ali") == has_left
  })
}

type Trouble = stale | offline | lost_reply | leaves | storage_full

test "a packer is told once, and their next tick works, whatever goes wrong with the first"
    with test_tabs {
  play(() => {
    ((organizer, packer, tab), trouble) = (two_bags(), each(Trouble.all))
    tab.set_storage_full(trouble is :storage_full)
    lower(organizer, id_of(organizer, "ali"), 1, meals: 3)
    wait(3s)
    match trouble {
      :stale | :leaves => tab.set_network(:late_request(2s))
      :lost_reply => tab.set_network(:lost_reply(1))
      :offline => {
        tab.set_network(:offline)
        tab.click("Packed: ali")
        wait(1m)
        tab.set_network(:ok)
      }
      :storage_full => {}
    }

    tab.click("Packed: ali")
    if trouble is :stale { lower(organizer, id_of(organizer, "ali"), 1, meals: 2) }
    if trouble is :leaves { tab.click("Bill") }
    wait(20s)
    expect tab.screen().contains("That order has been lowered") and not saved_bag(packer).is_packed
    tab.set_network(:ok)
    if trouble is :leaves {
      tab.click("Dismiss")  // A message from a screen that has gone stays until then.
      tab.click("Packing")
    }

    expect tick(tab, packer, "ali")
  })
}

type Doing =
  | nothing
  | search
  | sort
  | reload
  | other_screen
  | other_evening
  | back
  | linger
  | sign_out

type Fate = kept | lowered | taken_again

fn sign_in_again(tab: BrowserTab, name: Str) {
  tab.click("Your account")
  tab.click("Sign out")
  wait(1s)
  sign_in_by_form(tab, name, "a-password")
}

fn do_in(tab: BrowserTab, doing: Doing) {
  is_on_list = tab.is_visible("Bags packed")
  match doing {
    :nothing => {}
    :search => if is_on_list { tab.type("Search", "zaid") }
    :sort => if is_on_list { tab.click(css("th button", text: "Meals")) }
    :reload => tab.reload()
    :other_screen => tab.click("Bill")
    :other_evening => tab.visit("/packing?evening=2027-03-02")
    :back => {
      tab.visit("/gifts")
      tab.back()
    }
    :linger => wait(11m)
    :sign_out => sign_in_again(tab, "pat")
  }
}

// The count in Ali's row, or 0 if that isn't on the screen.
fn count_shown(tab: BrowserTab) -> Int {
  tab.texts(css("tr:has([aria-label='Packed: ali']) strong")).first()?.to_int() else 0
}

// `most_read` is taken from the screen, and is the highest count there since they were last told.
test "a tick is refused just if the tab has shown more, whatever was done in it" (
  rounds: [(Doing, Fate, Doing, Bool); 4],
) with test_tabs {
  set_time_limit(3m)
  play(() => {
    (organizer, _, tab) = two_bags()
    var meals = 5, most_read = 5
    for round, (before, fate, after, is_ticking) in rounds {
      do_in(tab, before)
      most_read = max(most_read, count_shown(tab))
      if fate is not :kept { meals -= 1 }
      if fate is :lowered { lower(organizer, id_of(organizer, "ali"), 1, meals) }
      if fate is :taken_again {
        lower(organizer, id_of(organizer, "ali"), 1, meals: 0)
        wait(3s)
        organizer.send(entering_late(id_of(organizer, "ali"), 1, meals))
      }

      wait(3s)
      most_read = max(most_read, count_shown(tab))
      do_in(tab, after)
      most_read = max(most_read, count_shown(tab))
      if not is_ticking and round < 3 { continue }

      if count_shown(tab) == 0 {
        tab.click(css("nav a", text: "Packing"))
        tab.type("Search", "ali")
      }

      if most_read > meals { expect not tick(tab, organizer, "ali") }
      expect tick(tab, organizer, "ali")
      tab.click("Packed: ali")
      most_read = meals
    }
  })
}

// ## Long names

// Each row has to be within the window's width, with nothing in it cut off or to be scrolled to.
fn expect_rows_to_fit(tab: BrowserTab, width: Int, rows: Int) {
  tab.resize(width, 800)
  expect not tab.overflows_horizontally(css("html, .bags td"))
  parts = tab.bounding_boxes(css(".bags :is(td:first-child, td strong, td input)"))
  expect parts.size == 4 * rows
  for box in parts { expect 0.0 <= box.x and box.x + box.width <= F64(width) }
}

test "a long name hides no count or box, on a phone or a wide screen" with test_tabs {
  set_time_limit(2m)
  play(() => {
    organizer = open_kitchen()
    names = [Text("abdurrahman.muhammadzai@example.com"), "b".repeat(100)]
    for i, family in [joined("a"), joined("b")] {
      rename(family, names[i])
      order(family, 1, meals: 2 + i)
    }

    organizer.send(entering(add_household(organizer), 1, meals: 4))
    organizer.send(Server.planning.close(march(1)))
    tab = invited("pat", :packer).0.open_tab("/packing")
    expect tab.texts(css("tbody tr > :nth-child(-n+2)"))
      == [names[0], "2", names[1], "3", "Household H", "4"]
    for width in [390, 1280] { expect_rows_to_fit(tab, width, rows: 3) }
  })
}

// These are among the widest characters, and those that a line doesn't break at.
table Piece | text: Str {
  wide      | "W"
  address   | "a.b@"
  no_break  | "m\u{a0}"
  joined    | "m\u{2060}"
  arabic    | "ص"
  basmala   | "\u{fdfd}"
  chinese   | "家"
  emoji     | "🌙"
  one_emoji | "🌙\u{200d}"
  marks     | "\u{93e}"
  words     | "a \n"
}

// The packer has that name too, since it's also at the top of their screen.
test "each bag's name, count and boxes are seen together, whatever the name is made of"
    with test_tabs {
  set_time_limit(3m)
  play(() => {
    (organizer, (packer, _)) = (open_kitchen(), invited("pat", :packer))
    order(packer, 1, meals: 18)
    order(joined("zaid"), 1, meals: 2)
    organizer.send(Server.planning.close(march(1)))
    tab = packer.open_tab("/packing")
    for piece in Piece.all {
      rename(packer, piece.text.repeat(100 / piece.text.char_count()))
      tab.reload()
      for width in [390, 640, 641, 833, 1280] { expect_rows_to_fit(tab, width, rows: 2) }
    }
  })
}

test "a long name pushes nothing out of the organizer's tables" with test_tabs {
  set_time_limit(3m)
  play(() => {
    (organizer, a) = (open_kitchen(), joined("a"))
    rename(a, "W".repeat(100))
    order(a, 1, meals: 2)
    give_and_pay(a, organizer, 1, meals: 2)
    tab = organizer.open_tab("/")
    for screen in ["evenings/2027-03-01", "gifts", "bills", "people"] {
      tab.visit("/kitchen/{screen}")
      for width in [390, 900, 1280] {
        tab.resize(width, 800)
        box = tab.bounding_box(css("table"))
        expect box.x + box.width <= F64(width) and not tab.overflows_horizontally(css("html"))
      }
    }
  })
}
