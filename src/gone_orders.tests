// A form that was opened for an order is closed for good once that order is gone.
import calls { Edit, Seen }
import test_tabs { BrowserTab, css }
import server/scenarios { TestClient, wait }
import ./calling_off
import ./helpers {
  add_household, entering, invited, line_of, lower, march, moving_into, open_kitchen, order,
}
import ./main { play }
import ./orders { Choice }
import ./people
import ./planning

with scenarios, test_tabs

test "Lower an order doesn't come back over another household's new order" {
  play(() => {
    (organizer, (a, a_id)) = (open_kitchen(), invited("a"))
    h = add_household(organizer)
    order(a, 1, meals: 5)
    tab = organizer.open_tab("/kitchen/evenings/2027-03-01")
    tab.click("Lower a's order")
    a.send(Server.orders.cancel(march(1), Seen.of(Choice { meals: 5 })))
    wait(5s)

    tab.click("Take an order")
    tab.type(css("[role=combobox]"), "household")
    tab.click(css("[role=option]"))
    tab.focus("Meals for their household")
    order(a, 1, meals: 6)
    wait(5s)
    expect tab.texts(css("dialog h2")) == ["Take an order"]
    expect tab.is_focused("Meals for their household")
    tab.type("Meals for their household", "2")
    tab.press("enter")
    expect (line_of(organizer, h, 1).meals, line_of(organizer, a_id, 1).meals) == (2, 6)
  })
}

// Every form and question that's opened for an order, with the heading that it has.
table Form      | is_own: Bool | heading: Str {
  lowering      | false        | "Lower a's order"
  changing      | false        | "Change a's order"
  canceling     | false        | "Cancel a's order?"
  changing_own  | true         | "Change your order"
  canceling_own | true         | "Cancel this order?"
  repeating_own | true         | "Repeat this order"
}

fn is_open(tab: BrowserTab, form: Form) -> Bool { tab.texts(css("h2")).has(form.heading) }

// A orders 5, and they or the organizer open the form.
fn order_and_open(form: Form, organizer: TestClient, a: TestClient) -> BrowserTab {
  order(a, 1, meals: 5)
  open_form(form, if form.is_own { a } else { organizer })
}

fn open_form(form: Form, user: TestClient) -> BrowserTab {
  tab = user.open_tab(
    if form.is_own { "/evenings/2027-03-01" } else { "/kitchen/evenings/2027-03-01" }
  )
  match form {
    :lowering => tab.click("Lower a's order")
    :changing | :canceling => tab.click("Change a's order")
    :changing_own => tab.click("Change")
    :repeating_own => tab.click("Repeat on other evenings")
    :canceling_own => {}
  }

  if form is :canceling | :canceling_own { tab.click("Cancel order") }
  expect is_open(tab, form)
  tab
}

fn has_any_form(tab: BrowserTab) -> Bool {
  tab.count(css("dialog")) > 0 or Form.all.any(form => is_open(tab, form))
}

// The new order is just like the old. A tab that's offline meanwhile never sees that there was
// none.
test "no form outlasts its order, or opens for the next one" {
  set_time_limit(3m)
  (form, is_by_family, is_offline) = (each(Form.all), each(false, true), each(false, true))
  play(() => {
    (organizer, (a, id)) = (open_kitchen(), invited("a"))
    tab = order_and_open(form, organizer, a)
    if is_offline { tab.set_network(:offline, optional: true) }
    if is_by_family {
      a.send(Server.orders.cancel(march(1), Seen.of(Choice { meals: 5 })))
    } else {
      lower(organizer, id, 1, meals: 0)
    }

    wait(5s)
    expect has_any_form(tab) == is_offline
    if is_by_family { order(a, 1, meals: 5) } else { organizer.send(entering(id, 1, meals: 5)) }
    tab.set_network(:ok)
    wait(40s)
    expect not has_any_form(tab) and not tab.screen().contains("before you could answer")
    expect tab.is_visible(if form.is_own { "Your order: 5 meals" } else { "Lower a's order" })
  })
}

test "the organizer's forms for an order close when its household is disabled or moved" {
  (form, is_moved) = (each(Form.lowering, :changing, :canceling), each(false, true))
  play(() => {
    (organizer, (_, account)) = (open_kitchen(), invited("b"))
    id = add_household(organizer, "a")
    organizer.send(entering(id, 1, meals: 5))
    tab = open_form(form, organizer)
    if is_moved {
      organizer.send(moving_into(id, account, name: "a"))
    } else {
      for is_disabled in [true, false] {
        organizer.send(Server.people.set_disabled(id, is_disabled))
      }

      organizer.send(entering(id, 1, meals: 5))
    }

    wait(5s)
    expect not has_any_form(tab) and tab.count(css("tbody tr")) == 1
  })
}

test "a question that's accepted after its order has changed is refused, with the reason" {
  form = each(Form.canceling, :canceling_own)
  play(() => {
    (organizer, (a, id)) = (open_kitchen(), invited("a"))
    tab = order_and_open(form, organizer, a)
    _ = a.send(Server.orders.change(march(1), Edit.of(Choice { meals: 5 }, Choice { meals: 4 })))
    wait(5s)
    tab.click("Yes, cancel it")
    expect tab.has_text(css("[role=alert]"), "changed since you opened it")
    expect line_of(organizer, id, 1).meals == 4
  })
}

test "when orders close, a family's question goes, and the organizer's stays but is refused" {
  form = each(Form.canceling, :canceling_own)
  play(() => {
    (organizer, (a, id)) = (open_kitchen(), invited("a"))
    tab = order_and_open(form, organizer, a)
    organizer.send(Server.planning.close(march(1)))
    wait(5s)
    if form.is_own {
      expect not has_any_form(tab)
      expect tab.has_text(css("[role=alert]"), "This page changed before you could answer")
    } else {
      tab.click("Yes, cancel it")
      expect tab.has_text(css("[role=alert]"), "Orders for that evening have closed.")
    }

    expect line_of(organizer, id, 1).meals == 5
  })
}

test "a form stays open while its order is only changed" {
  form = each(Form.all)
  play(() => {
    (organizer, (a, _)) = (open_kitchen(), invited("a"))
    tab = order_and_open(form, organizer, a)
    _ = a.send(Server.orders.change(march(1), Edit.of(Choice { meals: 5 }, Choice { meals: 4 })))
    wait(5s)
    expect is_open(tab, form)
  })
}

test "a family's form that went when its evening was called off doesn't come back with it" {
  play(() => {
    (organizer, (a, _)) = (open_kitchen(), invited("a"))
    tab = order_and_open(:changing_own, organizer, a)
    for call in [Server.calling_off.call_off(march(1)), Server.calling_off.bring_back(march(1))] {
      organizer.send(call)
      wait(5s)
      expect not has_any_form(tab)
    }
  })
}
