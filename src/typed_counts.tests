// Types generated counts into each form that has them, and presses its button once. The form has to
// save just what was typed if NOTES.md allows that, and otherwise save nothing and say why.
import calls { Edit }
import test_tabs { BrowserTab, css }
import server/scenarios { TestClient }
import ./gifts
import ./helpers {
  add_household, entering, joined, march, open_kitchen, order, signed_in, usual_plan,
}
import ./main { play }
import ./office
import ./orders
import ./planning
import ./rows { Plan }

with scenarios, test_tabs

// These go a little past each limit.
type TypedMeals = Int where -1 <= it <= 33
type TypedGift = Int where -1 <= it <= 503

// The kitchen has room for any order, so that only the counts can get one refused.
fn family_at_large_kitchen() -> TestClient {
  larger = Edit.of(usual_plan(), Plan { ..usual_plan(), capacity: 100 })
  _ = open_kitchen().send(Server.planning.change(march(1), larger))
  joined("ali")
}

fn submit(tab: BrowserTab, counts: [(Str, Int)], is_bottom_up: Bool = false) {
  for (label, count) in if is_bottom_up { counts.reversed() } else { copy counts } {
    tab.type(label, "{count}")
  }

  tab.click(css("form button.primary"))
}

fn is_refused(tab: BrowserTab) -> Bool { tab.count(css(".field-error, .form-error")) > 0 }

fn saved_counts(family: TestClient) -> (Int, Int)? {
  choice = try family.send(Server.orders.for_evening(march(1))).order?.choice
  (Int(choice.meals), Int(choice.asked))
}

fn meals_given(family: TestClient) -> Int { family.send(Server.gifts.mine()).sum(it => it.meals) }

test "a new order is placed as it was typed, or not at all" (
  meals: TypedMeals,
  asked: TypedMeals,
  gift: TypedGift,
  is_bottom_up: Bool,
) {
  set_time_limit(2m)
  play(() => {
    ali = family_at_large_kitchen()
    tab = ali.open_tab("/evenings/2027-03-01")
    submit(
      tab,
      [("Meals for your household", meals), ("Meals to be covered", asked), ("Gift meals", gift)],
      is_bottom_up,
    )
    if 1 <= meals <= 30 and 0 <= asked <= meals and 0 <= gift <= 500 {
      expect saved_counts(ali) == (meals, asked) and meals_given(ali) == gift
    } else {
      expect saved_counts(ali) is none and meals_given(ali) == 0 and is_refused(tab)
    }
  })
}

test "an order is changed as it was typed, or not at all" (
  meals: TypedMeals,
  asked: TypedMeals,
  is_bottom_up: Bool,
) {
  set_time_limit(2m)
  play(() => {
    ali = family_at_large_kitchen()
    order(ali, 1, meals: 12, asked: 6)
    tab = ali.open_tab("/evenings/2027-03-01")
    tab.click("Change")
    submit(tab, [("Meals for your household", meals), ("Meals to be covered", asked)], is_bottom_up)
    if 1 <= meals <= 30 and 0 <= asked <= meals {
      expect saved_counts(ali) == (meals, asked)
    } else {
      expect saved_counts(ali) == (12, 6) and is_refused(tab)
    }
  })
}

test "the organizer places or changes an order as it was typed, or not at all" (
  meals: TypedMeals,
  asked: TypedMeals,
  is_new: Bool,
) {
  set_time_limit(2m)
  play(() => {
    (_, organizer) = (family_at_large_kitchen(), signed_in("admin"))
    household = add_household(organizer)
    if not is_new { organizer.send(entering(household, 1, meals: 12, asked: 6)) }
    tab = organizer.open_tab("/kitchen/evenings/2027-03-01")
    tab.click(if is_new { "Take an order" } else { "Change Household H's order" })
    if is_new { tab.type(css("[role=combobox]"), "Household H") }
    submit(tab, [("Meals for their household", meals), ("Meals to be covered", asked)])
    saved = organizer.send(Server.office.report(march(1))).lines.map(it => (it.meals, it.asked))
    if 1 <= meals <= 30 and 0 <= asked <= meals {
      expect saved == [(meals, asked)]
    } else {
      expect is_refused(tab) and if is_new { saved.is_empty() } else { saved == [(12, 6)] }
    }
  })
}

test "a gift is given as it was typed, or not at all" (gift: TypedGift) {
  set_time_limit(2m)
  play(() => {
    ali = family_at_large_kitchen()
    tab = ali.open_tab("/gifts")
    submit(tab, [("Gift meals", gift)])
    if 1 <= gift <= 500 {
      expect meals_given(ali) == gift
    } else {
      expect meals_given(ali) == 0 and is_refused(tab)
    }
  })
}

// ## Correcting a count with the buttons

type Form = new_order | changed_order | gift
type Small = Int where -1 <= it <= 4

// `count` is a position among the form's counts, and wraps around.
data Press { count: u8, is_plus: Bool }

// The counts' labels, each with the least that it may be.
fn counts_in(form: Form) -> List<(Str, Int)> {
  match form {
    :new_order => [("Meals for your household", 1), ("Meals to be covered", 0), ("Gift meals", 0)]
    :changed_order => [("Meals for your household", 1), ("Meals to be covered", 0)]
    :gift => [("Gift meals", 1)]
  }
}

fn is_valid(tab: BrowserTab, label: Str, least: Int) -> Bool {
  count = tab.value(label).to_int() else panic("only numbers are typed")
  if label != "Meals to be covered" { return least <= count }
  least <= count and is_valid(tab, "Meals for your household", max(1, count))
}

test "no count that's valid has a message, whichever buttons have corrected it" (
  form: Form,
  typed: [Small; 3],
  presses: [Press; 6],
) {
  set_time_limit(2m)
  play(() => {
    (ali, counts) = (family_at_large_kitchen(), counts_in(form))
    if form is :changed_order { order(ali, 1, meals: 12, asked: 6) }
    tab = ali.open_tab(if form is :gift { "/gifts" } else { "/evenings/2027-03-01" })
    if form is :changed_order { tab.click("Change") }
    submit(tab, List.filled_by(counts.size, i => (counts[i].0, Int(typed[i]))))
    if not is_refused(tab) { return }

    for press in presses {
      button =
        "{counts[press.count % counts.size].0}: one {if press.is_plus { "more" } else { "fewer" }}"
      if tab.is_disabled(button) { continue }
      tab.click(button)
      rows = tab.texts(css(".stepper:has(.field-error) strong"))
      expect counts.all(((label, least)) => not (rows.has(label) and is_valid(tab, label, least)))
    }

    // Drawing a field afresh loses nothing, and the form can still be sent.
    expect tab.texts(css("#notices")).all(text => text.is_blank())
    are_valid = counts.all(((label, least)) => is_valid(tab, label, least))
    tab.click(css("form button.primary"))
    expect is_refused(tab) == not are_valid
  })
}
