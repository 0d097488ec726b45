// These tests break each rule on purpose. The mutations never do, so nothing else would notice if a
// rule were weakened or removed.
import server/saved_state
import ./helpers { at, march, usual_plan }
import ./rows { Kitchen, Plan }

fn sample_state() -> State {
  var sample = State {}
  sample.kitchen = Kitchen {
    name: "Noor Kitchen",
    pickup_place: "",
    how_to_pay: "",
    currency: "USD",
    time_zone: "UTC",
    first_fast: march(1),
  }

  sample.evenings.put(march(1), evening_on(1))
  sample
}

fn evening_on(day: Int) -> Evening {
  Evening {
    plan: usual_plan(),
    closes_at: march(day).at(at(12)),
    ends_at: march(day + 1).at(at(0)),
  }
}

table role_of(user_id: Str) -> Role {
  "organizer" => :organizer
  "packer"    => :packer
  else        => :family
}

// Returns the name of the rule that stops `user_id` from making this edit, or "" if none does.
fn broken_rule(user_id: Str, make_edit: fn(edit State)) -> Text {
  before = sample_state()
  var after = copy before
  var tx = saved_state.fake_tx(user_id, Moment.epoch(), role_of(user_id).rank())
  make_edit(edit after)
  saved_state.run_rules(before, after, edit tx)
  if tx.broken_rule is some(broken) { "{broken.text()}" } else { "" }
}

test "only the organizer can set someone else's name" {
  expect broken_rule(each("ali", "organizer"), db => db.names.put("ali", "Ali")) == ""
  expect broken_rule(each("bashir", "packer"), db => db.names.put("ali", "Ali"))
    .contains("someone else's name")
}

test "only the organizer sets up the kitchen" {
  expect broken_rule("organizer", db => { db.kitchen = none }) == ""
  expect broken_rule(each("ali", "packer", ""), db => { db.kitchen = none })
    .contains("sets up the kitchen")
}

test "only the organizer plans the evenings" {
  (day, cheaper) =
    (each(1, 2), Evening { ..evening_on(1), plan: Plan { ..usual_plan(), price: 1 } })
  expect broken_rule("organizer", db => db.evenings.put(march(day), cheaper)) == ""
  expect broken_rule(each("ali", "packer"), db => db.evenings.put(march(day), cheaper))
    .contains("plans the evenings")
}
