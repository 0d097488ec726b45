// What the server saves, and the rules that it follows. Rows are held in memory, and each change is
// synced to a log on disk before the reply is sent.
import time { Date }
import server/members
import server/private_rows { Private }
import server/saved_state
import server/store
import ./facts
import ./roles { Role }
import ./rows {
  Contact, Draw, Evening, EveningIndexes, Gift, GiftIndexes, Kitchen, Name, Order, OrderIndexes,
  OrderKey, Payment, Request,
}
import ./rules
import ./totals

pub type State {
  pub kitchen: Kitchen? = none,
  pub names: store.Table<Text, Name> = store.Table(),  // by household id

  // The households that have no account. Their names are in `names`, with the accounts'.
  pub no_account: store.Table<Text, Private<Contact>> = store.Table(),
  pub evenings: store.Table<Date, Evening, store.InMemory, EveningIndexes> = store.Table(),
  pub orders: store.Table<OrderKey, Order, store.InMemory, OrderIndexes> = store.Table(),
  pub requests: store.Table<OrderKey, Private<Request>> = store.Table(),

  // By an id that sorts after those of older gifts.
  pub gifts: store.Table<Text, Gift, store.InMemory, GiftIndexes> = store.Table(),
  pub draws: store.Table<(Date, Text), Draw> = store.Table(),  // by evening and gift

  // By household and id.
  pub payments: store.Table<(Text, Text), Private<Payment>> = store.Table(),
}

pub State is store.Tables

// This is proved of a new server, of the rows that a release starts with, and after every change.
pub spec fn State.is_valid(self) -> Bool {
  facts.has_request_for_each_order(@orders, @requests)
    and facts.has_cover_only_when_closed(@evenings, @requests)
    and facts.is_always_fair(@requests)
    and facts.is_balanced(@requests, @draws)
    and facts.is_filed_by_gift(@draws)
    and facts.is_filed_by_household(@payments)
}

pub proof fn new_state_is_valid() { claim State {}.is_valid() }

pub const database = saved_state.Database<State>.new()

// Users sign in with an email address that they've shown is theirs. Their session is in a cookie.
pub const store_options: saved_state.Options = saved_state.Options {
  members: members.Options {
    token_transport: :cookie,
    names: :confirmed_emails,
    top_role: Role.organizer.rank(),  // so that an organizer who leaves can be removed by another
  },
}

pub State is saved_state.Stored {
  keeps_members = true
  keeps_jobs = true
  staff_role = Role.organizer.rank()  // The lowest rank for an export that takes `Staff`.

  // This runs after every change, whichever mutation, job or sign-up made it. If a rule is broken,
  // nothing is saved.
  fn rules(before: State, after: State, edit tx: saved_state.Tx) {
    // A new table won't compile until it's listed here, as a reminder to give it a rule.
    State {
      kitchen: _,
      names: _,
      no_account: _,
      evenings: _,
      orders: _,
      requests: _,
      gifts: _,
      draws: _,
      payments: _,
    } = after

    names_kept = tx.keeps_rule(
      "only the organizer can set someone else's name",
      rules.names_are_own(before, after, tx),
    )
    proved require names_kept

    households_kept = tx.keeps_rule(
      "only the organizer looks after the households that have no account",
      rules.organizer_keeps_households(before, after, tx),
    )
    proved require households_kept

    records_kept = tx.keeps_rule(
      "a household isn't removed while it has orders or payments",
      rules.no_records_are_orphaned(before, after),
    )
    proved require records_kept

    kitchen_kept = tx.keeps_rule(
      "only the organizer sets up the kitchen",
      rules.organizer_runs_kitchen(before, after, tx),
    )
    proved require kitchen_kept

    plans_kept = tx.keeps_rule(
      "only the organizer plans the evenings",
      rules.organizer_plans(before, after, tx),
    )
    proved require plans_kept

    prices_kept = tx.keeps_rule(
      "an evening's price doesn't change once someone has ordered",
      rules.prices_hold(before, after),
    )
    proved require prices_kept

    missed_kept = tx.keeps_rule(
      "an evening that's still called off at its midnight stays so",
      rules.missed_evenings_stay_off(before, after, tx),
    )
    proved require missed_kept

    served_kept = tx.keeps_rule(
      "from its midnight on, an evening stays closed while any of its bags is ticked",
      rules.served_evenings_stand(before, after, tx),
    )
    proved require served_kept

    orders_kept = tx.keeps_rule(
      "an order is entered only until orders close, unless it's a late one, and the organizer must mark it or only lower it",
      rules.order_changes_are_allowed(before, after, tx),
    )
    proved require orders_kept

    places_kept = tx.keeps_rule(
      "an order's place in line is when it was first entered",
      rules.places_in_line_last(before, after, tx),
    )
    proved require places_kept

    collected_kept = tx.keeps_rule(
      "an order keeps its meals while it's ticked as collected",
      rules.collected_orders_stand(before, after),
    )
    proved require collected_kept

    requests_kept = tx.keeps_rule(
      "a request is made by its family or with the organizer's mark, and only until orders close, unless it's for a late order",
      rules.request_changes_are_allowed(before, after, tx),
    )
    proved require requests_kept

    confirming_kept = tx.keeps_rule(
      "only the organizer confirms a gift",
      rules.organizer_confirms(before, after, tx),
    )
    proved require confirming_kept

    gifts_kept = tx.keeps_rule(
      "a gift stays as it was given, unless the organizer lowers one in person, and can only be taken back before it's confirmed",
      rules.gift_changes_are_allowed(before, after, tx),
    )
    proved require gifts_kept

    gift_prices_kept = tx.keeps_rule(
      "a new gift is at its evening's price, and never for a free evening",
      rules.new_gifts_have_a_price(before, after),
    )
    proved require gift_prices_kept

    payments_kept = tx.keeps_rule(
      "only the organizer records a payment",
      rules.organizer_records_payments(before, after, tx),
    )
    proved require payments_kept

    oldest_kept =
      tx.keeps_rule("gifts are used oldest first", rules.oldest_gifts_go_first(before, after))
    proved require oldest_kept

    free_kept =
      tx.keeps_rule("a free evening uses no gifts", rules.free_evenings_use_no_gifts(before, after))
    proved require free_kept

    cover_lasts = rules.cover_lasts(before, after)
    tx.guard_rule(
      "meals are only covered once orders close, and stay so unless the evening is called off",
      cover_lasts,
    )

    none_left_waiting = rules.no_gift_is_left_waiting(before, after, tx)
    tx.guard_rule(
      "no gift is left waiting while a household on a closed evening is short",
      none_left_waiting,
    )

    // These proofs need the rows to be valid, which `keeps_rule` has no way to say. Each guard in
    // `invariants` claims that it passes valid rows, so no change can trip those either.
    proof totals.same_cover_stays_balanced(before.requests, after.requests, before.draws)
    if not tx.skips_proof {
      proved require if before.is_valid() { after.is_valid() }
      proved require if before.is_valid() { cover_lasts }
      proved require if before.is_valid() { facts.served_meals_stay_covered(before, after, tx.now) }
      proved require if before.is_valid() { none_left_waiting }
      proved require if before.is_valid() and facts.no_gift_waits(before, tx.now) {
        facts.no_gift_waits(after, tx.now)
      }

      proved require if before.is_valid() { facts.counts_follow_draws(before, after) }
    }
  }

  // These run after every change too, and a new release tests them on the rows that it starts with.
  fn invariants(before: State, after: State, edit checks: saved_state.Checks) {
    counts_kept = checks.keeps_rule(
      "an evening's count of meals is the sum of its orders",
      rules.orders_add_up(before, after),
    )
    proved require counts_kept

    pairs_kept = checks.keeps_rule(
      "each order has a request, for no more meals than were ordered",
      rules.requests_fit_orders(before, after),
    )
    proved require pairs_kept

    checks.guard_rule(
      "each gift meal that's used covers exactly one meal",
      rules.gifts_are_used_once(before, after),
    )
    checks.guard_rule(
      "each household gets one covered meal before any gets another",
      rules.shares_are_fair(before, after),
    )
    checks.guard_rule(
      "only an evening that has closed has covered meals",
      rules.only_closed_evenings_have_cover(before, after),
    )

    // At a start, `before` is empty.
    checks.guard_rule(
      "the rows that a release starts with are valid",
      before.evenings.size() > 0 or rules.are_all_rows_valid(after),
    )

    proof totals.same_cover_stays_balanced(before.requests, after.requests, before.draws)

    // The `every` adds nothing, but the prover doesn't find this for a start without it.
    proved require if before.is_valid() and checks.have_passed() {
      every _date: Date { after.is_valid() }
    }
  }
}
