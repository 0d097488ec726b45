// Lemmas about adding up, which the proofs about an evening's meals and a household's bill need.
import time { Date }
import ./facts { Draws, Requests, covered, covered_on, drawn, drawn_on, is_balanced }
import ./rows { OrderKey }
import ./state { State }

// ## An evening's meals

// `keys` has each of the evening's rows that counts.
pub proof fn covered_on_is(requests: Requests, date: Date, keys: [OrderKey]) {
  require has_no_repeats(keys), every key in keys { key.0 == date }
  require every key: OrderKey {
    key.0 != date or covered(requests, key) == 0 or keys.has(key)
  }

  claim covered_on(requests, date) == keys.sum(key => covered(requests, key))

  zeros_are_ignored(requests.contents().keys(), keys, key => if key.0 == date {
    covered(requests, key)
  } else {
    0
  })

  sum_same(
    keys,
    key => covered(requests, key),
    key => if key.0 == date { covered(requests, key) } else { 0 },
  )
}

// `keys` has each of the evening's rows that has changed.
pub proof fn covered_on_moves(before: Requests, after: Requests, date: Date, keys: [OrderKey]) {
  require has_no_repeats(keys), every key in keys { key.0 == date }
  require every key: OrderKey {
    key.0 != date or covered(after, key) == covered(before, key) or keys.has(key)
  }

  claim covered_on(after, date) - covered_on(before, date)
    == keys.sum(key => covered(after, key)) - keys.sum(key => covered(before, key))

  differ_by(
    before.contents().keys(),
    key => if key.0 == date { covered(before, key) } else { 0 },
    after.contents().keys(),
    key => if key.0 == date { covered(after, key) } else { 0 },
    keys,
  )
  sum_same(
    keys,
    key => covered(before, key),
    key => if key.0 == date { covered(before, key) } else { 0 },
  )
  sum_same(
    keys,
    key => covered(after, key),
    key => if key.0 == date { covered(after, key) } else { 0 },
  )
}

// `keys` has each of the evening's rows that counts.
pub proof fn drawn_on_is(draws: Draws, date: Date, keys: [OrderKey]) {
  require has_no_repeats(keys), every key in keys { key.0 == date }
  require every key: OrderKey { key.0 != date or drawn(draws, key) == 0 or keys.has(key) }
  claim drawn_on(draws, date) == keys.sum(key => drawn(draws, key))

  zeros_are_ignored(draws.contents().keys(), keys, key => if key.0 == date {
    drawn(draws, key)
  } else {
    0
  })

  sum_same(keys, key => drawn(draws, key), key => if key.0 == date { drawn(draws, key) } else { 0 })
}

// `keys` has each of the evening's rows that has changed.
pub proof fn drawn_on_moves(before: Draws, after: Draws, date: Date, keys: [OrderKey]) {
  require has_no_repeats(keys), every key in keys { key.0 == date }
  require every key: OrderKey {
    key.0 != date or drawn(after, key) == drawn(before, key) or keys.has(key)
  }

  claim drawn_on(after, date) - drawn_on(before, date)
    == keys.sum(key => drawn(after, key)) - keys.sum(key => drawn(before, key))

  differ_by(
    before.contents().keys(),
    key => if key.0 == date { drawn(before, key) } else { 0 },
    after.contents().keys(),
    key => if key.0 == date { drawn(after, key) } else { 0 },
    keys,
  )
  sum_same(
    keys,
    key => drawn(before, key),
    key => if key.0 == date { drawn(before, key) } else { 0 },
  )
  sum_same(keys, key => drawn(after, key), key => if key.0 == date { drawn(after, key) } else { 0 })
}

pub proof fn same_cover_stays_balanced(before: Requests, after: Requests, draws: Draws) {
  claim if is_balanced(before, draws)
      and every key: OrderKey { covered(after, key) == covered(before, key) } {
    is_balanced(after, draws)
  }

  if every key: OrderKey { covered(after, key) == covered(before, key) } {
    prove every date: Date { covered_on(after, date) == covered_on(before, date) } by {
      covered_on_moves(before, after, date, [])
    }
  }
}

// An evening that draws as many more meals as it covers, or gives them all back, stays balanced.
pub proof fn one_evening_stays_balanced(before: State, after: State, date: Date) {
  require every key: OrderKey {
    key.0 == date
      or (covered(after.requests, key) == covered(before.requests, key)
        and drawn(after.draws, key) == drawn(before.draws, key))
  }

  claim if is_balanced(before.requests, before.draws)
      and covered_on(after.requests, date) == drawn_on(after.draws, date) {
    is_balanced(after.requests, after.draws)
  }

  prove every other: Date {
    if other != date {
      covered_on(after.requests, other) == covered_on(before.requests, other)
        and drawn_on(after.draws, other) == drawn_on(before.draws, other)
    }
  } by {
    covered_on_moves(before.requests, after.requests, other, [])
    drawn_on_moves(before.draws, after.draws, other, [])
  }
}

// ## Any amount over some keys

// `xs` has each key that `f` counts, and `ys` each that `g` does. If the two agree outside
// `changed`, their totals differ by just what they do there.
pub proof fn differ_by(
  xs: [OrderKey],
  f: fn(OrderKey) -> Int,
  ys: [OrderKey],
  g: fn(OrderKey) -> Int,
  changed: [OrderKey],
) {
  require has_no_repeats(xs), has_no_repeats(ys), has_no_repeats(changed)
  require every key: OrderKey { f(key) == 0 or xs.has(key) }
  require every key: OrderKey { g(key) == 0 or ys.has(key) }
  require every key: OrderKey { f(key) == g(key) or changed.has(key) }
  claim ys.sum(g) - xs.sum(f) == changed.sum(g) - changed.sum(f)

  split_off(xs, changed, f)
  split_off(ys, changed, g)
  zeros_are_ignored(xs, ys, key => if changed.has(key) { 0 } else { f(key) })
  sum_same(
    ys,
    key => if changed.has(key) { 0 } else { f(key) },
    key => if changed.has(key) { 0 } else { g(key) },
  )
}

proof fn split_off(xs: [OrderKey], part: [OrderKey], f: fn(OrderKey) -> Int) {
  require has_no_repeats(xs), has_no_repeats(part)
  require every key: OrderKey { f(key) == 0 or xs.has(key) }
  claim xs.sum(f) == part.sum(f) + xs.sum(key => if part.has(key) { 0 } else { f(key) })

  zeros_are_ignored(xs, part, key => if part.has(key) { f(key) } else { 0 })
  sum_same(part, f, key => if part.has(key) { f(key) } else { 0 })
}

// If `all` has just the keys of two other lists, its total is the sum of theirs.
pub proof fn merge<K: Exact + Equal>(one: [K], other: [K], all: [K], f: fn(K) -> Int) {
  require has_no_repeats(one), has_no_repeats(other), has_no_repeats(all)
  require every key in one { all.has(key) and not other.has(key) }
  require every key in other { all.has(key) }
  require every key in all { one.has(key) or other.has(key) }
  claim all.sum(f) == one.sum(f) + other.sum(f)

  zeros_are_ignored(all, one + other, f)
}

// Two lists have the same total if each key that's only in one of them counts for nothing.
pub proof fn zeros_are_ignored<K: Exact + Equal>(xs: [K], ys: [K], f: fn(K) -> Int) {
  require has_no_repeats(xs), has_no_repeats(ys)
  require every x in xs { f(x) == 0 or ys.has(x) }
  require every y in ys { f(y) == 0 or xs.has(y) }
  claim xs.sum(f) == ys.sum(f)
  decreases xs.size

  last = xs.last() else return sum_bounds(ys, f, 0, 0)
  if ys.find(last) is some(at) {
    sum_without(ys, at, f)
    zeros_are_ignored(xs[..xs.size - 1], ys.without(at), f)
  } else {
    zeros_are_ignored(xs[..xs.size - 1], ys, f)
  }
}

pub spec fn has_no_repeats<K: Exact + Equal>(keys: [K]) -> Bool {
  every j in 0..keys.size {
    every i in 0..j { keys[i] != keys[j] }
  }
}
