// Lemmas about adding up an amount over some keys, which the proofs about an evening's meals and a
// household's bill need.
import ./rows { OrderKey }

// `xs` has each key that `f` counts, and `ys` each that `g` does. If the two agree outside
// `changed`, their totals differ by just what they do there.
pub proof fn differ_by(
  xs: [OrderKey],
  f: fn(OrderKey) -> Int,
  ys: [OrderKey],
  g: fn(OrderKey) -> Int,
  changed: [OrderKey],
) {
  require has_no_repeats(xs), has_no_repeats(ys), has_no_repeats(changed)
  require every key: OrderKey { f(key) == 0 or xs.has(key) }
  require every key: OrderKey { g(key) == 0 or ys.has(key) }
  require every key: OrderKey { f(key) == g(key) or changed.has(key) }
  claim ys.sum(g) - xs.sum(f) == changed.sum(g) - changed.sum(f)

  split_off(xs, changed, f)
  split_off(ys, changed, g)
  zeros_are_ignored(xs, ys, key => if changed.has(key) { 0 } else { f(key) })
  sum_same(
    ys,
    key => if changed.has(key) { 0 } else { f(key) },
    key => if changed.has(key) { 0 } else { g(key) },
  )
}

proof fn split_off(xs: [OrderKey], part: [OrderKey], f: fn(OrderKey) -> Int) {
  require has_no_repeats(xs), has_no_repeats(part)
  require every key: OrderKey { f(key) == 0 or xs.has(key) }
  claim xs.sum(f) == part.sum(f) + xs.sum(key => if part.has(key) { 0 } else { f(key) })

  zeros_are_ignored(xs, part, key => if part.has(key) { f(key) } else { 0 })
  sum_same(part, f, key => if part.has(key) { f(key) } else { 0 })
}

// If `all` has just the keys of two other lists, its total is the sum of theirs.
pub proof fn merge<K: Exact + Equal>(one: [K], other: [K], all: [K], f: fn(K) -> Int) {
  require has_no_repeats(one), has_no_repeats(other), has_no_repeats(all)
  require every key in one { all.has(key) and not other.has(key) }
  require every key in other { all.has(key) }
  require every key in all { one.has(key) or other.has(key) }
  claim all.sum(f) == one.sum(f) + other.sum(f)

  zeros_are_ignored(all, one + other, f)
}

// Two lists have the same total if each key that's only in one of them counts for nothing.
pub proof fn zeros_are_ignored<K: Exact + Equal>(xs: [K], ys: [K], f: fn(K) -> Int) {
  require has_no_repeats(xs), has_no_repeats(ys)
  require every x in xs { f(x) == 0 or ys.has(x) }
  require every y in ys { f(y) == 0 or xs.has(y) }
  claim xs.sum(f) == ys.sum(f)
  decreases xs.size

  last = xs.last() else return sum_bounds(ys, f, 0, 0)
  if ys.find(last) is some(at) {
    sum_without(ys, at, f)
    zeros_are_ignored(xs[..xs.size - 1], ys.without(at), f)
  } else {
    zeros_are_ignored(xs[..xs.size - 1], ys, f)
  }
}

pub spec fn has_no_repeats<K: Exact + Equal>(keys: [K]) -> Bool {
  every j in 0..keys.size {
    every i in 0..j { keys[i] != keys[j] }
  }
}
