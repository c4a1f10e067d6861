// Facts about sums that several proofs use.

// Compares the sums of two lists, position by position.
pub proof fn sum_le_by_position<A: Exact, B: Exact>(
  a: [A],
  b: [B],
  f: fn(A) -> Int,
  g: fn(B) -> Int,
) {
  require a.size == b.size and every at, item in a { f(item) <= g(b[at]) }

  claim a.sum(f) <= b.sum(g)

  if a.size > 0 { sum_le_by_position(a[..a.size - 1], b[..b.size - 1], f, g) }
}

// The items that have one of some distinct keys add up to no more than all of the items do.
pub proof fn sum_over_keys<T: Exact>(keys: [Size], items: [T], key: fn(T) -> Int, f: fn(T) -> Int) {
  require every j, later in keys {
    every i in 0..j { keys[i] != later }
  }

  require every item in items { f(item) >= 0 }

  claim keys.sum(wanted => items.sum(item => if key(item) == wanted { f(item) } else { 0 }))
    <= items.sum(f)

  prove every item in items {
    keys.sum(wanted => if key(item) == wanted { f(item) } else { 0 }) <= f(item)
  }

  sum_by_rows_or_columns(
    keys,
    items,
    (wanted, item) => if key(item) == wanted { f(item) } else { 0 },
    wanted => items.sum(item => if key(item) == wanted { f(item) } else { 0 }),
    item => keys.sum(wanted => if key(item) == wanted { f(item) } else { 0 }),
  )
}
