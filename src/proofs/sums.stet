// Facts about sums that several proofs use.

// Compares the sums of two lists, position by position.
pub proof fn sum_le_by_position<A: Exact, B: Exact>(
  a: [A],
  b: [B],
  f: fn(A) -> Int,
  g: fn(B) -> Int,
) {
  require a.size == b.size and every at, item in a { f(item) <= g(b[at]) }

  claim a.sum(f) <= b.sum(g)

  if a.size > 0 { sum_le_by_position(a[..a.size - 1], b[..b.size - 1], f, g) }
}
