// Facts about sums that several proofs use.

pub proof fn sum_is_no_more<A: Exact, B: Exact>(
  these: [A],
  this_term: fn(A) -> Int,
  those: [B],
  that_term: fn(B) -> Int,
) {
  require these.size == those.size
  require every i, item in these { this_term(item) <= that_term(those[i]) }
  claim these.sum(this_term) <= those.sum(that_term)
}

pub proof fn sums_are_equal<A: Exact, B: Exact>(
  these: [A],
  this_term: fn(A) -> Int,
  those: [B],
  that_term: fn(B) -> Int,
) {
  require these.size == those.size
  require every i, item in these { this_term(item) == that_term(those[i]) }
  claim these.sum(this_term) == those.sum(that_term)
}
