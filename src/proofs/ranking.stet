// Terms and lemmas for the claims on rankings.
part of ranking

// Whether `top` is the first `limit` of the readings, in order.
spec fn is_top_of(top: [Reading], readings: [Reading], limit: Int) -> Bool {
  is_in_order(top) and (every kept in top { readings.has(kept) }) and every other: Reading {
    count_before(other, top) == min(count_before(other, readings), limit)
  }
}

spec fn is_in_order(readings: [Reading]) -> Bool {
  every i in 0..readings.size {
    every j in 0..i { readings[j].outranks(readings[i]) }
  }
}

pub spec fn are_apart(ours: [Reading], theirs: [Reading]) -> Bool {
  every reading in ours { not theirs.has(reading) }
}

pub proof fn percentile_is_unique(
  a: Reading,
  b: Reading,
  readings: [Reading],
  others: [Reading],
  percentile: Percentile,
) {
  require is_percentile(a, readings, percentile), is_percentile(b, others, percentile)
  require is_permutation(readings, others)

  claim a == b
}
