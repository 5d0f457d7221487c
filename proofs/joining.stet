// What the proofs about joining need.

part of joining

spec fn Joining.has_uncovered_time_of(self, curve: Curve) -> Bool {
  is_uncovered_time_of(@unjudged, curve) or is_uncovered_time_of(@unrecorded, curve)
}

// Counts the first `n` parts that don't join the one before.
spec fn Joining.count_events(self, parts: [Excursion], n: Int) -> Int {
  range_list(0, n).count(i => not (0 < i < parts.size and @connects(parts[i - 1], parts[i])))
}

pub proof fn a_longer_time_makes_no_more_events(
  short: Joining,
  longer: F64,
  parts: [Excursion],
  n: Int,
) {
  require short.time <= longer
  decreases n

  claim Joining { ..short, time: longer }.count_events(parts, n) <= short.count_events(parts, n)

  if n > 0 {
    a_longer_time_makes_no_more_events(short, longer, parts, n - 1)
  }
}
