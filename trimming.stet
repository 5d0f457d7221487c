// Trims excursions so that they don't overlap. Where a recording goes straight through a thin tube,
// rounding can put its exit on one side before its entry from the other.

import ./excursions { Excursion, are_in_order, are_within }
import ./spans { Span }

// Time that two excursions share goes to the first, and so does any that the second has before it.
pub fn without_overlaps(found: [Excursion]) -> List<Excursion> {
  claim are_in_order(result)
  claim result.size == found.size
  claim every i, each in found {
    result[i].side == each.side and result[i].depth == each.depth
  }

  // No time is dropped.
  claim every each in found {
    every time: F64 {
      if each.has(time) {
        any kept in result { kept.has(time) }
      }
    }
  }

  // None is added at either end.
  claim every span: Span {
    if are_within(found, span) { are_within(result, span) }
  }

  // An excursion that overlaps no other is left alone.
  claim every i, each in found {
    if is_in_place(found, i) { have_same_times(result[i], each) }
  }

  starts = earliest_starts(found)
  var ordered = List<Excursion>()
  for i, next in found {
    invariant ordered.size == i and are_in_order(ordered)
    invariant if i > 0 {
      any j in 0..i { ordered[i - 1].end == found[j].end }
    }

    invariant every time: F64 {
      if i > 0 and starts[i - 1] <= time <= ordered[i - 1].end {
        any kept in ordered { kept.has(time) }
      }
    }

    invariant every j in 0..i {
      if is_in_place(found, j) { have_same_times(ordered[j], found[j]) }
    }

    start = max(starts[i], ordered.last()?.end else starts[i])
    end = max(next.end, start)
    ordered.push(Excursion { ..next, start, end, deepest_at: max(next.deepest_at, start) })
  }

  ordered
}

spec fn have_same_times(one: Excursion, other: Excursion) -> Bool {
  one.start == other.start and one.end == other.end and one.deepest_at == other.deepest_at
}

spec fn is_in_place(excursions: [Excursion], at: Int) -> Bool {
  every i, other in excursions {
    (if i < at < excursions.size { other.end <= excursions[at].start })
      and (if 0 <= at < i { excursions[at].end <= other.start })
  }
}

// Returns, for each excursion, the earliest time at which it or a later one starts.
fn earliest_starts(found: [Excursion]) -> List<F64> {
  claim result.size == found.size
  claim every later in 0..found.size {
    every i in 0..=later {
      result[i] <= found[later].start and result[i] <= result[later]
    }
  }

  claim every i, start in result {
    any later in i..found.size { start == found[later].start }
  }

  var starts = found.map(each => each.start)
  for i in reverse 1..starts.size { starts[i - 1] = min(starts[i - 1], starts[i]) }
  starts
}
