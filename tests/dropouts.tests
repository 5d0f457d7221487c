import curvetube { Curve, CurveError, Sample, Span }
import ./helpers { curve_of, ends_of, log_of, lost }

fn dropouts(points: [(F64, F64)], longest_pause: F64? = none) -> List<(F64, F64)> {
  ends_of(log_of(points, longest_pause).dropouts())
}

test "a lost reading leaves a dropout between the good ones around it" {
  curve = log_of([(0, 0), (2, 0), (3, lost), (4, lost), (5, 0), (10, 0)])
  expect curve.samples.map(sample => sample.time) == [0, 2, 5, 10]
  expect ends_of(curve.dropouts()) == [(2, 5)]
  expect ends_of(curve.stretches) == [(0, 2), (5, 10)]
}

test "a lost reading makes a dropout even if it shares a time with one neighbor, but not both" {
  expect dropouts([(2, 0), (each(2.0, 5.0), lost), (5, 0)]) == [(2, 5)]
  expect dropouts([(0, 0), (4, 0), (4, lost), (4, 0.5), (10, 0)]) == []
}

test "a curve runs from its first good reading to its last" {
  curve = log_of([(0, lost), (1, 7), (2, lost)])
  expect curve.span() == Span { start: 1, end: 1 } and curve.dropouts() == []
  expect log_of([(0, lost), (10, lost)]) == curve_of([])
}

test "curves that lost different time at their ends aren't equal" {
  padded = log_of([(0, lost), (2, 0), (3, 0), (8, lost)])
  bare = curve_of([(2, 0), (3, 0)])
  expect padded.samples == bare.samples and padded.span() == bare.span() and padded != bare
  expect padded.logged == Span { start: 0, end: 8 } and bare.logged == Span { start: 2, end: 3 }
}

test "NaN is only a lost reading if that's asked for, and no other bad number ever is" {
  expect curve_of([(0, 0), (2, 0), (3, lost), (5, 0), (10, 0)]) fails :out_of_range(2)
  expect Curve.from_columns([0.0, 1.0], [0.0, lost], longest_pause: 5) fails :out_of_range(1)
  bad = each(F64.infinity(), -F64.infinity(), 1.1e300)
  expect log_of([(0, 0), (2, 0), (3, bad), (5, 0), (10, 0)]) fails :out_of_range(2)
}

test "a lost reading's time has to be valid and in order, and an error's index counts it" {
  expect log_of([(0, lost), (each(F64.nan(), 1.1e300), lost)]) fails :out_of_range(1)
  expect log_of([(0, 0), (2, 0), (6, lost), (5, 0)]) fails :out_of_order(3)
  expect log_of([(0, 0), (2, 0), (1, lost), (5, 0)]) fails :out_of_order(2)
}

const paused: List<(F64, F64)> = [(0, 0), (2, 0), (4, 0), (8, 0), (10, 0)]

test "a pause is a dropout only if it's longer than the longest" {
  expect dropouts(paused) == []
  expect dropouts(paused, each(4.0, 1e300)) == []
  expect dropouts(paused, each(2.0, F64(4).nextafter(0))) == [(4, 8)]
  expect dropouts([(0, 0), (0, 1), (5e-324, 1)], 0) == [(0, 5e-324)]
  expect dropouts([(-1e300, 0), (1e300, 0)]) == []
}

test "a pause is worked out in floats" {
  expect dropouts([(0.1, 0), (0.2, 0), (0.3, 0), (0.4, 0)], 0.1) == [(0.3, 0.4)]
  expect dropouts([(-1e-30, 0), (1, 0)], 1) == []
}

test "a longest pause that makes no sense is refused" {
  expect log_of(paused, each(-1.0, F64.nan(), F64.infinity(), 1.1e300)) fails :invalid_pause
  expect log_of([(1, 0), (0, 0)], -1) fails :invalid_pause
  expect "{CurveError.invalid_pause}" == "the longest pause has to be a number from 0 to 1e300"
}

test "columns can have both kinds of dropout" {
  curve =
    Curve.from_columns([0, 1, 2, 3, 6], [1, lost, 2, 3, 4], nan_is_lost: true, longest_pause: 2)
  expect ends_of(curve.dropouts()) == [(0, 2), (3, 6)]
  expect curve.samples[1] == Sample { time: 2, value: 2 }
}
