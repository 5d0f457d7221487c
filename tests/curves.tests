import curvetube { Curve, CurveError, Sample, Span }
import ./helpers { curve_of, ends_of }

test "columns are paired up" {
  curve = Curve.from_columns([0.0, 2.0], [5.0, 7.0])
  expect curve.samples == [Sample { time: 0, value: 5 }, Sample { time: 2, value: 7 }]
  expect curve.span() == Span { start: 0, end: 2 }
  expect Curve.from_columns([0.0, 2.0], [5.0]) fails :different_lengths
}

test "samples can be passed by name" {
  expect Curve.new(samples: [Sample { time: 1, value: 2 }]).span() == Span { start: 1, end: 1 }
}

test "time may stand still, but not run backward" {
  expect curve_of([(1, 0), (1, 5)]) succeeds
  expect curve_of([(0, 0), (2, 0), (1, 0)]) fails :out_of_order(2)
}

test "a number that can't be worked with is refused" {
  bad = each(F64.nan(), F64.infinity(), -F64.infinity(), 1.1e300)
  expect curve_of([(0, 0), (1, bad)]) fails :out_of_range(1)
  expect curve_of([(bad, 0)]) fails :out_of_range(0)
}

fn missing(times: [F64]) -> List<(F64, F64)> {
  curve = curve_of(times.map(time => (time, 0.0)))
  ends_of(curve.missing_from(Span { start: 10, end: 20 }))
}

test "time before the first sample and after the last is missing" {
  expect missing([10, 20]) == []
  expect missing([0, 30]) == []
  expect missing([12, 20]) == [(10, 12)]
  expect missing([0, 15]) == [(15, 20)]
  expect missing([12, 15]) == [(10, 12), (15, 20)]
  expect missing([15]) == [(10, 15), (15, 20)]
  expect missing([0, 5]) == [(10, 20)]
  expect missing([25, 30]) == [(10, 20)]
  expect missing([]) == [(10, 20)]
}

test "an error says which sample is wrong" {
  expect "{CurveError.out_of_order(7)}" == "the sample at index 7 is earlier than the one before it"
  expect "{CurveError.out_of_range(0)}" == "the sample at index 0 is NaN, infinite or beyond ±1e300"
}
