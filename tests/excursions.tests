import curvetube { Excursion, Span }
import ./helpers { curve_of, edge, flat, tube_of }

test "an edge that has moved passes, if the time allowance covers the move" {
  late = curve_of([(0, 0), (4.5, 0), (5.5, 8), (10, 8)])
  expect tube_of(edge, time: 0.5, value: 0).check(late).passes()

  report = tube_of(edge, time: 0.25, value: 1).check(late)
  expect not report.passes()
  expect report.excursions
    == [Excursion { side: :below, start: 4.375, end: 5.375, depth: 1, deepest_at: 4.5 }]
}

test "a peak that the recording skipped is found between its samples" {
  tube = tube_of([(0, 0), (3, 0), (5, 8), (7, 0), (10, 0)])
  expect tube.check(curve_of(flat)).excursions
    == [Excursion { side: :below, start: 3.75, end: 6.25, depth: 5, deepest_at: 5 }]
}

test "excursions on both sides come in time order" {
  wave = curve_of([(0, 0), (2, -2), (4, 2), (6, -2), (10, 0)])
  expect tube_of(flat, time: 0, value: 1).check(wave).excursions == [
    Excursion { side: :below, start: 1, end: 2.5, depth: 1, deepest_at: 2 },
    Excursion { side: :above, start: 3.5, end: 4.5, depth: 1, deepest_at: 4 },
    Excursion { side: :below, start: 5.5, end: 8, depth: 1, deepest_at: 6 },
  ]
}

test "touching the tube from outside ends one excursion and starts another" {
  report = tube_of(flat, time: 0, value: 1).check(curve_of([(0, 2), (5, 1), (10, 3)]))
  expect report.excursions.map(each => (each.start, each.end)) == [(0, 5), (5, 10)]
}

test "an excursion that's equally deep twice gives the first time" {
  humps = curve_of([(0, 0), (2, 4), (4, 2), (6, 4), (10, 0)])
  expect tube_of(flat, time: 0, value: 1).check(humps).excursions
    == [Excursion { side: :above, start: 0.5, end: 9, depth: 3, deepest_at: 2 }]
}

test "a huge value nearby, as loggers write for a bad reading, doesn't change a depth" {
  tube = tube_of([(0, 0), (1, -1e20), (2, 5), (4, 5)], time: 1, value: 0)
  expect tube.check(curve_of([(0, 0), (1, 3), (2, 5), (4, 5)])).excursions
    == [Excursion { side: :above, start: 0, end: 1, depth: 3, deepest_at: 1 }]
}

test "a jump out and back is an excursion of one instant" {
  spike = curve_of([(0, 0), (5, 0), (5, 4), (5, 0), (10, 0)])
  expect tube_of(flat, time: 1, value: 1).check(spike).excursions
    == [Excursion { side: :above, start: 5, end: 5, depth: 3, deepest_at: 5 }]
}

test "of two excursions at one instant, the one that was read first comes first" {
  spikes = curve_of([(0, 0), (5, 0), (5, -4), (5, 4), (5, 0), (10, 0)])
  tube = tube_of(flat, time: 1, value: 1)
  expect tube.check(spikes).excursions.map(each => each.side) == [:below, :above]
  expect tube.check(spikes.mirrored()).excursions.map(each => each.side) == [:above, :below]
}

// The reference's jumps take in both readings, so the recording is only outside between them.
test "a line that goes through the tube between two readings is first outside where it starts" {
  end = each(2.0, F64(1).nextafter(2))
  tube = tube_of([(1, -9), (1, 9), (1, 0), (end, 0), (end, 9), (end, -9)], time: 0, value: 0)
  rising = curve_of([(1, -4), (end, 4)])
  expect tube.check(rising).excursions.map(each => each.side) == [:below, :above]
  expect tube.check(rising.mirrored()).excursions.map(each => each.side) == [:above, :below]
}

test "a jump that comes too early is outside until the tube opens" {
  tube = tube_of([(0, 0), (5, 0), (5, 4), (10, 4)], time: 1, value: 0)
  expect tube.check(curve_of([(0, 0), (4, 0), (4, 4), (10, 4)])).passes()
  expect tube.check(curve_of([(0, 0), (3, 0), (3, 4), (10, 4)])).excursions
    == [Excursion { side: :above, start: 3, end: 4, depth: 4, deepest_at: 3 }]
}

test "time that wasn't recorded is missing, and the rest is still judged" {
  report = tube_of(flat, time: 5, value: 1).check(curve_of([(2, 0), (6, 2)]))
  expect report.missing == [Span { start: 0, end: 2 }, Span { start: 6, end: 10 }]
  expect report.excursions.map(each => (each.start, each.end)) == [(4, 6)]
}

test "a recording that's empty, or of another time, doesn't pass" {
  recording = each(curve_of([]), curve_of([(11, 9), (12, 9)]))
  report = tube_of(flat, time: 5, value: 1).check(recording)
  expect not report.passes() and report.excursions.is_empty()
  expect report.missing == [Span { start: 0, end: 10 }]
}

test "what's recorded before or after the reference isn't judged" {
  recording = curve_of([(-1, 99), (0, 0), (10, 0), (11, 99)])
  expect tube_of(flat, time: 5, value: 1).check(recording).passes()
}
