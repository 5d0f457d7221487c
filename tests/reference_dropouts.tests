import curvetube { Band, Excursion, Step, Tube }
import ./helpers { curve_of, ends_of, flat, log_of, lost, tube_of, usual }

const broken: List<(F64, F64)> = [(0, 0), (4, 0), (5, lost), (6, 8), (10, 8)]

test "there's no band in a dropout, and the time allowance doesn't reach across one" {
  tube = tube_of(broken, time: 3)
  expect tube.band_at(4) == Band { low: -1, high: 1 }
  expect tube.band_at(5) is none
  expect tube.band_at(6) == Band { low: 7, high: 9 }
}

test "a reference's dropout is unjudged, and doesn't fail a recording" {
  recording = each(log_of(broken), curve_of([(0, 0), (4, 0), (5, 99), (6, 8), (10, 8)]))
  report = tube_of(broken, time: 3).check(recording)
  expect report.passes() and ends_of(report.unjudged) == [(4, 6)]
}

test "an excursion starts where the reference's dropout ends" {
  report = tube_of(broken, time: 3).check(curve_of(flat))
  expect report.excursions
    == [Excursion { side: :below, start: 6, end: 10, depth: 7, deepest_at: 6 }]
  expect report.missing == [] and ends_of(report.unjudged) == [(4, 6)]
}

test "nothing is missing in the reference's dropout" {
  report = tube_of(broken, time: 3).check(log_of([(0, 0), (3, 0), (5, lost), (7, 8), (10, 8)]))
  expect report.excursions == []
  expect ends_of(report.missing) == [(3, 4), (6, 7)] and ends_of(report.unjudged) == [(4, 6)]

  empty = tube_of(broken, time: 3).check(curve_of([]))
  expect ends_of(empty.missing) == [(0, 4), (6, 10)] and ends_of(empty.unjudged) == [(4, 6)]
}

test "a reference's lone reading judges its one instant, or finds it missing" {
  tube = tube_of([(0, 0), (1, lost), (5, 4), (6, lost), (10, 0)], time: 3)
  expect tube.check(curve_of(flat)).excursions
    == [Excursion { side: :below, start: 5, end: 5, depth: 3, deepest_at: 5 }]

  expect ends_of(tube.check(log_of([(0, 0), (5, lost), (10, 0)])).missing) == [(5, 5)]
}

test "a step that shares time with a dropout is refused, and one that only touches one isn't" {
  step = Step { start: 3, end: 8, from: 0, to: 8 }
  touching = [Step { ..step, end: 4 }, Step { ..step, start: 6 }]
  expect tube_of(broken, time: 3, steps: touching) succeeds

  (start, end) = each((3.0, 8.0), (4.0, 6.0), (3.0, 4.5), (5.5, 8.0), (4.5, 5.5))
  steps = [touching[0], Step { ..step, start, end }]
  expect tube_of(broken, time: 3, steps: steps) fails :step_outside_reference(1)
}

test "the time after a reference's last good reading is unjudged" {
  reference = log_of(List.filled_by(11, i => (F64(i), if i < 2 { 0 } else { lost })))
  tube = Tube.new(reference, usual)
  report = tube.check(curve_of([(0, 0), (1, 0), (2, 99), (10, 99)]))
  expect report.passes() and report.excursions == [] and report.missing == []
  expect ends_of(report.unjudged) == [(1, 10)]
  expect reference.dropouts() == [] and tube.band_at(5) is none
}

test "time before a reference's first good reading is unjudged, and spans that meet stay separate" {
  patchy = log_of([(0, lost), (2, 0), (3, 0), (4, lost), (5, 0), (8, lost)])
  itself = Tube.new(patchy, usual).check(patchy)
  expect itself.passes() and ends_of(itself.unjudged) == [(0, 2), (3, 5), (5, 8)]

  recorded = tube_of(flat).check(patchy)
  expect ends_of(recorded.missing) == [(0, 2), (3, 5), (5, 10)] and recorded.unjudged == []
}

test "a lost reading at the time of the first or last good one leaves nothing unjudged" {
  reference = log_of([(0, lost), (0, 0), (10, 0), (10, lost)])
  tube = Tube.new(reference, usual)
  report = tube.check(curve_of(flat))
  expect report.passes() and report.unjudged == []
}

test "a reference with no good reading is empty" {
  expect tube_of([(0, lost), (10, lost)], time: 3) fails :empty_reference
}
