import curvetube { Band, Excursion, Step, Tolerance, Tube }
import ./helpers { curve_of, ends_of, log_of, lost, tube_of }

const broken: List<(F64, F64)> = [(0, 0), (4, 0), (5, lost), (6, 8), (10, 8)]

fn tube_around(points: [(F64, F64)], steps: [Step] = []) -> Tube {
  Tube.new(log_of(points), Tolerance { time: 3, value: 1 }, steps)
}

test "there's no band in a dropout, and the time allowance doesn't reach across one" {
  tube = tube_around(broken)
  expect tube.band_at(4) == Band { low: -1, high: 1 }
  expect tube.band_at(5) is none
  expect tube.band_at(6) == Band { low: 7, high: 9 }
}

test "a dropout is unjudged, and doesn't fail a recording" {
  recording = each(log_of(broken), curve_of([(0, 0), (4, 0), (5, 99), (6, 8), (10, 8)]))
  report = tube_around(broken).check(recording)
  expect report.passes() and ends_of(report.unjudged) == [(4, 6)]
}

test "an excursion starts where a dropout ends" {
  report = tube_around(broken).check(curve_of([(0, 0), (10, 0)]))
  expect report.excursions
    == [Excursion { side: :below, start: 6, end: 10, depth: 7, deepest_at: 6 }]
  expect report.missing == [] and ends_of(report.unjudged) == [(4, 6)]
}

test "nothing is missing in a dropout" {
  report = tube_around(broken).check(log_of([(0, 0), (3, 0), (5, lost), (7, 8), (10, 8)]))
  expect report.excursions == []
  expect ends_of(report.missing) == [(3, 4), (6, 7)] and ends_of(report.unjudged) == [(4, 6)]

  empty = tube_around(broken).check(curve_of([]))
  expect ends_of(empty.missing) == [(0, 4), (6, 10)] and ends_of(empty.unjudged) == [(4, 6)]
}

test "a lone reading judges its one instant, or finds it missing" {
  tube = tube_around([(0, 0), (1, lost), (5, 4), (6, lost), (10, 0)])
  expect tube.check(curve_of([(0, 0), (10, 0)])).excursions
    == [Excursion { side: :below, start: 5, end: 5, depth: 3, deepest_at: 5 }]

  expect ends_of(tube.check(log_of([(0, 0), (5, lost), (10, 0)])).missing) == [(5, 5)]
}

test "a step that shares time with a dropout is refused, and one that only touches one isn't" {
  step = Step { start: 3, end: 8, from: 0, to: 8 }
  touching = [Step { ..step, end: 4 }, Step { ..step, start: 6 }]
  expect tube_around(broken, touching) succeeds

  (start, end) = each((3.0, 8.0), (4.0, 6.0), (3.0, 4.5), (5.5, 8.0), (4.5, 5.5))
  expect tube_around(broken, [
    touching[0],
    Step { ..step, start, end },
  ]) fails :step_outside_reference(1)
}

test "the time after a reference's last good reading is unjudged" {
  reference = log_of(List.filled_by(11, i => (F64(i), if i < 2 { 0 } else { lost })))
  tube = Tube.new(reference, Tolerance { time: 0.5, value: 1 })
  report = tube.check(curve_of([(0, 0), (1, 0), (2, 99), (10, 99)]))
  expect report.passes() and report.excursions == [] and report.missing == []
  expect ends_of(report.unjudged) == [(1, 10)]
  expect reference.dropouts() == [] and tube.band_at(5) is none
}

test "so is the time before its first, and spans that meet at a lone reading stay separate" {
  patchy = log_of([(0, lost), (2, 0), (3, 0), (4, lost), (5, 0), (8, lost)])
  itself = Tube.new(patchy, Tolerance { time: 0.5, value: 1 }).check(patchy)
  expect itself.passes() and ends_of(itself.unjudged) == [(0, 2), (3, 5), (5, 8)]

  recorded = tube_of([(0, 0), (10, 0)], time: 0.5, value: 1).check(patchy)
  expect ends_of(recorded.missing) == [(0, 2), (3, 5), (5, 10)] and recorded.unjudged == []
}

test "a lost reading at the time of the first or last good one leaves nothing unjudged" {
  reference = log_of([(0, lost), (0, 0), (10, 0), (10, lost)])
  tube = Tube.new(reference, Tolerance { time: 0.5, value: 1 })
  report = tube.check(curve_of([(0, 0), (10, 0)]))
  expect report.passes() and report.unjudged == []
}

test "a reference with no good reading is empty" {
  expect tube_around([(0, lost), (10, lost)]) fails :empty_reference
}
