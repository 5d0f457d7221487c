import curvetube { Excursion, Step }
import ./helpers { against_flat, edge, ends_of, flat, log_of, lost, tube_of }

test "time in a recording's dropout is missing, however short it is" {
  report = against_flat([(0, 0), (2, 0), (3, lost), (5, 0), (10, 0)])
  expect not report.passes() and report.excursions == []
  expect ends_of(report.missing) == [(2, 5)]

  next = F64(2).nextafter(3)
  expect ends_of(against_flat([(0, 0), (2, 0), (2, lost), (next, 0), (10, 0)]).missing)
    == [(2, next)]
}

test "a pause is only missing past the longest that was given" {
  paused: List<(F64, F64)> = [(0, 0), (2, 0), (4, 0), (8, 0), (10, 0)]
  expect against_flat(paused).passes() and against_flat(paused, longest_pause: 4).passes()
  expect ends_of(against_flat(paused, longest_pause: 2).missing) == [(4, 8)]
}

test "a recording's lone reading is judged, and an excursion stops where a dropout starts" {
  report = against_flat([(0, 0), (2, 4), (3, lost), (4, -3), (5, lost), (6, 2), (8, 0), (10, 0)])
  expect ends_of(report.missing) == [(2, 4), (4, 6)]
  expect report.excursions == [
    Excursion { side: :above, start: 0.5, end: 2, depth: 3, deepest_at: 2 },
    Excursion { side: :below, start: 4, end: 4, depth: 2, deepest_at: 4 },
    Excursion { side: :above, start: 6, end: 7, depth: 1, deepest_at: 6 },
  ]
}

test "a dropout is only missing where the reference covers it" {
  recording =
    log_of([(-2, 0), (-1, lost), (1, 0), (4, 0), (4, lost), (4, 0.5), (10, 0), (11, lost), (12, 0)])

  expect ends_of(recording.dropouts()) == [(-2, 1), (10, 12)]
  report = tube_of(flat).check(recording)
  expect ends_of(report.missing) == [(0, 1)] and report.excursions == []
}

test "a recording with no good reading in the reference's time is all missing" {
  expect ends_of(against_flat([(0, lost), (10, lost)]).missing) == [(0, 10)]
  expect ends_of(against_flat([(-1, 0), (5, lost), (11, 0)]).missing) == [(0, 10)]
}

test "a step that shares time with a dropout isn't measured, and one that only touches one is" {
  step = Step { start: 4, end: 7, from: 0, to: 8 }
  tube = tube_of(edge, steps: [step, Step { ..step, end: 10 }])
  report = tube.check(log_of([
    (0, 0),
    (2, lost),
    (4, 0),
    (5, 10),
    (6, 8),
    (7, 8),
    (8, lost),
    (9, 8),
    (10, 8),
  ]))

  expect ends_of(report.missing) == [(0, 4), (7, 9)]
  expect report.excursions is [only]
    and only.start.is_near(4.9, 1e-12)
    and only == Excursion { side: :above, start: only.start, end: 5.5, depth: 1, deepest_at: 5 }

  expect report.steps[0].recording is some(response)
    and response.overshoot == 0.25
    and response.rise_time is some(rise)
    and rise.is_near(0.64, 1e-12)
    and response.settling_time is some(settling)
    and settling.is_near(1.92, 1e-12)

  expect report.steps[1].recording is none
}
