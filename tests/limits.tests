// The limits that README.md warns of, and what it advises for each.

import curvetube { Excursion, Report, Response, Step, Tube }
import ./helpers { curve_of, edge, ends_of, flat, log_of, lost, tube_of, usual }

test "a recording may leave out a short pulse, unless the allowance is under half of it" {
  end = each(5.9, 6.0)
  pulse: List<(F64, F64)> = [(0, 0), (5, 0), (5, 100), (end, 100), (end, 0), (10, 0)]
  expect tube_of(pulse).check(curve_of(flat)).passes()
  expect not tube_of(pulse, time: 0.44).check(curve_of(flat)).passes()

  swapped = tube_of(flat).check(curve_of(pulse))
  expect swapped.excursions == [Excursion { side: :above, start: 5, end, depth: 99, deepest_at: 5 }]
}

test "an early run fails where the reference ends or drops out, unless it's steady there" {
  moving = each(curve_of([(0, 0), (10, 100)]), log_of([(0, 0), (10, 100), (11, lost), (12, 120)]))

  early = curve_of([(-1, -7.5), (11, 112.5)])
  expect Tube.new(moving, usual).check(early).excursions
    == [Excursion { side: :above, start: 9.85, end: 10, depth: 1.5, deepest_at: 10 }]

  steady = tube_of([(0, 0), (10, 100), (11, 100)])
  expect steady.check(curve_of([(-1, -7.5), (9.75, 100), (11, 100)])).passes()
}

fn settling_time_of_ringing(end: F64) -> F64? {
  step = Step { start: 0, end, from: 0, to: 8 }
  tube = tube_of([(0, 0), (1, 8), (10, 8)], steps: [step])
  ringing = curve_of([(0, 0), (1, 12), (3, 4), (5, 12), (7, 4), (9, 12), (10, 8)])
  response_in(tube.check(ringing)).settling_time
}

test "a signal that's still ringing has a settling time if it's in the band as the step ends" {
  expect settling_time_of_ringing(end: 10) == 9.96
  expect settling_time_of_ringing(end: 9.9) is none
}

// Checks a recording against a reference that steps from 0 to 8, with that step marked.
fn check_step(points: [(F64, F64)]) -> Report {
  step = Step { start: 4, end: 10, from: 0, to: 8 }
  tube_of(edge, steps: [step]).check(curve_of(points))
}

fn response_in(report: Report) -> Response {
  report.steps[0].recording else panic("the whole step was recorded")
}

fn is_about(time: F64?, expected: F64) -> Bool {
  time is some(found) and found.is_near(expected, 1e-12)
}

test "a clock that stops a rounding short fails, and its last step isn't measured" {
  end = 9.999999999999998
  report = check_step([(0, 0), (4, 0), (5, 8), (end, 8)])
  expect not report.passes() and report.excursions == []
  expect ends_of(report.missing) == [(end, 10)] and report.steps[0].recording is none

  longer = check_step([(0, 0), (4, 0), (5, 8), (end, 8), (end + 0.1, 8)])
  expect longer.passes() and longer.steps[0].recording is not none
}

test "one stray reading can set the rise time, though the run still fails and settles late" {
  stray = check_step([(0, 0), (4, 0), (4.01, 8), (4.02, 0), (9, 8), (10, 8)])
  clean = check_step([(0, 0), (4, 0), (4.02, 0), (9, 8), (10, 8)])
  expect is_about(response_in(stray).rise_time, 0.008)
  expect is_about(response_in(clean).rise_time, 3.984)
  for report in [stray, clean] {
    expect not report.passes() and is_about(response_in(report).settling_time, 4.9004)
  }
}

test "a recording passes though its step is worse than the reference's" {
  report = check_step([(0, 0), (4, 0), (5, 9), (6, 8), (10, 8)])
  (recorded, reference) = (response_in(report), report.steps[0].reference)
  expect report.passes()
  expect recorded.overshoot == 0.125 and is_about(recorded.settling_time, 1.84)
  expect reference.overshoot == 0 and is_about(reference.settling_time, 0.98)
}

test "a tail that's 100 times too high passes, unless it has a tighter tube of its own" {
  recording = curve_of([(0, 1000), (1, 0.1), (10, 0.1)])
  expect tube_of([(0, 1000), (1, 0.001), (10, 0.001)]).check(recording).passes()

  tail = tube_of([(1, 0.001), (10, 0.001)], value: 0.0001)
  expect tail.check(recording).excursions.map(each => (each.start, each.end)) == [(1, 10)]
}

test "0.8 is just outside 0.7 plus 0.1, and inside with half a step more" {
  reference: List<(F64, F64)> = [(0, 0.7), (10, 0.7)]
  recording = curve_of([(0, 0.8), (10, 0.8)])
  expect tube_of(reference, value: 0.1).check(recording).excursions
    == [Excursion { side: :above, start: 0, end: 10, depth: F64(1).ldexp(-53), deepest_at: 0 }]
  expect tube_of(reference, value: 0.15).check(recording).passes()
}

test "a signal that stops at 0.1 on its way from 1 to 0 is just short of 90%" {
  step = Step { start: 0, end: 10, from: 1, to: 0 }
  tube = tube_of([(0, 1), (1, 0), (10, 0)], steps: [step])
  report = tube.check(curve_of([(0, 1), (1, 0.1), (10, 0.1)]))
  response = response_in(report)
  expect report.passes()
  expect response.rise_time is none and response.overshoot == 0 and response.settling_time is none
}
