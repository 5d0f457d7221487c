// The limits that README.md warns of, and what it advises for each.

import curvetube { Excursion, Step, Tolerance, Tube }
import ./helpers { curve_of, log_of, lost, tube_of }

test "a recording may leave out a short pulse, unless the allowance is under half of it" {
  end = each(5.9, 6.0)
  pulse: List<(F64, F64)> = [(0, 0), (5, 0), (5, 100), (end, 100), (end, 0), (10, 0)]
  flat: List<(F64, F64)> = [(0, 0), (10, 0)]
  expect tube_of(pulse, time: 0.5, value: 1).check(curve_of(flat)).passes()
  expect not tube_of(pulse, time: 0.44, value: 1).check(curve_of(flat)).passes()

  swapped = tube_of(flat, time: 0.5, value: 1).check(curve_of(pulse))
  expect swapped.excursions == [Excursion { side: :above, start: 5, end, depth: 99, deepest_at: 5 }]
}

test "an early run fails where the reference ends or drops out, unless it's steady there" {
  moving = each(curve_of([(0, 0), (10, 100)]), log_of([(0, 0), (10, 100), (11, lost), (12, 120)]))

  early = curve_of([(-1, -7.5), (11, 112.5)])
  expect Tube.new(moving, Tolerance { time: 0.5, value: 1 }).check(early).excursions
    == [Excursion { side: :above, start: 9.85, end: 10, depth: 1.5, deepest_at: 10 }]

  steady = tube_of([(0, 0), (10, 100), (11, 100)], time: 0.5, value: 1)
  expect steady.check(curve_of([(-1, -7.5), (9.75, 100), (11, 100)])).passes()
}

fn settling_time_of_ringing(end: F64) -> F64? {
  step = Step { start: 0, end, from: 0, to: 8 }
  tube = Tube.new(curve_of([(0, 0), (1, 8), (10, 8)]), Tolerance { time: 0.5, value: 1 }, [step])
  ringing = curve_of([(0, 0), (1, 12), (3, 4), (5, 12), (7, 4), (9, 12), (10, 8)])
  response = tube.check(ringing).steps[0].recording else panic("the whole step was recorded")
  response.settling_time
}

test "a signal that's still ringing has a settling time if it's in the band as the step ends" {
  expect settling_time_of_ringing(end: 10) == 9.96
  expect settling_time_of_ringing(end: 9.9) is none
}
