import curvetube { Band, Step, Tolerance, Tube }
import ./helpers { curve_of, flat, tube_of, usual }

test "the time allowance opens the tube along an edge" {
  tube = tube_of([(0, 0), (4, 0), (6, 8), (10, 8)], time: 1, value: 0.5)
  expect tube.band_at(0) == Band { low: -0.5, high: 0.5 }
  expect tube.band_at(3.5) == Band { low: -0.5, high: 2.5 }
  expect tube.band_at(5) == Band { low: -0.5, high: 8.5 }
  expect tube.band_at(6.5) == Band { low: 5.5, high: 8.5 }
  expect tube.band_at(10) == Band { low: 7.5, high: 8.5 }
}

test "a narrow peak lifts the tube for as long as it's within reach" {
  tube = tube_of([(0, 0), (4, 0), (5, 9), (6, 0), (10, 0)], time: 2, value: 0)
  expect tube.band_at(each(3.0, 4.5, 7.0)) == Band { low: 0, high: 9 }
  expect tube.band_at(7.5) == Band { low: 0, high: 4.5 }
}

test "at a jump, the tube takes in every value on the way" {
  tube = tube_of([(0, 1), (5, 1), (5, 7), (5, 3), (9, 3)], time: 0, value: 0)
  expect tube.band_at(5) == Band { low: 1, high: 7 }
  expect tube.band_at(5.001) == Band { low: 3, high: 3 }
}

test "a sample that passes on the tube's edge is in the band" {
  tube = tube_of([(0, 0), (147, 147)], time: 0, value: 0)
  expect tube.check(curve_of([(0, 0), (10, 10), (147, 147)])).passes()
  expect tube.band_at(10) == Band { low: 10, high: 10 }
}

test "the tube ends where the reference does" {
  tube = tube_of([(3, 1)], time: 2, value: 1)
  expect tube.band_at(3) == Band { low: 0, high: 2 }
  expect tube.band_at(each(2.9, 3.1, F64.nan())) is none
}

test "a tube needs a reference, and allowances that make sense" {
  bad = each(-1e-9, F64.nan(), F64.infinity())
  expect tube_of([], time: 1, value: 1) fails :empty_reference
  expect tube_of([(0, 0)], time: bad, value: 1) fails :invalid_tolerance
  expect tube_of([(0, 0)], time: 1, value: bad) fails :invalid_tolerance
}

test "a tube with several faults is refused for the first" {
  (empty, steady) = (curve_of([]), curve_of(flat))
  bad = Tolerance { ..usual, time: -1 }
  malformed = Step { start: 0, end: 0, from: 0, to: 8 }
  too_long = Step { ..malformed, end: 11 }
  expect Tube.new(empty, bad, [malformed], joining_time: -1) fails :empty_reference
  expect Tube.new(steady, bad, [malformed], joining_time: -1) fails :invalid_tolerance
  expect Tube.new(steady, usual, [malformed], joining_time: -1) fails :invalid_joining_time
  expect Tube.new(steady, usual, [malformed]) fails :invalid_step(0)
  expect Tube.new(steady, usual, [too_long, malformed]) fails :step_outside_reference(0)
}
