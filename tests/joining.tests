import curvetube { Excursion, Report, Side }
import ./helpers { against_flat, curve_of, ends_of, flat, lost, tube_of }

fn outline(report: Report) -> List<(Side, F64, F64)> {
  report.excursions.map(each => (each.side, each.start, each.end))
}

test "two excursions join if the time back inside is no longer than the joining time" {
  humps: List<(F64, F64)> = [(0, 0), (1, 2), (2, 0), (3, 0), (4, 4), (5, 0), (10, 0)]
  too_short: List<F64?> = [none, 1.5, F64(1.75).nextafter(0)]
  for time in too_short {
    expect outline(against_flat(humps, joining_time: time))
      == [(:above, 0.5, 1.5), (:above, 3.25, 4.75)]
  }

  expect against_flat(humps, joining_time: 1.75).excursions
    == [Excursion { side: :above, start: 0.5, end: 4.75, depth: 3, deepest_at: 4 }]
}

test "any number of excursions join in a row, and the first of the deepest gives the time" {
  dips: List<(F64, F64)> = [
    (0, 0),
    (1, -2),
    (2, 0),
    (3, -2),
    (4, 0),
    (5, -2),
    (6, 0),
    (8, 0),
    (9, -2),
    (10, 0),
  ]

  expect against_flat(dips).excursions.size == 4
  expect against_flat(dips, joining_time: 1).excursions == [
    Excursion { side: :below, start: 0.5, end: 5.5, depth: 1, deepest_at: 1 },
    Excursion { side: :below, start: 8.5, end: 9.5, depth: 1, deepest_at: 9 },
  ]
}

test "a joining time of 0 joins a signal that only touches the edge" {
  touching: List<(F64, F64)> = [(0, 0), (1, 2), (2, 1), (3, 4), (4, 0), (10, 0)]
  expect outline(against_flat(touching)) == [(:above, 0.5, 2), (:above, 2, 3.75)]
  expect against_flat(touching, joining_time: 0).excursions
    == [Excursion { side: :above, start: 0.5, end: 3.75, depth: 3, deepest_at: 3 }]
}

test "the time back inside is a difference of floats" {
  jumps: List<(F64, F64)> = [(0, 2), (0.3, 2), (0.3, 0), (0.4, 0), (0.4, 2), (10, 2)]
  expect outline(against_flat(jumps, joining_time: 0.1)) == [(:above, 0, 0.3), (:above, 0.4, 10)]
  expect outline(against_flat(jumps, joining_time: F64(0.4) - F64(0.3))) == [(:above, 0, 10)]
}

test "excursions on different sides never join" {
  wave = against_flat([(0, 0), (1, 2), (2, 0), (3, -2), (4, 0), (10, 0)], joining_time: 1e300)
  expect outline(wave) == [(:above, 0.5, 1.5), (:below, 2.5, 3.5)]
}

test "an excursion on the other side keeps two apart, even if it lasts only an instant" {
  report = against_flat([(0, 2), (5, 2), (5, -2), (5, 2), (10, 2)], joining_time: 1e300)
  expect outline(report) == [(:above, 0, 5), (:below, 5, 5), (:above, 5, 10)]
}

test "a jump out and back joins, and what's missing stays the same" {
  spike: List<(F64, F64)> = [(0, 0), (2, 0), (2, 5), (2, 0), (3, 0), (4, 2), (5, 0), (8, 0)]
  expect against_flat(spike, joining_time: 2).excursions
    == [Excursion { side: :above, start: 2, end: 4.5, depth: 4, deepest_at: 2 }]
  expect ends_of(against_flat(spike, joining_time: 2).missing) == [(8, 10)]
  expect ends_of(against_flat(spike).missing) == [(8, 10)]
}

test "excursions at one instant join in the order that they were read" {
  up_first = against_flat(
    [(0, 2), (2, 0), (5, 0), (5, 4), (5, -4), (5, 0), (8, 0), (10, -2)],
    joining_time: 4,
  )
  expect outline(up_first) == [(:above, 0, 5), (:below, 5, 10)]

  down_first = against_flat(
    [(0, 2), (2, 0), (5, 0), (5, -4), (5, 4), (5, 0), (8, 0), (10, -2)],
    joining_time: 4,
  )
  expect outline(down_first) == [(:above, 0, 1), (:below, 5, 5), (:above, 5, 5), (:below, 9, 10)]
}

test "an instant's first excursion joins an earlier one, on either side" {
  (sign, first, second) = each((1.0, Side.below, Side.above), (-1.0, Side.above, Side.below))
  points: List<(F64, F64)> = [(0, 0), (1, -2), (2, 0), (3, 0), (3, -5), (3, 5), (3, 0), (10, 0)]
  recording = points.map(((time, value)) => (time, sign * value))
  hump = Excursion { side: first, start: 0.5, end: 1.5, depth: 1, deepest_at: 1 }
  spike = Excursion { side: first, start: 3, end: 3, depth: 4, deepest_at: 3 }
  rebound = Excursion { ..spike, side: second }
  expect against_flat(recording).excursions == [hump, spike, rebound]
  expect against_flat(recording, joining_time: 2).excursions
    == [Excursion { ..spike, start: 0.5 }, rebound]
}

test "excursions that change sides within one instant never join" {
  times: List<F64?> = [none, 1e300]
  for time in times {
    report =
      against_flat([(0, 0), (3, 0), (3, 5), (3, -3), (3, 4), (3, 0), (10, 0)], joining_time: time)
    expect outline(report) == [(:above, 3, 3), (:below, 3, 3), (:above, 3, 3)]
    expect report.excursions.map(each => each.depth) == [4, 2, 3]
  }
}

test "nothing joins across a dropout in the recording, however short it is" {
  resumed = each(6.0, F64(4).nextafter(5))
  report = against_flat(
    [(0, 2), (2, 0), (4, 2), (4, lost), (resumed, 2), (8, 2), (9, 0), (10, 2)],
    joining_time: 1e300,
  )
  expect outline(report) == [(:above, 0, 4), (:above, resumed, 10)]

  inside = against_flat([(0, 2), (2, 0), (5, lost), (8, 0), (10, 2)], joining_time: 1e300)
  expect outline(inside) == [(:above, 0, 1), (:above, 9, 10)]
}

test "nothing joins across a dropout in the reference" {
  tube = tube_of([(0, 0), (4, 0), (5, lost), (6, 0), (10, 0)], joining_time: 1e300)
  expect outline(tube.check(curve_of([(0, 2), (10, 2)]))) == [(:above, 0, 4), (:above, 6, 10)]
}

test "excursions join right up to a dropout, and at a lost reading that's only a jump" {
  report = against_flat(
    [(0, 2), (2, 0), (2, lost), (2, 0), (4, 0), (4, 2), (5, lost), (6, 2), (6, 0), (6, 3)],
    joining_time: 3,
  )
  expect outline(report) == [(:above, 0, 4), (:above, 6, 6)]
}

test "a joining time has to be from 0 to 1e300" {
  bad = each(-1.0, -5e-324, F64(1e300).nextafter(2e300), F64.nan(), F64.infinity())
  expect tube_of(flat, joining_time: bad) fails :invalid_joining_time
  expect against_flat(flat, joining_time: each(0.0, 1e300)).passes()
}
