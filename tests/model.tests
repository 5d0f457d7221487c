// Compares the package with a slow model, which works in exact fractions and shares none of its
// code. The curves are on a small grid, so that ties, jumps and exact touches are common.

import curvetube { Side }
import random
import ./fraction { Fraction }
import ./helpers { curve_of, tube_of }

data Point { time: Int, value: Int }
data Case { reference: List<Point>, actual: List<Point>, time: Int, value: Int }

// An instant, or a stretch in which nothing bends or crosses, and the signal's height over the tube
// at each end.
data Probe { start: Fraction, end: Fraction, first: Fraction, last: Fraction }

// A run of probes that are too high.
data Stray { probes: List<Probe> }

fn Probe.depth(self) -> Fraction { @first.max(@last) }
fn Stray.start(self) -> Fraction { @probes[0].start }
fn Stray.end(self) -> Fraction { @probes[@probes.size - 1].end }

fn Stray.depth(self) -> Fraction {
  var depth = Fraction(0)
  for probe in @probes { depth = depth.max(probe.depth()) }
  depth
}

// A stray can be at its deepest more than once, or all along a probe.
fn Stray.is_deepest_near(self, time: F64, margin: F64) -> Bool {
  depth = @depth()
  @probes.any(probe => {
    from = if probe.first == depth { probe.start } else { probe.end }
    to = if probe.last == depth { probe.end } else { probe.start }
    probe.depth() == depth and from.float() - margin <= time <= to.float() + margin
  })
}

// Returns every sample's value at a time, or else the value between two samples, if there is one.
fn values_at(points: [Point], time: Fraction) -> List<Fraction> {
  var values = List<Fraction>()
  for i, to in points {
    if Fraction(to.time) == time { values.push(Fraction(to.value)) }
    from = points.get(i - 1) else continue
    if Fraction(from.time).is_below(time) and time.is_below(Fraction(to.time)) {
      climb = time.sub(Fraction(from.time)).times(to.value - from.value, to.time - from.time)
      values.push(climb.add(Fraction(from.value)))
    }
  }

  values
}

// The highest that the reference gets within the time allowance, plus the value allowance.
fn Case.highest_allowed(self, time: Fraction) -> Fraction {
  from = time.sub(Fraction(@time))
  to = time.add(Fraction(@time))
  var values = values_at(@reference, from) + values_at(@reference, to)
  for point in @reference {
    if from.is_below(Fraction(point.time)) and Fraction(point.time).is_below(to) {
      values.push(Fraction(point.value))
    }
  }

  var highest = values[0]
  for value in values { highest = highest.max(value) }
  highest.add(Fraction(@value))
}

// Returns a, b and c of a * time + b * value = c, for the line through each two neighbors.
fn lines_through(points: [Point], later: Int, higher: Int) -> List<(Int, Int, Int)> {
  List.filled_by(points.size - 1, i => {
    a = points[i].value - points[i + 1].value
    b = points[i + 1].time - points[i].time
    (a, b, a * (points[i].time + later) + b * (points[i].value + higher))
  })
}

// Between two of these times, nothing bends and nothing crosses.
fn Case.critical_times(self) -> List<Fraction> {
  start = max(@reference[0].time, @actual[0].time)
  end = min(@reference[@reference.size - 1].time, @actual[@actual.size - 1].time)
  var times = List<Fraction>()
  for time in start..=end { times.push(Fraction(time)) }

  lines = lines_through(@actual, 0, 0)
    + lines_through(@reference, -@time, @value)
    + lines_through(@reference, @time, @value)
    + @reference.map(point => (0, 1, point.value + @value))

  for i, (a, b, c) in lines {
    for (d, e, f) in lines[..i] {
      if a * e == b * d { continue }
      time = Fraction(c * e - b * f, a * e - b * d)
      if F64(start) < time.float() < F64(end) { times.push_unique(time) }
    }
  }

  times.sorted_by(time => time.float())
}

fn Case.height_at(self, time: Fraction) -> Fraction {
  values_at(@actual, time)[0].sub(@highest_allowed(time))
}

// Probes each critical time and each stretch between two, and joins the runs that are too high.
fn Case.strays_above(self) -> List<Stray> {
  var probes = List<Probe>()
  times = @critical_times()
  for i, start in times {
    for value in values_at(@actual, start) {
      height = value.sub(@highest_allowed(start))
      probes.push(Probe { start, end: start, first: height, last: height })
    }

    // The heights at a stretch's ends are extrapolated from inside, since either curve may jump.
    end = times.get(i + 1) else continue
    near = @height_at(start.times(2).add(end).times(1, 3))
    far = @height_at(end.times(2).add(start).times(1, 3))
    first = near.times(2).sub(far)
    probes.push(Probe { start, end, first, last: far.times(2).sub(near) })
  }

  var strays = List<Stray>(), was_high = false
  for probe in probes {
    is_high = Fraction(0).is_below(probe.depth())
    if is_high and not was_high { strays.push(Stray { probes: [] }) }
    if is_high { strays[strays.size - 1].probes.push(probe) }
    was_high = is_high
  }

  strays
}

fn Case.seen_from(self, side: Side) -> Case {
  sign = if side == :above { 1 } else { -1 }
  Case {
    ..self,
    reference: @reference.map(point => Point { ..point, value: point.value * sign }),
    actual: @actual.map(point => Point { ..point, value: point.value * sign }),
  }
}

fn random_points(edit rng: random.Rng) -> List<Point> {
  var time = rng.below(3), points = List<Point>()
  for _ in 0..=rng.below(8) {
    points.push(Point { time, value: rng.below(9) - 4 })
    time += rng.below(6)
  }

  points
}

fn random_case(edit rng: random.Rng) -> Case {
  reference = random_points(edit rng)
  actual = random_points(edit rng)
  Case { reference, actual, time: [0, 0, 1, 1, 2, 3, 7][rng.below(7)], value: rng.below(3) }
}

// Scaling by these is exact, but leaves products that an F64 has to round, or can't hold at all.
fn units() -> List<F64> { [1, 1_000_000_007, F64(3).ldexp(-900), F64(3).ldexp(900)] }

fn scaled(points: [Point], second: F64, volt: F64) -> List<(F64, F64)> {
  points.map(point => (F64(point.time) * second, F64(point.value) * volt))
}

test "excursions agree with the model, in any units" (seed: Int) {
  var rng = random.new(seed)
  for _ in 0..20 {
    case = random_case(edit rng)
    second = units()[rng.below(4)]
    volt = units()[rng.below(4)]
    reference = scaled(case.reference, second, volt)
    tube = tube_of(reference, time: F64(case.time) * second, value: F64(case.value) * volt)
    report = tube.check(curve_of(scaled(case.actual, second, volt)))

    for side in Side.all {
      expected = case.seen_from(side).strays_above()
      found = report.excursions.filter(each => each.side == side)
      expect found.size == expected.size
      for i, excursion in found {
        expect (excursion.start / second).is_near(expected[i].start().float(), 1e-12)
        expect (excursion.end / second).is_near(expected[i].end().float(), 1e-12)
        expect (excursion.depth / volt).is_near(expected[i].depth().float(), 1e-12)
        expect expected[i].is_deepest_near(excursion.deepest_at / second, 1e-12)
      }
    }
  }
}

test "the tube's edges agree with the model" (seed: Int) {
  var rng = random.new(seed)
  case = random_case(edit rng)
  tube = tube_of(scaled(case.reference, 1, 1), time: F64(case.time), value: F64(case.value))
  for quarter in 4 * case.reference[0].time..=4 * case.reference[case.reference.size - 1].time {
    time = Fraction(quarter, 4)
    expect tube.band_at(time.float()) is some(band)
      and band.high.is_near(case.highest_allowed(time).float(), 1e-12)
      and band.low.is_near(-case.seen_from(:below).highest_allowed(time).float(), 1e-12)
  }
}
