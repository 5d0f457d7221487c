// Compares the package with a slow model, which works in exact fractions and shares none of its
// code. The curves are on a small grid, so that ties, jumps and exact touches are common, or are
// nudged off one, so that near misses are.

import curvetube { Excursion, Side, Tolerance, Tube }
import random
import ./fraction { Fraction }
import ./grid { Point, random_points, scaled, units, values_at }
import ./helpers { curve_of, ends_of, tube_of }
import ./logs { Logbook, random_logbook }

data Case { reference: List<Point>, actual: List<Point>, time: Int, value: Int }

// An instant, or a period in which nothing bends or crosses, and the signal's height over the tube
// at each end. `turn` counts the earlier probes that start at the same time.
data Probe { start: Fraction, turn: Int, end: Fraction, first: Fraction, last: Fraction }

// A run of probes that are too high.
data Stray { probes: List<Probe> }

fn Probe.depth(self) -> Fraction { @first.max(@last) }
fn Stray.start(self) -> Fraction { @probes[0].start }
fn Stray.end(self) -> Fraction { @probes[@probes.size - 1].end }

fn Stray.is_before(self, other: Stray) -> Bool {
  if @start() == other.start() { return @probes[0].turn < other.probes[0].turn }
  @start().is_below(other.start())
}

fn Stray.depth(self) -> Fraction {
  var depth = Fraction(0)
  for probe in @probes { depth = depth.max(probe.depth()) }
  depth
}

// How far a reported time or depth may be from the true one.
data Margin { time: F64, depth: F64 }

// Whatever the margin is, even the shallowest depth has to be right to five digits.
fn Stray.depth_margin(self, margin: Margin) -> F64 { min(margin.depth, 1e-5 * @depth().float()) }

// A stray can be at its deepest more than once, or all along a probe.
fn Stray.is_deepest_near(self, time: F64, margin: Margin) -> Bool {
  enough = @depth().float() - @depth_margin(margin)
  @probes.any(probe => {
    (start, end) = (probe.start.float(), probe.end.float())
    (first, last) = (probe.first.float(), probe.last.float())
    drop = if first == last { 0 } else { (end - start) * (enough - first) / (last - first) }
    from = if first >= enough { start } else { start + drop }
    to = if last >= enough { end } else { start + drop }
    max(first, last) >= enough and from - margin.time <= time <= to + margin.time
  })
}

// Returns the reference's values at both ends of the time allowance, and its highest sample in
// between, each plus the value allowance.
fn Case.allowed_values(self, time: Fraction) -> List<Fraction> {
  from = time.sub(Fraction(@time))
  to = time.add(Fraction(@time))
  var values = values_at(@reference, from) + values_at(@reference, to)
  between = @reference.filter(point => {
    from.is_below(Fraction(point.time)) and Fraction(point.time).is_below(to)
  })

  if between.max_by(point => point.value) is some(point) { values.push(Fraction(point.value)) }
  values.map(value => value.add(Fraction(@value)))
}

fn Case.highest_allowed(self, time: Fraction) -> Fraction {
  values = @allowed_values(time)
  var highest = values[0]
  for value in values { highest = highest.max(value) }
  highest
}

// Between two of these times, neither the signal nor any corner of the tube bends or jumps.
fn Case.corner_times(self) -> List<Int> {
  start = max(@reference[0].time, @actual[0].time)
  end = min(@reference[@reference.size - 1].time, @actual[@actual.size - 1].time)
  var times = @actual.map(point => point.time)
    + @reference.flat_map(point => [point.time - @time, point.time, point.time + @time])

  times.retain(time => start <= time <= end)
  times.sort()
  times.dedup()
  times
}

// Returns the signal's value, and each that could be the highest allowed.
fn Case.rivals_at(self, time: Fraction) -> List<Fraction> {
  values_at(@actual, time) + @allowed_values(time)
}

// Between two of these times, nothing bends and nothing crosses.
fn Case.critical_times(self) -> List<Fraction> {
  corners = @corner_times()
  var times = corners.map(time => Fraction(time))
  for i in 1..corners.size {
    // Each rival is a straight line here, so two readings of it show where it meets another.
    third = Fraction(corners[i] - corners[i - 1], 3)
    early = times[i - 1].add(third)
    first = @rivals_at(early)
    second = @rivals_at(early.add(third))
    for a in 0..first.size {
      for b in 0..a {
        gap = first[a].sub(first[b])
        closing = gap.sub(second[a].sub(second[b]))
        if closing.sign() == 0 { continue }
        time = early.add(third.mul(gap).div(closing))
        if times[i - 1].is_below(time) and time.is_below(times[i]) { times.push_unique(time) }
      }
    }
  }

  times.sort_with((a, b) => a.is_below(b))
  times
}

fn Case.height_at(self, time: Fraction) -> Fraction {
  values_at(@actual, time)[0].sub(@highest_allowed(time))
}

// Probes each critical time and each period between two, and gathers the runs that are too high.
fn Case.strays_above(self) -> List<Stray> {
  var probes = List<Probe>()
  times = @critical_times()
  for i, start in times {
    values = values_at(@actual, start)
    for turn, value in values {
      height = value.sub(@highest_allowed(start))
      probes.push(Probe { start, turn, end: start, first: height, last: height })
    }

    // The heights at a period's ends are extrapolated from inside, since either curve may jump.
    end = times.get(i + 1) else continue
    near = @height_at(start.times(2).add(end).times(1, 3))
    far = @height_at(end.times(2).add(start).times(1, 3))
    first = near.times(2).sub(far)
    probes.push(Probe { start, turn: values.size, end, first, last: far.times(2).sub(near) })
  }

  var strays = List<Stray>(), was_high = false
  for probe in probes {
    is_high = probe.depth().sign() > 0
    if is_high and not was_high { strays.push(Stray { probes: [] }) }
    if is_high { strays[strays.size - 1].probes.push(probe) }
    was_high = is_high
  }

  strays
}

fn Case.seen_from(self, side: Side) -> Case {
  sign = if side == :above { 1 } else { -1 }
  Case {
    ..self,
    reference: @reference.map(point => Point { ..point, value: point.value * sign }),
    actual: @actual.map(point => Point { ..point, value: point.value * sign }),
  }
}

fn random_case(edit rng: random.Rng) -> Case {
  reference = random_points(edit rng)
  actual = random_points(edit rng)
  Case { reference, actual, time: [0, 0, 1, 1, 2, 3, 7][rng.below(7)], value: rng.below(3) }
}

fn expect_excursions_to_agree(case: Case, second: F64, volt: F64, margin: Margin) {
  reference = scaled(case.reference, second, volt)
  tube = tube_of(reference, time: F64(case.time) * second, value: F64(case.value) * volt)
  report = tube.check(curve_of(scaled(case.actual, second, volt)))
  expect_strays([case], report.excursions, second, volt, margin)
}

fn expect_strays(cases: [Case], excursions: [Excursion], second: F64, volt: F64, margin: Margin) {
  var expected = List<(Side, Stray)>()
  for case in cases {
    for side in Side.all {
      for stray in case.seen_from(side).strays_above() { expected.push((side, stray)) }
    }
  }

  expected.sort_with((a, b) => a.1.is_before(b.1))
  expect excursions.map(each => each.side) == expected.map(((side, _)) => side)
  for i, excursion in excursions {
    (_, stray) = expected[i]
    expect (excursion.start / second).is_near(stray.start().float(), margin.time)
    expect (excursion.end / second).is_near(stray.end().float(), margin.time)
    expect (excursion.depth / volt).is_near(stray.depth().float(), stray.depth_margin(margin))
    expect stray.is_deepest_near(excursion.deepest_at / second, margin)
  }
}

test "excursions agree with the model, in any units" (seed: Int) {
  var rng = random.new(seed)
  for _ in 0..20 {
    case = random_case(edit rng)
    second = units()[rng.below(4)]
    volt = units()[rng.below(4)]
    expect_excursions_to_agree(case, second, volt, Margin { time: 1e-12, depth: 1e-12 })
  }
}

fn restamped(points: [Point], origin: Int, tick: Int) -> List<Point> {
  points.map(point => Point { ..point, time: origin + point.time / tick })
}

// Past 2^52, there's no F64 between two ticks, so excursions at different times round to one.
test "excursions come in the order that the signal made them, however coarse the clock is" (
  seed: Int,
) {
  var rng = random.new(seed)
  for _ in 0..20 {
    (origin, tick) = ([0, 3 << 51][rng.below(2)], rng.between(1, 8))
    var case = random_case(edit rng)
    case.reference = restamped(case.reference, origin, tick)
    case.actual = restamped(case.actual, origin, tick)
    expect_excursions_to_agree(case, 1, 1, Margin {
      time: 1e-12 + F64(origin) * F64.epsilon(),
      depth: 1e-12,
    })
  }
}

// An F64 still holds each of these values exactly, with or without the allowance.
fn with_spikes(edit rng: random.Rng, points: [Point]) -> List<Point> {
  points.map(point => {
    if rng.chance(0.3) {
      Point { ..point, value: point.value * (1 << rng.between(30, 50)) }
    } else {
      point
    }
  })
}

test "excursions agree with the model where huge values are mixed with small ones" (seed: Int) {
  var rng = random.new(seed)
  for _ in 0..10 {
    var case = random_case(edit rng)
    case.reference = with_spikes(edit rng, case.reference)
    if rng.chance(0.3) { case.actual = with_spikes(edit rng, case.actual) }
    expect_excursions_to_agree(case, 1, 1, Margin { time: 1e-5, depth: F64.infinity() })
  }
}

// A cell of the small grid is this many of the fine one, which takes nearly every digit of an F64.
const cell = 1 << 46

// Returns a number of cells, moved by nothing, by a rounding, or by anything up to a cell.
fn nudged(edit rng: random.Rng, cells: Int) -> Int {
  reach = [0, 1, 1 << rng.below(46)][rng.below(3)]
  cells * cell + rng.between(-reach, reach)
}

fn nudged_points(edit rng: random.Rng, points: [Point]) -> List<Point> {
  points
    .map(point => Point {
      time: nudged(edit rng, point.time),
      value: nudged(edit rng, point.value),
    })
    .sorted_by(point => point.time)
}

// The tube is often a few roundings thick, so that excursions on its two sides nearly meet. The
// recording often follows one of its edges, so that lines cross at the faintest of angles.
fn nudged_case(edit rng: random.Rng) -> Case {
  var case = random_case(edit rng)
  if rng.chance(0.5) { case = Case { ..case, time: 0, value: 0 } }
  if rng.chance(0.5) {
    later = case.time * rng.between(-1, 1)
    case.actual = case.reference.map(point => Point {
      time: point.time + later,
      value: point.value + case.value,
    })
  }

  Case {
    reference: nudged_points(edit rng, case.reference),
    actual: nudged_points(edit rng, case.actual),
    time: nudged(edit rng, case.time).abs(),
    value: nudged(edit rng, case.value).abs(),
  }
}

// This also limits how far an excursion is trimmed, since it's compared after that.
test "near misses are judged exactly, and their times and depths are only rounded" (seed: Int) {
  var rng = random.new(seed)
  for _ in 0..5 {
    case = nudged_case(edit rng)
    var longest = 0
    for i in 1..case.actual.size {
      longest = max(longest, case.actual[i].time - case.actual[i - 1].time)
    }

    scales: List<F64> = [1, F64(1).ldexp(-900), F64(1).ldexp(900)]
    margin = Margin { time: 1 + 1e-6 * F64(longest), depth: 1e-14 * F64(cell) }
    expect_excursions_to_agree(case, scales[rng.below(3)], scales[rng.below(3)], margin)
  }
}

test "the tube's edges agree with the model" (seed: Int) {
  var rng = random.new(seed)
  case = random_case(edit rng)
  tube = tube_of(scaled(case.reference, 1, 1), time: F64(case.time), value: F64(case.value))
  for quarter in 4 * case.reference[0].time..=4 * case.reference[case.reference.size - 1].time {
    time = Fraction(quarter, 4)
    expect tube.band_at(time.float()) is some(band)
      and band.high == case.highest_allowed(time).float()
      and band.low == -case.seen_from(:below).highest_allowed(time).float()
  }
}

test "with dropouts, each two unbroken stretches are judged as they would be alone" (seed: Int) {
  var rng = random.new(seed)
  for _ in 0..10 {
    reference = random_logbook(edit rng)
    actual = random_logbook(edit rng)
    if reference.good_points().is_empty() { continue }

    (time, value) = ([0, 1, 3, 20][rng.below(4)], rng.below(3))
    (second, volt) = (units()[rng.below(4)], units()[rng.below(4)])
    tolerance = Tolerance { time: F64(time) * second, value: F64(value) * volt }
    found = Tube.new(reference.curve(second, volt), tolerance).check(actual.curve(second, volt))
    cases = reference.stretches().flat_map(stretch => {
      actual.stretches().map(other => Case { reference: stretch, actual: other, time, value })
    })

    expect_strays(cases, found.excursions, second, volt, Margin { time: 1e-12, depth: 1e-12 })
  }
}

// Tries each whole time and each halfway between two, and gathers the runs that are missing.
fn missing_spans(reference: Logbook, actual: Logbook) -> List<(F64, F64)> {
  var spans = List<(F64, F64)>(), was_missing = false
  for half in 0..=2 * reference.entries[reference.entries.size - 1].point.time {
    time = F64(half) / 2
    is_missing = reference.covers(time) and not actual.covers(time)
    if is_missing and not was_missing { spans.push((time.floor(), time)) }
    if is_missing { spans[spans.size - 1].1 = time.ceil() }
    was_missing = is_missing
  }

  spans
}

test "dropouts, missing and unjudged time, and the band agree with the model" (seed: Int) {
  var rng = random.new(seed)
  reference = random_logbook(edit rng)
  actual = random_logbook(edit rng)
  dropouts = reference.dropouts().map(((start, end)) => (F64(start), F64(end)))
  expect ends_of(reference.curve().dropouts()) == dropouts
  if reference.good_points().is_empty() { return }

  tube = Tube.new(reference.curve(), Tolerance { time: 3, value: 1 })
  report = tube.check(actual.curve())
  expect ends_of(report.unjudged)
    == reference.unjudged().map(((start, end)) => (F64(start), F64(end)))
  expect ends_of(report.missing) == missing_spans(reference, actual)

  for half in -1..200 {
    expect (tube.band_at(F64(half) / 2) is not none) == reference.covers(F64(half) / 2)
  }

  for stretch in reference.stretches() {
    alone = tube_of(scaled(stretch, 1, 1), time: 3, value: 1)
    for half in 2 * stretch[0].time..=2 * stretch[stretch.size - 1].time {
      expect tube.band_at(F64(half) / 2) == alone.band_at(F64(half) / 2)
    }
  }
}
