// Compares the measures of a step with a slow model, which works in exact fractions and shares none
// of the package's code. Signals often jump, tie, or touch a level exactly.

import curvetube { Response, Step, Tolerance, Tube }
import random
import ./fraction { Fraction }
import ./grid { Point, random_points, scaled, units, values_at }
import ./helpers { curve_of }
import ./logs { random_logbook }

// The shares are in eighths, so that an F64 holds each level exactly.
data Mark { start: Int, end: Int, from: Int, to: Int, rise_from: Int, rise_to: Int, band: Int }

// `progress` is 0 at the step's `from` and 1 at its `to`, whichever way it goes.
data Reading { time: Fraction, progress: Fraction }

// Reads the signal at each whole time, which takes in every sample. A jump at the end is left out.
fn Mark.readings(self, points: [Point]) -> List<Reading> {
  var readings = List<Reading>()
  for time in @start..=@end {
    values = values_at(points, Fraction(time))
    for value in values.first_items(if time == @end { 1 } else { values.size }) {
      progress = value.sub(Fraction(@from)).times(1, @to - @from)
      readings.push(Reading { time: Fraction(time), progress })
    }
  }

  readings
}

// Returns, in order, the times at which the signal comes to a level or leaves it.
fn times_at(readings: [Reading], level: Fraction) -> List<Fraction> {
  var times = List<Fraction>()
  for i, reading in readings {
    short = level.sub(reading.progress)
    if short.sign() == 0 { times.push(reading.time) }
    next = readings.get(i + 1) else continue
    if short.sign() * level.sub(next.progress).sign() < 0 {
      share = short.div(next.progress.sub(reading.progress))
      times.push(reading.time.add(share.mul(next.time.sub(reading.time))))
    }
  }

  times
}

fn Mark.rise_time(self, readings: [Reading]) -> Fraction? {
  if Fraction(@rise_from, 8).is_below(readings[0].progress) { return none }
  start = try times_at(readings, Fraction(@rise_from, 8)).first()
  (try times_at(readings, Fraction(@rise_to, 8)).first()).sub(start)
}

// The signal has settled at the first time from which every reading is in the band.
fn Mark.settling_time(self, readings: [Reading]) -> Fraction? {
  (low, high) = (Fraction(8 - @band, 8), Fraction(8 + @band, 8))
  settled = try List.filled_by(readings.size, i => readings[i..]).find_where(rest => {
    rest.all(each => not each.progress.is_below(low) and not high.is_below(each.progress))
  })

  if settled == 0 { return Fraction(0) }
  entry = readings[settled - 1..=settled]
  edge = if entry[0].progress.is_below(low) { low } else { high }
  times_at(entry, edge)[0].sub(Fraction(@start))
}

fn peak_of(readings: [Reading]) -> Reading {
  readings.first_where(peak => readings.all(each => not peak.progress.is_below(each.progress)))
    else panic("there's a reading at each end")
}

fn agrees(found: F64?, unit: F64, expected: Fraction?) -> Bool {
  exact = expected else return found is none
  found is some(number) and (number / unit).is_near(exact.float(), 1e-12)
}

fn Mark.expect_measured(self, response: Response, points: [Point], second: F64, volt: F64) {
  readings = @readings(points)
  peak = peak_of(readings)
  expect agrees(response.rise_time, second, @rise_time(readings))
  expect agrees(response.settling_time, second, @settling_time(readings))
  expect agrees(response.peak.time, second, peak.time)
  expect agrees(response.peak.value, volt, peak.progress.times(@to - @from).add(Fraction(@from)))
  expect agrees(response.overshoot, 1, peak.progress.sub(Fraction(1)).max(Fraction(0)))
  expect (response.overshoot > 0) == Fraction(1).is_below(peak.progress)
}

fn Mark.in_units(self, second: F64, volt: F64) -> Step {
  Step {
    start: F64(@start) * second,
    end: F64(@end) * second,
    from: F64(@from) * volt,
    to: F64(@to) * volt,
    rise_from: F64(@rise_from) / 8,
    rise_to: F64(@rise_to) / 8,
    settling_band: F64(@band) / 8,
  }
}

fn random_mark(edit rng: random.Rng, first: Int, last: Int) -> Mark {
  start = rng.between(first, last - 1)
  from = rng.between(-4, 4)
  rise_from = rng.below(8)
  Mark {
    start,
    end: rng.between(start + 1, last),
    from,
    to: (from + rng.between(5, 12)) % 9 - 4,
    rise_from,
    rise_to: rng.between(rise_from + 1, 8),
    band: rng.below(8),
  }
}

fn random_points_after(edit rng: random.Rng, origin: Int) -> List<Point> {
  random_points(edit rng).map(point => Point { ..point, time: origin + point.time })
}

// Draws two curves whose clock starts at `origin`, and three steps.
fn expect_steps_to_agree(edit rng: random.Rng, origin: Int, second: F64, volt: F64) {
  reference = random_points_after(edit rng, origin)
  actual = random_points_after(edit rng, origin)
  (first, last) = (reference[0].time, reference[reference.size - 1].time)
  if first == last { return }

  marks = List.filled_by(3, _ => random_mark(edit rng, first, last))
  steps = marks.map(mark => mark.in_units(second, volt))
  tolerance = Tolerance { time: 0, value: 0 }
  tube = Tube.new(curve_of(scaled(reference, second, volt)), tolerance, steps)
  reports = tube.check(curve_of(scaled(actual, second, volt))).steps
  expect reports.map(report => report.step) == steps

  for i, mark in marks {
    mark.expect_measured(reports[i].reference, reference, second, volt)
    is_recorded = actual[0].time <= mark.start and mark.end <= actual[actual.size - 1].time
    expect (reports[i].recording is not none) == is_recorded
    if reports[i].recording is some(response) {
      mark.expect_measured(response, actual, second, volt)
    }
  }
}

test "steps agree with the model, in any units" (seed: Int) {
  var rng = random.new(seed)
  for _ in 0..20 {
    second = units()[rng.below(4)]
    volt = units()[rng.below(4)]
    expect_steps_to_agree(edit rng, 0, second, volt)
  }
}

// An F64 holds each sample's time exactly, but has few digits left for the times in between.
test "steps agree with the model, whenever the clock started" (seed: Int) {
  var rng = random.new(seed)
  for _ in 0..10 {
    reach = 1 << rng.between(20, 52)
    origin = rng.between(-reach, reach)
    expect_steps_to_agree(edit rng, origin, 1, 1)
  }
}

// Here an F64 can only hold whole values, so most that are between samples round to a whole one,
// which is often the target or an edge of the band. A rise time goes by those rounded values.
test "overshoot and settling agree with the model where values between samples round" (seed: Int) {
  var rng = random.new(seed)
  for _ in 0..40 {
    (base, volt) = [(3 << 51, 1.0), (-3 << 51, F64(1).ldexp(900)), (0, 5e-324)][rng.below(3)]
    points = random_points(edit rng).map(point => Point { ..point, value: base + point.value })
    (first, last) = (points[0].time, points[points.size - 1].time)
    if first == last { continue }

    drawn = random_mark(edit rng, first, last)
    to = base + drawn.to
    mark = Mark { ..drawn, from: to + [-8, 8][rng.below(2)], to, band: rng.below(4) }
    curve = curve_of(scaled(points, 1, volt))
    tube = Tube.new(curve, Tolerance { time: 0, value: 0 }, [mark.in_units(1, volt)])
    response = tube.check(curve).steps[0].reference

    readings = mark.readings(points)
    peak = peak_of(readings)
    expect response.peak.time == peak.time.float()
    expect response.overshoot == peak.progress.sub(Fraction(1)).max(Fraction(0)).float()
    expect agrees(response.settling_time, 1, mark.settling_time(readings))
  }
}

test "a step is measured, or accepted in a reference, just when no dropout is in it" (seed: Int) {
  var rng = random.new(seed)
  log = random_logbook(edit rng)
  (curve, tolerance) = (log.curve(), Tolerance { time: 1, value: 1 })
  steady = curve_of([(0, 0), (100, 0)])
  for _ in 0..20 {
    first = rng.below(30)
    mark = random_mark(edit rng, first, first + 8)
    step = mark.in_units(1, 1)
    response = Tube.new(steady, tolerance, [step]).check(curve).steps[0].recording
    is_broken = log.dropouts().any(((start, end)) => start < mark.end and mark.start < end)
    if log.covers(step.start) and log.covers(step.end) and not is_broken {
      mark.expect_measured(response else panic("it's covered"), log.good_points(), 1, 1)
      expect Tube.new(curve, tolerance, [step]).check(steady).steps[0].reference == response
    } else {
      expect response is none
      if not log.good_points().is_empty() {
        expect Tube.new(curve, tolerance, [step]) fails :step_outside_reference(0)
      }
    }
  }
}
