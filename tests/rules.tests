// Tries the package's promises on numbers that round, from the tiniest to the largest allowed.

import curvetube { Curve, Excursion, Report, Sample, Step, Tolerance, Tube }
import random
import ./helpers { curve_of, lost, tube_of }

// The samples are uneven, and some are only a rounding apart or at the same time.
fn random_curve(edit rng: random.Rng, second: F64 = 1, volt: F64 = 1) -> Curve {
  var times: List<F64> = [0, second]
  for _ in 0..rng.below(10) {
    time = rng.float() * second
    times.push(time)
    if rng.chance(0.2) {
      times.push(if rng.chance(0.5) { time } else { time.nextafter(second) })
    }
  }

  Curve.new(times.sorted().map(time => Sample { time, value: (2 * rng.float() - 1) * volt }))
}

// Loses some readings, but never the first or last.
fn with_dropouts(edit rng: random.Rng, curve: Curve) -> Curve {
  var readings = copy curve.samples
  for edit reading in readings[1..readings.size - 1] {
    if rng.chance(0.2) { reading.value = lost }
  }

  longest_pause = rng.float() * readings[readings.size - 1].time
  Curve.new(readings, nan_is_lost: true, longest_pause: longest_pause)
}

test "a curve passes against itself" (seed: Int) {
  var rng = random.new(seed)
  second = each(1e-320, 1.0, 1e300)
  volt = each(1e-320, 1.0, 1e300)
  unbroken = random_curve(edit rng, second, volt)
  curve = each(unbroken, with_dropouts(edit rng, unbroken))
  for time in [0, 1e-17, 1e-16, rng.float(), 1] {
    for value in [0, 1e-16, 1] {
      tube = Tube.new(curve, Tolerance { time: time * second, value: value * volt })
      expect tube.check(curve).passes()
    }
  }
}

test "a straight line passes however it's sampled, with no allowance" {
  coarse: List<(F64, F64)> = [(0, 0), (9, 3), (30, 10)]
  fine = List.filled_by(11, i => (F64(3 * i), F64(i)))
  expect tube_of(coarse, time: 0, value: 0).check(curve_of(fine)).passes()
  expect tube_of(fine, time: 0, value: 0).check(curve_of(coarse)).passes()
}

// Rounding could only break the rule where the verdict turns, so this finds that spot by bisection,
// and then tries each neighboring float.
test "widening by the least amount never turns a pass into a failure" (seed: Int) {
  var rng = random.new(seed)
  reference = random_curve(edit rng)
  recording = random_curve(edit rng)
  expect_widening_to_be_safe(edit rng, reference, recording)
}

// The recording has the reference's dropouts or none, since otherwise it would never pass.
test "widening never turns a pass into a failure where the curves have dropouts" (seed: Int) {
  var rng = random.new(seed)
  unbroken = random_curve(edit rng)
  moved = Curve.new(unbroken.samples.map(sample => Sample { ..sample, value: rng.float() }))
  var twin = copy rng
  reference = with_dropouts(edit rng, unbroken)
  recording = each(with_dropouts(edit twin, moved), random_curve(edit rng))
  expect Tube.new(reference, Tolerance { time: 0, value: 2 }).check(recording).passes()
  expect_widening_to_be_safe(edit rng, reference, recording)
}

fn expect_widening_to_be_safe(edit rng: random.Rng, reference: Curve, recording: Curve) {
  start = Tolerance { time: rng.float() / 8, value: rng.float() }
  widens_time = rng.chance(0.5)

  var failing = u64(0), passing = F64(2).bits()
  while passing - failing > 1 {
    middle = failing + (passing - failing) / 2
    tube = Tube.new(reference, with_allowance(start, widens_time, F64.from_bits(middle)))
    if tube.check(recording).passes() { passing = middle } else { failing = middle }
  }

  var has_passed = false
  for bits in max(passing, 20) - 20..passing + 20 {
    tube = Tube.new(reference, with_allowance(start, widens_time, F64.from_bits(bits)))
    passes = tube.check(recording).passes()
    expect passes or not has_passed
    has_passed = passes
  }
}

fn with_allowance(tolerance: Tolerance, is_time: Bool, allowance: F64) -> Tolerance {
  if is_time {
    Tolerance { ..tolerance, time: allowance }
  } else {
    Tolerance { ..tolerance, value: allowance }
  }
}

test "a sample that's outside the band is in an excursion at least that deep" (seed: Int) {
  var rng = random.new(seed)
  tolerance = Tolerance { time: each(0.0, 0.03), value: each(0.0, 0.2) }
  tube = Tube.new(random_curve(edit rng), tolerance)
  recording = random_curve(edit rng)
  excursions = tube.check(recording).excursions
  for sample in recording.samples {
    band = tube.band_at(sample.time) else panic("both curves have the same span")
    distance = max(sample.value - band.high, band.low - sample.value)
    if distance > 1e-12 {
      expect excursions.any(each => {
        each.start <= sample.time <= each.end and each.depth >= distance - 1e-12
      })
    }
  }
}

test "a value that passes is in the band, and one that's between its edges passes" (seed: Int) {
  var rng = random.new(seed)
  volt = each(1e-320, 1.0, 1e299)
  tolerance = Tolerance { time: each(0.0, 0.03), value: each(0.0, 0.2 * volt) }
  tube = Tube.new(random_curve(edit rng, volt: volt), tolerance)
  time = rng.float()
  band = tube.band_at(time) else panic("the reference spans that time")
  for edge in [band.low, band.high] {
    for value in [edge.nextafter(-F64.infinity()), edge, edge.nextafter(F64.infinity())] {
      if tube.check(curve_of([(time, value)])).excursions.is_empty() {
        expect band.low <= value <= band.high
      } else {
        expect not (band.low < value < band.high)
      }
    }
  }
}

test "halfway between two excursions, the recording is in the band" (seed: Int) {
  var rng = random.new(seed)
  tube = Tube.new(random_curve(edit rng), Tolerance { time: 0.03, value: 0.1 })
  recording = random_curve(edit rng)
  excursions = tube.check(recording).excursions
  for i in 1..excursions.size {
    if excursions[i].start - excursions[i - 1].end < 1e-6 { continue }
    time = (excursions[i - 1].end + excursions[i].start) / 2
    value = Tube.new(recording, Tolerance { time: 0, value: 0 }).band_at(time)?.high
    expect value is some(actual)
      and tube.band_at(time) is some(band)
      and band.low <= actual <= band.high
  }
}

test "a step between samples is measured, however small or large the numbers are" (seed: Int) {
  var rng = random.new(seed)
  second = each(1e-320, 1.0, 1e300)
  volt = each(1e-320, 1.0, 1e300)
  curve = random_curve(edit rng, second, volt)
  start = rng.float() * second / 4
  step = Step { start, end: start + second / 2, from: -volt, to: rng.float() * volt }
  report = Tube.new(curve, Tolerance { time: 0, value: 0 }, [step]).check(curve).steps[0]
  expect report.recording == report.reference
  if report.reference.rise_time is some(time) { expect 0 <= time <= step.end - step.start }
}

// The answer can only change at one of the times back inside, so this tries each, and just under.
test "joining hides nothing, changes only the excursions, and never adds to them" (seed: Int) {
  var rng = random.new(seed)
  second = each(1e-320, 1.0, 1e300)
  var curves = List.filled_by(2, _ => random_curve(edit rng, second))
  for edit curve in curves {
    if rng.chance(0.3) { curve = with_dropouts(edit rng, curve) }
  }

  [reference, recording] = curves else panic("there are two")
  tolerance = Tolerance { time: each(0.0, 0.03) * second, value: rng.float() }
  stretch = reference.stretches[0]
  step = Step { start: stretch.start, end: stretch.end, from: 0, to: 1 }
  steps: List<Step> = if step.start < step.end { [step] } else { [] }
  plain = Tube.new(reference, tolerance, steps)
  report = plain.check(recording)

  parts = report.excursions
  var times: List<F64> = [0, 1e300], most = parts.size
  for i in 1..parts.size {
    inside = parts[i].start - parts[i - 1].end
    times.extend([inside, inside.nextafter(0)])
  }

  for time in times.sorted() {
    tube = Tube.new(reference, tolerance, steps, joining_time: time)
    joined = tube.check(recording)
    expect joined.passes() == report.passes() and Report { ..joined, excursions: parts } == report
    expect tube.band_at(second / 2) == plain.band_at(second / 2)
    expect parts.all(part => joined.excursions.any(whole => {
      whole.side == part.side
        and whole.start <= part.start
        and part.end <= whole.end
        and whole.depth >= part.depth
    }))

    expect joined.excursions.size <= most
    most = joined.excursions.size
  }
}

test "a noisy run with coarse timestamps has the same excursions upside down" (seed: Int) {
  var rng = random.new(seed)
  reference = random_curve(edit rng, second: 0.2)

  // It's read at 1 kHz, and stamped every 10 ms.
  readings = List.filled_by(200, i => Sample { time: F64(i / 10) / 100, value: rng.normal() })
  recording = each(Curve.new(readings), with_dropouts(edit rng, Curve.new(readings)))
  tolerance = Tolerance { time: each(0.0, 0.005), value: rng.float() }
  times: List<F64?> = [none, 0, 0.02]
  for time in times {
    upright = Tube.new(reference, tolerance, joining_time: time).check(recording)
    tube = Tube.new(reference.mirrored(), tolerance, joining_time: time)
    expect tube.check(recording.mirrored()).excursions == upright.excursions.map(each => {
      Excursion { ..each, side: if each.side == :above { :below } else { :above } }
    })
  }
}

test "the largest numbers don't overflow" {
  tube = tube_of([(-1e300, 1e300), (1e300, -1e300)], time: 0, value: 1e300)
  report = tube.check(curve_of([(-1e300, -1e300), (1e300, 1e300)]))
  expect report.excursions.map(each => each.side) == [:below, :above]
  expect report.excursions.all(each => each.depth.is_near(1e300, 1e286))
}
