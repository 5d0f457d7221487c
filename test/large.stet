// Checks curves of a million samples, in the shapes that cost the most, and prints each time.

import curvetube { Curve, Excursion, Report, Sample, Span, Step, Tolerance, Tube }
import random

const size = 1_000_000
const strict = Tolerance { time: 0, value: 0 }

// Reads a signal once a second. Each reading but the first and the last is late by `offset`.
fn sampled(offset: F64, value_at: fn(F64) -> F64, count: Size = size) -> Curve {
  Curve.new(List.filled_by(count, i => {
    time = if i == 0 { 0 } else { min(F64(i) + offset, F64(count - 1)) }
    Sample { time, value: value_at(time) }
  }))
}

fn wave(time: F64) -> F64 { (time / 100).sin() }

fn timed(
  title: Str,
  reference: Curve,
  recording: Curve,
  tolerance: Tolerance = Tolerance { time: 0.5, value: 1 },
  steps: [Step] = [],
  joining_time: F64? = none,
) -> Report {
  started = Clock.monotonic()
  report = Tube.new(reference, tolerance, steps, joining_time).check(recording)
  taken = Clock.monotonic() - started
  spans = "{report.missing.size} missing and {report.unjudged.size} unjudged"
  Console.print("{title}: {report.excursions.size} excursions, {spans} in {taken}")
  report
}

// Marks a step for each thousand samples.
fn steps_along(reference: Curve) -> List<Step> {
  List.filled_by(reference.samples.size / 1000 - 1, i => Step {
    start: F64(i * 1000),
    end: F64(i * 1000 + 1000),
    from: 0,
    to: 1,
  })
}

fn insist(holds: Bool) {
  if not holds { panic("that result is wrong") }
}

// Work that went over one curve again for each dropout in the other would take hours here.
fn check_dropouts() {
  steady = sampled(0, _ => 0)
  readings = List.filled_by(size, i => Sample {
    time: F64(i),
    value: if i % 10 == 5 { F64.nan() } else { 0 },
  })

  lossy = Curve.new(readings, nan_is_lost: true)
  gaps = List.filled_by(size / 10, i => Span { start: F64(10 * i + 4), end: F64(10 * i + 6) })

  itself = timed("lossy, against itself", lossy, lossy)
  insist(itself.passes() and itself.unjudged == gaps)
  insist(timed("lossy reference", lossy, steady).passes())
  insist(timed("lossy recording", steady, lossy).missing == gaps)
  ends = Curve.from_columns([0, 999_999], [0, 0])
  insist(timed("lossy, against two samples", ends, lossy).missing == gaps)

  died = Curve.new(
    steady.samples.map(each => Sample { ..each, value: if each.time < 2 { 0 } else { F64.nan() } }),
    nan_is_lost: true,
  )
  rest = Span { start: 1, end: 999_999 }
  insist(timed("a logger that died", died, steady).unjudged == [rest])

  lone = Curve.new(steady.samples, longest_pause: 0)
  insist(timed("lone readings, against themselves", lone, lone).passes())
  insist(timed("lone readings", steady, lone).missing.size == size - 1)
}

// Work that went over an event's parts, or the dropouts, again for each new part would take hours.
fn check_joining() {
  ends = Curve.from_columns([0, 1_000_000], [0, 0])
  zigzag = sampled(0, time => 2 * time.floor_mod(2), size + 1)
  apart = timed("too far apart to join", ends, zigzag, joining_time: 0.5)
  insist(apart.excursions.size == 500_000)
  insist(
    timed("all joined", ends, zigzag, joining_time: 1).excursions
      == [Excursion { side: :above, start: 0.5, end: 999_999.5, depth: 1, deepest_at: 1 }]
  )

  lone = Curve.new(sampled(0, _ => 0).samples, longest_pause: 0)
  high = sampled(0, _ => 2)
  insist(timed("kept apart by dropouts", lone, high, joining_time: 1e300).excursions.size == size)
  insist(timed("and by the recording's", high, lone, joining_time: 1e300).excursions.size == size)

  stuck = Curve.new(List.filled_by(size, i => Sample { time: 3, value: F64(4 * (i % 2) - 2) }))
  swings = timed("changing sides in one instant", ends, stuck, joining_time: 1e300).excursions
  insist(swings.size == size and swings[0].side == :below)
}

fn check_shapes() {
  reference = sampled(0, wave)
  steps = steps_along(reference)
  late = sampled(0.3, time => wave(max(0, time - 2)))
  fair = Tolerance { time: 2.5, value: 0.01 }
  insist(timed("late", reference, late, fair, steps).passes())
  insist(timed("wide", reference, late, Tolerance { ..fair, time: 200_000.5 }, steps).passes())
  insist(timed("itself", reference, reference, strict, steps).passes())

  raised = sampled(0.3, time => wave(time) + 1)
  insist(timed("always outside", reference, raised, fair, steps).excursions.size == 1)

  var rng = random.new(1)
  noise = sampled(0, _ => rng.normal())
  other_noise = sampled(0.3, _ => rng.normal())
  noisy = timed("noise", noise, other_noise, Tolerance { ..fair, time: 0.1 }, steps)
  insist(noisy.excursions.size > size / 2)
}

// These need exact arithmetic, which is slow, so they're shorter.
fn check_close_calls() {
  // Every comparison is a tie.
  ramp = sampled(0, time => time, size / 10)
  steps = steps_along(ramp)
  insist(timed("ties", ramp, sampled(0.5, time => time, size / 10), strict, steps).passes())

  // The recording is outside a sloping edge by little more than rounding.
  slope = sampled(0, time => 0.37 * time, size / 10)
  hugging = sampled(0.5, time => 0.37 * time + 1e-10, size / 10)
  grazed = timed("near misses", slope, hugging, Tolerance { time: 1e-11, value: 0 }, steps)
  insist(grazed.excursions.size == 1)

  // The recording cuts across a notch at each sample.
  ripple = sampled(0, time => 1 - time.floor_mod(2), size / 10)
  steady = sampled(0, _ => 0.5, size / 10)
  notched = timed("notches", ripple, steady, Tolerance { time: 0.25, value: 0 }, steps)
  insist(notched.excursions.size == size / 10)
}

fn main() {
  check_dropouts()
  check_joining()
  check_shapes()
  check_close_calls()
}
