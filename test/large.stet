// Checks curves of a million samples, in the shapes that cost the most, and prints each time.

import curvetube { Curve, Excursion, Report, Sample, Span, Step, Tolerance, Tube }
import random

const size = 1_000_000

fn curve_of(offset: F64, value_at: fn(F64) -> F64, count: Size = size) -> Curve {
  Curve.new(List.filled_by(count, i => {
    time = if i == 0 { 0 } else { min(F64(i) + offset, F64(count - 1)) }
    Sample { time, value: value_at(time) }
  }))
}

fn wave(time: F64) -> F64 { (time / 100).sin() }

fn timed(title: Str, reference: Curve, recording: Curve, tolerance: Tolerance) -> Report {
  steps = List.filled_by(reference.samples.size / 1000 - 1, i => Step {
    start: F64(i * 1000),
    end: F64(i * 1000 + 1000),
    from: 0,
    to: 1,
  })

  started = Clock.monotonic()
  report = Tube.new(reference, tolerance, steps).check(recording)
  Console.print("{title}: {report.excursions.size} excursions in {Clock.monotonic() - started}")
  report
}

fn insist(holds: Bool) {
  if not holds { panic("that result is wrong") }
}

fn timed_with_dropouts(title: Str, reference: Curve, recording: Curve) -> Report {
  started = Clock.monotonic()
  report = Tube.new(reference, Tolerance { time: 0.5, value: 1 }).check(recording)
  counts = "{report.missing.size} missing and {report.unjudged.size} unjudged"
  Console.print("{title}: {counts} in {Clock.monotonic() - started}")
  report
}

// Work that went over one curve again for each dropout in the other would take hours here.
fn check_dropouts() {
  steady = curve_of(0, _ => 0)
  readings = List.filled_by(size, i => Sample {
    time: F64(i),
    value: if i % 10 == 5 { F64.nan() } else { 0 },
  })

  lossy = Curve.new(readings, nan_is_lost: true)
  gaps = List.filled_by(size / 10, i => Span { start: F64(10 * i + 4), end: F64(10 * i + 6) })

  itself = timed_with_dropouts("lossy, against itself", lossy, lossy)
  insist(itself.passes() and itself.unjudged == gaps)
  insist(timed_with_dropouts("lossy reference", lossy, steady).passes())
  insist(timed_with_dropouts("lossy recording", steady, lossy).missing == gaps)
  ends = Curve.from_columns([0, 999_999], [0, 0])
  insist(timed_with_dropouts("lossy, against two samples", ends, lossy).missing == gaps)

  died = Curve.new(
    steady.samples.map(each => Sample { ..each, value: if each.time < 2 { 0 } else { F64.nan() } }),
    nan_is_lost: true,
  )
  rest = Span { start: 1, end: 999_999 }
  insist(timed_with_dropouts("a logger that died", died, steady).unjudged == [rest])

  lone = Curve.new(steady.samples, longest_pause: 0)
  insist(timed_with_dropouts("lone readings, against themselves", lone, lone).passes())
  insist(timed_with_dropouts("lone readings", steady, lone).missing.size == size - 1)
}

fn timed_with_joining(title: Str, reference: Curve, recording: Curve, time: F64) -> Report {
  started = Clock.monotonic()
  tube = Tube.new(reference, Tolerance { time: 0.5, value: 1 }, joining_time: time)
  report = tube.check(recording)
  Console.print("{title}: {report.excursions.size} excursions in {Clock.monotonic() - started}")
  report
}

// So would work that went over an event's parts, or over the dropouts, again for each new part.
fn check_joining() {
  ends = Curve.from_columns([0, 1_000_000], [0, 0])
  zigzag = curve_of(0, time => 2 * time.floor_mod(2), size + 1)
  insist(timed_with_joining("too far apart to join", ends, zigzag, 0.5).excursions.size == 500_000)
  insist(
    timed_with_joining("all joined", ends, zigzag, 1).excursions
      == [Excursion { side: :above, start: 0.5, end: 999_999.5, depth: 1, deepest_at: 1 }]
  )

  lone = Curve.new(curve_of(0, _ => 0).samples, longest_pause: 0)
  high = curve_of(0, _ => 2)
  insist(timed_with_joining("kept apart by dropouts", lone, high, 1e300).excursions.size == size)
  insist(timed_with_joining("and by the recording's", high, lone, 1e300).excursions.size == size)

  stuck = Curve.new(List.filled_by(size, i => Sample { time: 3, value: F64(4 * (i % 2) - 2) }))
  swings = timed_with_joining("changing sides in one instant", ends, stuck, 1e300).excursions
  insist(swings.size == size and swings[0].side == :below)
}

fn main() {
  check_dropouts()
  check_joining()

  reference = curve_of(0, wave)
  late = curve_of(0.3, time => wave(max(0, time - 2)))
  usual = Tolerance { time: 2.5, value: 0.01 }
  strict = Tolerance { time: 0, value: 0 }
  insist(timed("late", reference, late, usual).passes())
  insist(timed("wide", reference, late, Tolerance { time: 200_000.5, value: 0.01 }).passes())
  insist(timed("itself", reference, reference, strict).passes())

  raised = curve_of(0.3, time => wave(time) + 1)
  insist(timed("always outside", reference, raised, usual).excursions.size == 1)

  var rng = random.new(1)
  noise = curve_of(0, _ => rng.normal())
  other_noise = curve_of(0.3, _ => rng.normal())
  insist(
    timed("noise", noise, other_noise, Tolerance { time: 0.1, value: 0.01 }).excursions.size
      > size / 2
  )

  // Every comparison is a tie that needs exact arithmetic, which is slow, so these are shorter.
  ramp = curve_of(0, time => time, size / 10)
  insist(timed("ties", ramp, curve_of(0.5, time => time, size / 10), strict).passes())

  // So does each one for a recording that's outside a sloping edge by little more than rounding.
  slope = curve_of(0, time => 0.37 * time, size / 10)
  hugging = curve_of(0.5, time => 0.37 * time + 1e-10, size / 10)
  insist(
    timed("near misses", slope, hugging, Tolerance { time: 1e-11, value: 0 }).excursions.size == 1
  )

  // A recording that cuts across a notch needs it too.
  ripple = curve_of(0, time => 1 - time.floor_mod(2), size / 10)
  steady = curve_of(0, _ => 0.5, size / 10)
  insist(
    timed("notches", ripple, steady, Tolerance { time: 0.25, value: 0 }).excursions.size
      == size / 10
  )
}
