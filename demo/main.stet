// Checks four runs of a servo against a reference. Each is told to move from 0 to 10 mm at 1 s.

import curvetube { Curve, Report, Response, Sample, Span, Step, Tolerance, Tube }

data Servo { delay: F64 = 0, damping: F64 = 0.6 }

// The servo is a damped spring, with a natural frequency of 12 radians a second.
fn Servo.position_at(self, time: F64) -> F64 {
  phase = 12 * max(0, time - 1 - @delay)
  ringing = (1 - @damping * @damping).sqrt()
  swing = (ringing * phase).cos() + @damping / ringing * (ringing * phase).sin()
  10 * (1 - (-@damping * phase).exp() * swing)
}

// The logger writes NaN for each reading that it lost.
fn Servo.record(self, per_second: Int, seconds: Int, lost: Span? = none) -> Curve {
  readings = List.filled_by(seconds * per_second + 1, i => {
    time = F64(i) / F64(per_second)
    is_lost = lost is some(span) and span.start < time < span.end
    Sample { time, value: if is_lost { F64.nan() } else { @position_at(time) } }
  })

  // Clocks jitter and round, so a pause of just one period would be too strict.
  Curve.new(readings, nan_is_lost: true, longest_pause: 1.5 / F64(per_second))
}

fn in_seconds(time: F64?) -> Text {
  if time is some(seconds) { "{seconds.to_fixed(3)} s" } else { "unknown" }
}

fn describe(response: Response) -> Text {
  overshoot = "{(response.overshoot * 100).to_fixed(1)}%"
  "rise {in_seconds(response.rise_time)}, overshoot {overshoot}, "
    + "settling {in_seconds(response.settling_time)}"
}

fn print_report(title: Str, report: Report) {
  Console.print("{title}: {if report.passes() { "passes" } else { "fails" }}")
  for excursion in report.excursions {
    during = "from {in_seconds(excursion.start)} to {in_seconds(excursion.end)}"
    Console.print("  {excursion.side} the tube {during}, by up to {excursion.depth.to_fixed(2)} mm")
  }

  for span in report.missing {
    Console.print("  missing from {in_seconds(span.start)} to {in_seconds(span.end)}")
  }

  for span in report.unjudged {
    Console.print("  unjudged from {in_seconds(span.start)} to {in_seconds(span.end)}")
  }

  for step in report.steps {
    Console.print("  reference: {describe(step.reference)}")
    Console.print("  this run:  {step.recording.map(describe) else "not fully recorded"}")
  }
}

fn main() {
  reference = Servo {}.record(per_second: 200, seconds: 3)
  move = Step { start: 1, end: 3, from: 0, to: 10 }
  tube = Tube.new(reference, Tolerance { time: 0.03, value: 0.2 }, [move])

  late = Servo { delay: 0.02 }.record(per_second: 70, seconds: 3)
  print_report("20 ms late", tube.check(late))

  loose = Servo { damping: 0.35 }.record(per_second: 70, seconds: 3)
  print_report("Less damping", tube.check(loose))

  cut_off = Servo {}.record(per_second: 70, seconds: 2)
  print_report("Cut off", tube.check(cut_off))

  patchy = Servo {}.record(per_second: 70, seconds: 3, lost: Span { start: 1.9, end: 2.9 })
  print_report("Dropout", tube.check(patchy))
}
