import random

fn line(start: (F64, F64), end: (F64, F64)) -> Line {
  Line {
    start: Sample { time: start.0, value: start.1 },
    end: Sample { time: end.0, value: end.1 },
  }
}

test "a gap is the difference of two values" {
  rising = line((0, 0), (4, 8))
  expect rising.nearest_value_at(1) == 2
  expect rising.gap_over(line((-1, 9), (7, 1)), 1) == -5
  expect rising.gap_over(Line.level(5), 3) == 1
}

test "two parts of the same line have no gap, however they round" {
  time = F64(each(1..30)) / 10
  expect line((0, 0), (3, 1)).gap_over(line((-21, -7), (30, 10)), time) == 0
}

test "a gap that's lost in rounding is still found" {
  third = 1.0 / 3.0
  expect line((0, 0), (3, 1)).nearest_value_at(1) == third
  expect line((0, 0), (3, 1)).gap_over(Line.level(third), 1) > 0
}

test "lines that nearly meet get the sign and the digits of the exact gap" (seed: Int) {
  var rng = random.new(seed)
  duration = each(1e-310, 1.0, 1e299)
  height = each(1e-315, 1.0, 1e299)
  for closeness in [0.0, 1e-16, 1e-12, 3e-9, 1e-3] {
    start = (-(0.1 + rng.float()) * duration, rng.normal() * height)
    long = line(start, ((1 + rng.float()) * duration, rng.normal() * height))
    short = line(
      (0, long.nearest_value_at(0) + closeness * height),
      (duration, long.nearest_value_at(duration)),
    )
    time = rng.float() * duration

    durations = short.exact_duration().mul(long.exact_duration())
    exact = short.scaled_gap_over(long, time).divide_to_float(durations)
    expect short.gap_over(long, time).is_near(exact, exact.abs() * 1e-5)
  }
}

test "a line that's plainly under another is under it wherever both can be read" {
  var lines = List<Line>()
  for (start, end) in [(0.0, 2.0), (0.0, 3.0), (1.0, 2.0), (1.0, 3.0), (1.0, 4.0), (2.0, 4.0)] {
    for first in 0..4 {
      for last in 0..4 { lines.push(line((start, F64(first)), (end, F64(last)))) }
    }
  }

  for lower in lines {
    expect lower.is_plainly_under(lower)
    for upper in lines.filter(each => lower.is_plainly_under(each)) {
      start = max(lower.start.time, upper.start.time)
      end = min(lower.end.time, upper.end.time)
      expect lower.scaled_gap_over(upper, start).sign() <= 0
      expect lower.scaled_gap_over(upper, end).sign() <= 0
    }
  }
}
