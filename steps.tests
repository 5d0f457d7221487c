fn response_of(points: [(F64, F64)], step: Step) -> Response? {
  measure(Curve.new(points.map(((time, value)) => Sample { time, value })), step)
}

const up = Step { start: 10, end: 50, from: 0, to: 100 }

test "a ringing step is measured between its samples, going up or down" {
  (base, sign) = each((0.0, 1.0), (0.0, -1.0), (500.0, -1.0), (-500.0, 1.0))
  ringing: List<(F64, F64)> = [(0, 0), (10, 0), (22, 120), (30, 92), (34, 100), (60, 100)]
  step = Step { ..up, from: base, to: base + sign * 100 }
  expect response_of(ringing.map(((time, value)) => (time, base + sign * value)), step)
    == Response {
      rise_time: 8,
      peak: Sample { time: 22, value: base + sign * 120 },
      overshoot: 0.2,
      settling_time: 23,
    }
}

test "a signal that falls short has no rise time, no overshoot and no settling time" {
  expect response_of([(10, 0), (20, 80), (50, 80)], up) == Response {
    rise_time: none,
    peak: Sample { time: 20, value: 80 },
    overshoot: 0,
    settling_time: none,
  }
}

test "a late blip restarts the settling, and one at the end prevents it" {
  blip: List<(F64, F64)> = [(10, 0), (20, 100), (38, 100), (40, 104), (42, 100), (50, 100)]
  expect response_of(blip, up)?.settling_time == 31
  expect response_of(blip, Step { ..up, end: 40.5 })?.settling_time is none
}

test "a square wave's step takes no time, and the next step isn't counted" {
  square: List<(F64, F64)> = [(0, 0), (10, 0), (10, 100), (50, 100), (50, 200), (60, 200)]
  expect response_of(square, up) == Response {
    rise_time: 0,
    peak: Sample { time: 10, value: 100 },
    overshoot: 0,
    settling_time: 0,
  }
}

test "a step that lies between two samples is cut from their line" {
  expect response_of([(0, -40), (80, 280)], up) == Response {
    rise_time: 20,
    peak: Sample { time: 50, value: 160 },
    overshoot: 0.6,
    settling_time: none,
  }
}

test "a rise that was under way before the start isn't reported as a short one" {
  expect response_of([(0, 0), (20, 100), (50, 100)], up)?.rise_time is none
  expect response_of([(0, 100), (50, 100)], up)?.settling_time == 0
}

test "a step that starts or ends between samples, exactly on a level, is on that level" {
  on_ten_percent: List<(F64, F64)> = [(0, 0), (147, 147)]
  expect response_of(on_ten_percent, Step { ..up, end: 147 })?.rise_time == 80
  on_the_band: List<(F64, F64)> = [(0, 0), (139, 139)]
  expect response_of(on_the_band, Step { ..up, end: 98 })?.settling_time == 88
}

test "a signal that starts less than a rounding past a level still has a rise time" {
  step = Step { start: 1, end: 3, from: 0.3333333333333333, to: 1, rise_from: 0, rise_to: 1 }
  expect response_of([(0, 0), (3, 1)], step)?.rise_time == 2
}

test "a step that's as far at its end as at its start peaks at its start" {
  dip: List<(F64, F64)> = [(0, 3), (5, 0), (10, 1)]
  expect response_of(dip, Step { start: 4, end: 8, from: -4, to: -2 })?.peak
    == Sample { time: 4, value: 0.6 }
}

test "an overshoot that's too small a share for an F64 is still above zero" {
  barely: List<(F64, F64)> = [(10, -1e30), (20, 1e-300), (50, 0)]
  expect response_of(barely, Step { ..up, from: -1e30, to: 0 })?.overshoot == least_positive
}

test "a signal that's past the target by less than a rounding at the step's end overshoots" {
  sign = each(1.0, -1.0)
  step = Step { start: 0, end: 1, from: 0, to: sign * 0.3333333333333333 }
  expect response_of([(0, 0), (3, sign)], step)?.overshoot is some(share)
    and share.is_near(F64(1).ldexp(-54), 1e-30)
}

test "a signal that's barely past the target at the start overshoots, and one that's short doesn't" {
  step = Step { start: 2, end: 3, from: 0, to: 0.3333333333333333 }
  expect response_of([(0, 1), (3, 0)], step)?.overshoot is some(share) and 0 < share < 1e-15
  expect response_of([(0, 0), (3, 1)], Step { ..step, from: 1, start: 1 })?.overshoot == 0
}

test "an overshoot between samples keeps its digits, however far the levels are from zero" {
  step = Step { start: 0, end: 13, from: 1e15, to: 1e15 + 1 }
  expect response_of([(0, 1e15), (20, 1e15 + 2)], step)?.overshoot == 0.3
  tiny = Step { ..step, from: 0, to: least_positive }
  expect response_of([(0, 0), (20, 2 * least_positive)], tiny)?.overshoot == 0.3
}

test "an overshoot that's too large for an F64 is infinite, at a sample or between two" {
  step = Step { start: 0, end: each(1.0, 3.0), from: 0, to: 1e-300 }
  expect response_of([(0, 0), (3, 1e300)], step)?.overshoot == F64.infinity()
}

test "the peak is where the signal is truly farthest, though another point rounds to the same" {
  third = 0.3333333333333333
  step = Step { start: -1, end: 1, from: 0, to: third }
  expect response_of([(-1, third), (0, 0), (3, 1)], step)?.peak == Sample { time: 1, value: third }
}

test "a signal that's outside the band by less than a rounding at the step's end hasn't settled" {
  (from, sign) = (each(0.0, 1.0), each(1.0, -1.0))
  step = Step { start: 0, end: 1, from, to: sign * 0.3333333333333333, settling_band: 0 }
  expect response_of([(0, 0), (3, sign)], step) is some(response) and response.settling_time is none
}

test "a signal that's barely outside the band at the step's start takes a moment to settle" {
  step = Step { start: 2, end: 3, from: 0.6666666666666666, to: 0, settling_band: 0.5 }
  expect response_of([(0, 1), (3, 0)], step)?.settling_time == F64(1).ldexp(-54)
}

test "a settling time next to a step's start or end keeps its digits, far from zero" {
  step = Step { start: each(0.0, 1.0), end: each(19.0, 30.0), from: 1e15, to: 1e15 + 2 }
  response = response_of([(0, 1e15), (30, 1e15 + 2)], Step { ..step, settling_band: 0.5 })
  expect response?.settling_time == 15 - step.start
}

test "a step that's timed in microseconds since 1970 has the same rise and settling times" {
  now = 1_800_000_000_000_000.0
  step = Step { ..up, start: now, end: now + 5 }
  response =
    response_of([(now, 0), (now + 1, 0), (now + 2, 120), (now + 3, 100), (now + 5, 100)], step)
  expect response?.rise_time is some(time) and time.is_near(2.0 / 3.0, 1e-12)
  expect response?.settling_time is some(time) and time.is_near(2.9, 1e-12)
}

test "a rise time is the same however long the step waited for it" {
  start = -F64(1).ldexp(each(0..900))
  response = response_of([(start, 0), (0, 0), (10, 100), (50, 100)], Step { ..up, start })
  expect response?.rise_time == 8
}

test "a step's rise levels and settling band can be chosen" {
  step = Step { ..up, rise_from: 0, rise_to: 1, settling_band: 0.25 }
  response = response_of([(10, 0), (30, 100), (50, 100)], step)
  expect response?.rise_time == 20 and response?.settling_time == 15
}

test "a step that's only partly recorded isn't measured" {
  expect response_of([(11, 0), (20, 100), (50, 100)], up) is none
  expect response_of([(10, 0), (20, 100), (49, 100)], up) is none
  expect response_of([], up) is none
}

test "a first-order lag gives the textbook's numbers" {
  lag = List.filled_by(1001, i => (F64(i) / 100, 1 - (F64(-i) / 100).exp()))
  response = response_of(lag, Step { start: 0, end: 10, from: 0, to: 1 })
  expect response?.rise_time is some(time) and time.is_near(F64(9).ln(), 1e-4)
  expect response?.settling_time is some(time) and time.is_near(F64(50).ln(), 1e-4)
  expect response?.overshoot == 0
}

test "a second-order system overshoots by the textbook's amount" {
  // Its damping ratio is 0.6, and its natural frequency is 1.
  points = List.filled_by(2001, i => {
    time = F64(i) / 100
    (time, 1 - (-0.6 * time).exp() * ((0.8 * time).cos() + 0.75 * (0.8 * time).sin()))
  })

  response = response_of(points, Step { start: 0, end: 20, from: 0, to: 1 })
  expect response?.overshoot is some(share) and share.is_near(0.09478, 1e-5)
  expect response?.peak.time == 3.93
}
