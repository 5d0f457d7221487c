import curvetube { Curve, Report, Sample, Span, Step, Tolerance, Tube }

// Makes a curve from (time, value) pairs.
pub fn curve_of(points: [(F64, F64)]) -> Curve {
  Curve.new(points.map(((time, value)) => Sample { time, value }))
}

// The value of a lost reading.
pub const lost = F64.nan()

// The same as `curve_of`, for a logger that can have dropouts.
pub fn log_of(points: [(F64, F64)], longest_pause: F64? = none) -> Curve {
  readings = points.map(((time, value)) => Sample { time, value })
  Curve.new(readings, nan_is_lost: true, longest_pause: longest_pause)
}

pub fn ends_of(spans: [Span]) -> List<(F64, F64)> { spans.map(span => (span.start, span.end)) }

// The allowances for any test that doesn't need its own.
pub const usual = Tolerance { time: 0.5, value: 1 }

// Two references that many tests use.
pub const flat: List<(F64, F64)> = [(0, 0), (10, 0)]
pub const edge: List<(F64, F64)> = [(0, 0), (4, 0), (5, 8), (10, 8)]

// The reference is read as a log only if it has a lost reading, as a user would read it.
pub fn tube_of(
  points: [(F64, F64)],
  time: F64 = usual.time,
  value: F64 = usual.value,
  steps: [Step] = [],
  joining_time: F64? = none,
) -> Tube {
  reference = if points.any(point => point.1.is_nan()) { log_of(points) } else { curve_of(points) }
  Tube.new(reference, Tolerance { time, value }, steps, joining_time)
}

// Checks a log against the flat reference, with the usual allowances.
pub fn against_flat(
  points: [(F64, F64)],
  joining_time: F64? = none,
  longest_pause: F64? = none,
) -> Report {
  tube_of(flat, joining_time: joining_time).check(log_of(points, longest_pause))
}
