import curvetube { Curve, Sample, Span, Tolerance, Tube }

// Makes a curve from (time, value) pairs.
pub fn curve_of(points: [(F64, F64)]) -> Curve {
  Curve.new(points.map(((time, value)) => Sample { time, value }))
}

// The value of a lost reading.
pub const lost = F64.nan()

// The same as `curve_of`, for a logger that can have dropouts.
pub fn log_of(points: [(F64, F64)], longest_pause: F64? = none) -> Curve {
  readings = points.map(((time, value)) => Sample { time, value })
  Curve.new(readings, nan_is_lost: true, longest_pause: longest_pause)
}

pub fn ends_of(spans: [Span]) -> List<(F64, F64)> { spans.map(span => (span.start, span.end)) }

pub fn tube_of(points: [(F64, F64)], time: F64, value: F64) -> Tube {
  Tube.new(curve_of(points), Tolerance { time, value })
}
