import curvetube { Curve, Sample }

// Makes a curve from (time, value) pairs.
pub fn curve_of(points: [(F64, F64)]) -> Curve {
  Curve.new(points.map(((time, value)) => Sample { time, value }))
}
