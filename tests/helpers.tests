import curvetube { Curve, Sample, Tolerance, Tube }

// Makes a curve from (time, value) pairs.
pub fn curve_of(points: [(F64, F64)]) -> Curve {
  Curve.new(points.map(((time, value)) => Sample { time, value }))
}

pub fn tube_of(points: [(F64, F64)], time: F64, value: F64) -> Tube {
  Tube.new(curve_of(points), Tolerance { time, value })
}
