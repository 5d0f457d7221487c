// Compares a recorded signal with a reference, under tolerances in both time and value.

pub module

import ./ceiling { Ceiling }
import ./curve

pub type Sample = curve.Sample
pub type Span = curve.Span
pub type Curve = curve.Curve
pub type CurveError = curve.CurveError
pub type Tolerance = ceiling.Tolerance

// Every point that's within the tolerance of some point of the reference, in both time and value,
// from the reference's first sample to its last.
pub type Tube { pub readonly span: Span, upper: Ceiling, mirrored_lower: Ceiling }

pub type TubeError = empty_reference | invalid_tolerance

pub TubeError is Shown {
  fn text(self) -> Text {
    match self {
      :empty_reference => "the reference has no samples"
      :invalid_tolerance => "each allowance has to be a number from 0 to 1e300"
    }
  }
}

// An empty reference is refused, since every recording would pass against it.
pub fn Tube.new(reference: Curve, tolerance: Tolerance) -> Tube fails TubeError {
  span = reference.span() else fail :empty_reference
  if not tolerance.is_valid() { fail :invalid_tolerance }
  Tube {
    span,
    upper: Ceiling(reference, tolerance),
    mirrored_lower: Ceiling(reference.mirrored(), tolerance),
  }
}

// The values that a tube allows at one time, including both ends.
pub data Band { low: F64, high: F64 }

// Returns the tube's edges, as for a plot, or none outside the reference's span.
pub fn Tube.band_at(self, time: F64) -> Band? {
  if not (@span.start <= time <= @span.end) { return none }
  Band { low: -@mirrored_lower.value_at(time), high: @upper.value_at(time) }
}
