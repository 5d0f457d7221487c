// Compares a recorded signal with a reference, under tolerances in both time and value.

pub module

import ./curve

pub type Sample = curve.Sample
pub type Span = curve.Span
pub type Curve = curve.Curve
pub type CurveError = curve.CurveError
