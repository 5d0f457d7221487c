// Laws that compare several calls. This file is only here for its proofs.

import ./ceiling { Tolerance, top_of }
import ./curve { Curve, Sample, is_in_range, upside_down }
import ./curvetube { Step, Tube, is_near }
import ./overrun_laws { overruns_are_lawful }
import ./widening {
  a_curve_stays_under_a_wider_ceiling, is_wider, wider_allowances_make_a_wider_ceiling,
}

pub proof fn a_box_holds_its_sample(sample: Sample, tolerance: Tolerance) {
  require is_in_range(sample.time), is_in_range(sample.value), tolerance.is_valid()

  spec top = top_of(sample, tolerance)
  claim top.early <= sample.time <= top.late and sample.value <= top.value
}

pub proof fn widening_never_shrinks_a_box(sample: Sample, narrow: Tolerance, wide: Tolerance) {
  require is_in_range(sample.time), is_in_range(sample.value), narrow.is_valid(), wide.is_valid()
  require narrow.time <= wide.time, narrow.value <= wide.value

  spec small = top_of(sample, narrow)
  spec large = top_of(sample, wide)
  claim large.early <= small.early and small.late <= large.late and small.value <= large.value
}

pub proof fn a_curve_passes_against_itself(curve: Curve, tolerance: Tolerance, steps: [Step]) {
  claim if Tube.new(curve, tolerance, steps) returns tube and tube.check(curve) returns report {
    report.passes()
  }

  prove if tolerance.is_valid() { is_near(curve.samples, curve.samples, tolerance) }
}

// What "outside" comes to in the simplest case, where it takes no arithmetic on slopes.
pub proof fn a_sample_too_far_from_a_steady_reference_fails(
  tube: Tube,
  level: F64,
  recording: Curve,
  i: Int,
) {
  require every sample in tube.reference.samples { sample.value == level }
  require 0 <= i < recording.samples.size, tube.span.has(recording.samples[i].time)

  spec value = recording.samples[i].value
  claim if (value > level + tube.tolerance.value or -value > -level + tube.tolerance.value)
      and tube.check(recording) returns report {
    not report.passes()
  }

  spec (point, flipped) = (recording.samples[i], upside_down(recording.samples)[i])
  prove every top in tube.upper.tops { top.value == level + tube.tolerance.value }
  prove every top in tube.mirrored_lower.tops { top.value == -level + tube.tolerance.value }
  prove if value > level + tube.tolerance.value { tube.upper.is_under(point) }
  prove if -value > -level + tube.tolerance.value { tube.mirrored_lower.is_under(flipped) }
}

pub spec fn is_widened(wide: Tube, narrow: Tube) -> Bool {
  identical(wide.reference, narrow.reference)
    and narrow.tolerance.time <= wide.tolerance.time
    and narrow.tolerance.value <= wide.tolerance.value
}

// With `a_wider_ceiling_is_nowhere_lower`, this shows that neither edge ever moves in.
pub proof fn widening_widens_both_ceilings(narrow: Tube, wide: Tube) {
  require is_widened(wide, narrow)

  claim is_wider(wide.upper, narrow.upper) and is_wider(wide.mirrored_lower, narrow.mirrored_lower)

  spec (samples, small, large) = (narrow.reference.samples, narrow.tolerance, wide.tolerance)
  wider_allowances_make_a_wider_ceiling(samples, narrow.upper, small, wide.upper, large)
  wider_allowances_make_a_wider_ceiling(
    upside_down(samples),
    narrow.mirrored_lower,
    small,
    wide.mirrored_lower,
    large,
  )
}

// This rests on the two laws in overrun_laws.stet, which are only tested.
pub proof fn widening_never_turns_a_pass_into_a_failure(
  narrow: Tube,
  wide: Tube,
  recording: Curve,
) {
  require overruns_are_lawful(), is_widened(wide, narrow)

  claim if narrow.check(recording) returns before
      and before.passes()
      and wide.check(recording) returns after {
    after.passes()
  }

  widening_widens_both_ceilings(narrow, wide)
  if narrow.holds(recording) {
    a_curve_stays_under_a_wider_ceiling(recording.samples, narrow.upper, wide.upper)
    a_curve_stays_under_a_wider_ceiling(
      upside_down(recording.samples),
      narrow.mirrored_lower,
      wide.mirrored_lower,
    )
  }
}
