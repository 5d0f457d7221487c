// Laws that compare several calls. This file is only here for its proofs.

import ../ceiling { Tolerance }
import ../curve { Curve, Sample, upside_down }
import ../curvetube { Step, Tube }
import ../joining { Joining, a_longer_time_makes_no_more_events, take_in }
import ../section { Section, is_near }
import ./overrun_laws { overruns_are_lawful }
import ./widening {
  a_curve_stays_under_a_wider_ceiling, is_wider, wider_allowances_make_a_wider_ceiling,
}

pub proof fn a_curve_passes_against_itself(curve: Curve, tolerance: Tolerance, steps: [Step]) {
  claim if Tube.new(curve, tolerance, steps) returns tube and tube.check(curve) returns report {
    report.passes()
  }

  prove every tube: Tube {
    if identical(tube.reference, curve) {
      every section in tube.sections { section.is_followed_by(curve) }
    }
  } by {
    a_reference_follows_its_tube(tube)
  }
}

proof fn a_reference_follows_its_tube(tube: Tube) {
  claim every section in tube.sections { section.is_followed_by(tube.reference) }

  prove every i, section in tube.sections {
    every j, stretch in tube.reference.stretches {
      if stretch.meets(section.span) { i == j }
    }
  }

  prove every section in tube.sections {
    is_near(section.reference, section.reference, section.tolerance)
  }
}

pub proof fn an_unbroken_recording_near_an_unbroken_reference_has_no_excursion(
  tube: Tube,
  recording: Curve,
) {
  require tube.reference.stretches.size == 1, recording.stretches.size == 1
  require is_near(recording.samples, tube.reference.samples, tube.tolerance)

  claim if tube.check(recording) returns report { report.excursions.is_empty() }

  prove identical(recording.samples_in(recording.stretches[0]), recording.samples[..])
  prove identical(
    tube.reference.samples_in(tube.reference.stretches[0]),
    tube.reference.samples[..],
  )
  prove every section in tube.sections { section.is_followed_by(recording) }
}

// What "outside" comes to in the simplest case, where it takes no arithmetic on slopes.
pub proof fn a_sample_too_far_from_a_steady_reference_fails(
  tube: Tube,
  level: F64,
  recording: Curve,
  i: Int,
) {
  require every sample in tube.reference.samples { sample.value == level }
  require 0 <= i < recording.samples.size, tube.reference.covers(recording.samples[i].time)

  spec value = recording.samples[i].value
  claim if (value > level + tube.tolerance.value or -value > -level + tube.tolerance.value)
      and tube.check(recording) returns report {
    not report.passes()
  }

  spec point = recording.samples[i]
  prove any section in tube.sections { section.span.has(point.time) }
  prove every section in tube.sections {
    (if value > level + tube.tolerance.value { section.upper.is_under(point) })
      and if -value > -level + tube.tolerance.value {
        section.mirrored_lower.is_under(Sample { ..point, value: -value })
      }
  } by {
    a_steady_section_has_level_edges(section, level, point)
  }
}

proof fn a_steady_section_has_level_edges(section: Section, level: F64, point: Sample) {
  require every sample in section.reference { sample.value == level }

  spec allowance = section.tolerance.value
  claim if point.value > level + allowance { section.upper.is_under(point) }
  claim if -point.value > -level + allowance {
    section.mirrored_lower.is_under(Sample { ..point, value: -point.value })
  }

  prove every top in section.upper.tops { top.value == level + allowance }
  prove every top in section.mirrored_lower.tops { top.value == -level + allowance }
}

// This starts from the readings, so that it also covers any that a curve leaves out. A time that
// both curves cover is judged.
pub proof fn every_moment_is_judged_missing_or_unjudged(
  readings: List<Sample>,
  nan_is_lost: Bool,
  longest_pause: F64?,
  tube: Tube,
  recording: Curve,
  time: F64,
) {
  require readings.size > 0

  claim if Curve.new(readings, nan_is_lost, longest_pause) returns reference
      and identical(tube.reference, reference)
      and tube.check(recording) returns report {
    (readings[0].time <= time <= readings[readings.size - 1].time)
      == ((reference.covers(time) and recording.covers(time))
        or (any span in report.missing { span.has(time) })
        or any span in report.unjudged { span.has(time) })
  }
}

pub spec fn is_widened(wide: Tube, narrow: Tube) -> Bool {
  identical(wide.reference, narrow.reference)
    and narrow.tolerance.time <= wide.tolerance.time
    and narrow.tolerance.value <= wide.tolerance.value
}

// With `a_wider_ceiling_is_nowhere_lower`, this shows that neither edge ever moves in.
pub proof fn widening_widens_both_ceilings(narrow: Section, wide: Section) {
  require identical(wide.reference, narrow.reference)
  require narrow.tolerance.time <= wide.tolerance.time,
    narrow.tolerance.value <= wide.tolerance.value

  claim is_wider(wide.upper, narrow.upper) and is_wider(wide.mirrored_lower, narrow.mirrored_lower)

  spec (samples, small, large) = (narrow.reference, narrow.tolerance, wide.tolerance)
  wider_allowances_make_a_wider_ceiling(samples, narrow.upper, small, wide.upper, large)
  wider_allowances_make_a_wider_ceiling(
    upside_down(samples),
    narrow.mirrored_lower,
    small,
    wide.mirrored_lower,
    large,
  )
}

// This rests on the two laws in overrun_laws.stet, which are only tested.
pub proof fn widening_never_turns_a_pass_into_a_failure(
  narrow: Tube,
  wide: Tube,
  recording: Curve,
) {
  require overruns_are_lawful(), is_widened(wide, narrow)

  claim if narrow.check(recording) returns before
      and before.passes()
      and wide.check(recording) returns after {
    after.passes()
  }

  prove every i, section in narrow.sections {
    if section.holds(recording) { wide.sections[i].holds(recording) }
  } by {
    a_wider_section_holds_as_much(section, wide.sections[i], recording)
  }
}

proof fn a_wider_section_holds_as_much(narrow: Section, wide: Section, recording: Curve) {
  require overruns_are_lawful(), identical(wide.reference, narrow.reference)
  require narrow.tolerance.time <= wide.tolerance.time,
    narrow.tolerance.value <= wide.tolerance.value
  require narrow.holds(recording)

  claim wide.holds(recording)

  widening_widens_both_ceilings(narrow, wide)
  prove every stretch in recording.stretches {
    wide.holds_stretch(recording.samples_in(stretch))
  } by {
    spec samples = recording.samples_in(stretch)

    // The same argument serves for both edges.
    a_curve_stays_under_a_wider_ceiling(samples, narrow.upper, wide.upper)
    a_curve_stays_under_a_wider_ceiling(
      upside_down(samples),
      narrow.mirrored_lower,
      wide.mirrored_lower,
    )
  }
}

pub proof fn joining_hides_nothing_and_changes_no_verdict(
  reference: Curve,
  tolerance: Tolerance,
  steps: [Step],
  joining_time: F64,
  recording: Curve,
) {
  claim if Tube.new(reference, tolerance, steps) returns plain
      and Tube.new(reference, tolerance, steps, joining_time) returns tube
      and plain.check(recording) returns before
      and tube.check(recording) returns after {
    after.passes() == before.passes()
      and take_in(after.excursions, before.excursions)
      and after.excursions.size <= before.excursions.size
  }
}

pub proof fn a_longer_joining_time_never_gives_more_excursions(
  reference: Curve,
  tolerance: Tolerance,
  steps: [Step],
  shorter: F64,
  longer: F64,
  recording: Curve,
) {
  require shorter <= longer

  claim if Tube.new(reference, tolerance, steps, shorter) returns short
      and Tube.new(reference, tolerance, steps, longer) returns long
      and short.check(recording) returns before
      and long.check(recording) returns after {
    after.excursions.size <= before.excursions.size
  }

  // Both tubes join the same parts, and any two that the shorter time joins, the longer does too.
  if Tube.new(reference, tolerance, steps, shorter) returns tube
      and tube.excursions_of(recording) returns parts
      and reference.uncovered_time() returns unjudged
      and recording.uncovered_time() returns unrecorded {
    spec joining = Joining { time: shorter, unjudged, unrecorded }
    a_longer_time_makes_no_more_events(joining, longer, parts, parts.size)
  }
}
