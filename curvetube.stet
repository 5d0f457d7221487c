// Compares a recorded signal with a reference, under tolerances in both time and value.

pub module

import ./ceiling
import ./curve { are_missing_from, is_uncovered_time_of }
import ./excursions { are_in_order }
import ./joining { Joining, are_made_of, are_separate_events, take_in }
import ./numbers { is_in_range }
import ./section { Section, a_section_holds_what_follows_it, keep_to }
import ./spans
import ./steps { measure }

pub type Sample = curve.Sample
pub type Span = spans.Span
pub type Curve = curve.Curve
pub type CurveError = curve.CurveError
pub type Tolerance = ceiling.Tolerance
pub type Side = excursions.Side
pub type Excursion = excursions.Excursion
pub type Step = steps.Step
pub type Response = steps.Response

// Every point that's within the tolerance of some point of the reference, in both time and value.
// Each unbroken stretch of the reference has a section of its own, and there's no tube in between.
pub type Tube {
  pub readonly span: Span,  // From the reference's first sample to its last.
  internal readonly sections: List<Section>,
  unjudged: List<Span>,
  marks: List<Mark>,
  pub readonly joining_time: F64?,

  // What the tube was made from, which only claims can read.
  pub readonly reference: ProofOnly<Curve>,
  pub readonly tolerance: ProofOnly<Tolerance>,
} where span.start <= span.end
  claim @tolerance.is_valid() and @span == @reference.span()
  claim @sections.size == @reference.stretches.size and every i, section in @sections {
    section.is_around(@reference, @reference.stretches[i], @tolerance)
  }
  claim is_uncovered_time_of(@unjudged, @reference)
  claim every mark in @marks { mark.reference.is_true_of(@reference, mark.step) }

pub spec fn Tube.marked(self) -> [Step] { @marks.map(mark => mark.step) }

data Mark { step: Step, reference: Response } where step.is_valid()

pub type TubeError =
  | empty_reference
  | invalid_tolerance
  | invalid_step(Int)
  | step_outside_reference(Int)
  | invalid_joining_time

pub TubeError is Shown {
  fn text(self) -> Text {
    match self {
      :empty_reference => "the reference has no samples"
      :invalid_tolerance => "each allowance has to be a number from 0 to 1e300"
      :invalid_step(index) => "the step at index {index} needs start < end, two different levels, "
        + "0 <= rise_from < rise_to <= 1 and 0 <= settling_band < 1"
      :step_outside_reference(index) => "the reference doesn't cover the step at index {index}"
      :invalid_joining_time => "the joining time has to be a number from 0 to 1e300"
    }
  }
}

// With a `joining_time`, a signal that comes back inside for no longer than that, and then leaves
// again on the same side, has one excursion.
//
// An empty reference is refused, since every recording would pass against it.
pub fn Tube.new(
  reference: Curve,
  tolerance: Tolerance,
  marked: [Step] = [],
  joining_time: F64? = none,
) -> Tube fails TubeError {
  claim if succeeds { result.span.is_span_of(reference.samples) }
  claim if succeeds {
    identical(result.reference, reference)
      and identical(result.tolerance, tolerance)
      and identical(result.marked(), marked)
      and identical(result.joining_time, joining_time)
  }

  // The joining time and the steps have no say in the tube's shape.
  claim if succeeds {
    identical(result.sections, sections_around(reference, tolerance))
      and identical(result.unjudged, reference.uncovered_time())
  }

  spec can_join = if joining_time is some(time) { 0 <= time <= 1e300 }
  claim succeeds
    == (reference.samples.size > 0
      and tolerance.is_valid()
      and can_join
      and every step in marked { step.is_valid() and step.is_covered_by(reference) })

  // This doesn't trust `is_valid`, which could refuse a fair allowance and still meet the above.
  claim if reference.samples.size > 0 and marked.is_empty() {
    succeeds == (0 <= tolerance.time <= 1e300 and 0 <= tolerance.value <= 1e300 and can_join)
  }

  span = reference.span() else fail :empty_reference
  if not tolerance.is_valid() { fail :invalid_tolerance }
  if joining_time is some(time) and not (time >= 0 and is_in_range(time)) {
    fail :invalid_joining_time
  }

  var marks = List<Mark>()
  for index, step in marked {
    if not step.is_valid() { fail :invalid_step(index) }
    response = measure(reference, step) else fail :step_outside_reference(index)
    marks.push(Mark { step, reference: response })
  }

  Tube {
    span,
    sections: sections_around(reference, tolerance),
    unjudged: reference.uncovered_time(),
    marks,
    joining_time,
    reference: proof_only(reference),
    tolerance: proof_only(tolerance),
  }
}

fn sections_around(reference: Curve, tolerance: Tolerance) -> List<Section> {
  proved require tolerance.is_valid()

  claim result.size == reference.stretches.size and every i, section in result {
    section.is_around(reference, reference.stretches[i], tolerance)
  }

  mirrored = reference.mirrored()
  reference.stretches.map(stretch => Section(reference, mirrored, stretch, tolerance))
}

// The values that a tube allows at one time, including both ends.
pub data Band { low: F64, high: F64 }

// Returns the tube's edges, as for a plot, or none outside the reference or in one of its dropouts.
pub fn Tube.band_at(self, time: F64) -> Band? {
  claim (result is not none) == @reference.covers(time)

  section = try @sections.get(@sections.partition_point(each => each.span.end < time))
  if not (section.span.start <= time) { return none }
  Band { low: -section.mirrored_lower.value_at(time), high: section.upper.value_at(time) }
}

pub data Report {
  excursions: List<Excursion>,  // In time order. One may end just as the next starts.
  missing: List<Span>,  // What the reference covers and the recording doesn't, in time order.
  unjudged: List<Span> = [],  // The reference's dropouts and lost ends, in time order.
  steps: List<StepReport>,  // In the order they were marked.
}

// `recording` is none if any of the step's time is missing.
pub data StepReport { step: Step, reference: Response, recording: Response? }

// Unjudged time doesn't count here, and nor do the steps, which are only measured.
pub fn Report.passes(self) -> Bool { @excursions.is_empty() and @missing.is_empty() }

// Says whether a recording is inside, for all of the time that it shares with the tube.
pub spec fn Tube.holds(self, recording: Curve) -> Bool {
  every section in @sections { section.holds(recording) }
}

// Any part of the recording that the reference doesn't cover isn't judged.
pub fn Tube.check(self, recording: Curve) -> Report {
  claim are_in_order(result.excursions)
  claim result.excursions.is_empty() == @holds(recording)
  claim if every section in @sections { section.is_followed_by(recording) } {
    result.excursions.is_empty()
  } by {
    prove every section in @sections { section.holds(recording) } by {
      a_section_holds_what_follows_it(section, recording)
    }
  }

  claim every section in @sections { section.has_reported(recording.samples, result.excursions) }
  claim keep_to(result.excursions, @reference) and keep_to(result.excursions, recording)
  claim identical(result.excursions, @joined(@excursions_of(recording), recording))
  claim if @joining_time is some(time) {
    are_made_of(result.excursions, @excursions_of(recording), time)
      and are_separate_events(result.excursions, time, @reference, recording)
  }

  claim are_missing_from(result.missing, @reference.stretches, recording)
  claim is_uncovered_time_of(result.unjudged, @reference)
  claim every time: F64 {
    if @reference.covers(time) and not recording.covers(time) { not result.passes() }
  }

  claim identical(result.steps.map(each => each.step), @marked())
  claim every each in result.steps {
    each.reference.is_true_of(@reference, each.step)
      and (each.recording is not none) == each.step.is_covered_by(recording)
      and if each.recording is some(response) { response.is_true_of(recording, each.step) }
  }

  Report {
    excursions: @joined(@excursions_of(recording), recording),
    missing: @missing_in(recording),
    unjudged: @unjudged,
    steps: @marks.map(mark => StepReport {
      step: mark.step,
      reference: mark.reference,
      recording: measure(recording, mark.step),
    }),
  }
}

// Returns the excursions as they are before any are joined.
internal fn Tube.excursions_of(self, recording: Curve) -> List<Excursion> {
  claim are_in_order(result)
  claim result.is_empty() == @holds(recording)
  claim every section in @sections { section.has_reported(recording.samples, result) }
  claim keep_to(result, @reference) and keep_to(result, recording)

  mirrored = recording.mirrored()
  var found = List<Excursion>()
  for i, section in @sections {
    invariant are_in_order(found) and keep_to(found, @reference) and keep_to(found, recording)
    invariant every each in found { i > 0 and each.end <= @sections[i - 1].span.end }

    // The sections so far have all been judged.
    invariant found.is_empty() == every j in 0..i { @sections[j].holds(recording) }

    // Each sample that's outside one of them is in an excursion.
    invariant every j in 0..i { @sections[j].has_reported(recording.samples, found) }

    found.append(section.excursions_of(recording, mirrored))
  }

  found
}

fn Tube.joined(self, take parts: List<Excursion>, recording: Curve) -> List<Excursion> {
  proved require are_in_order(parts), keep_to(parts, @reference), keep_to(parts, recording)

  claim are_in_order(result) and result.is_empty() == (old parts).is_empty()
  claim take_in(result, old parts)
  claim if @joining_time is some(time) {
    are_made_of(result, old parts, time)
      and are_separate_events(result, time, @reference, recording)
  }

  claim keep_to(result, @reference) and keep_to(result, recording)

  time = @joining_time else return parts
  unrecorded = recording.uncovered_time()
  Joining { time, unjudged: @unjudged, unrecorded }.join(parts)
}

fn Tube.missing_in(self, recording: Curve) -> List<Span> {
  claim are_missing_from(result, @reference.stretches, recording)

  spec stretches = @reference.stretches
  var missing = List<Span>()
  for i, section in @sections {
    invariant are_missing_from(missing, stretches[..i], recording)

    missing.append(recording.missing_from(section.span))
  }

  missing
}
