// Compares a recorded signal with a reference, under tolerances in both time and value.

pub module

import ./ceiling { Ceiling }
import ./curve { are_in_sequence, upside_down }
import ./excursions { are_in_order, find_excursions, is_reported }
import ./steps { measure }
import ./verdict { samples_in_their_boxes_stay_under, stays_under }

pub type Sample = curve.Sample
pub type Span = curve.Span
pub type Curve = curve.Curve
pub type CurveError = curve.CurveError
pub type Tolerance = ceiling.Tolerance
pub type Side = excursions.Side
pub type Excursion = excursions.Excursion
pub type Step = steps.Step
pub type Response = steps.Response

// Every point that's within the tolerance of some point of the reference, in both time and value,
// from the reference's first sample to its last.
pub type Tube {
  pub readonly span: Span,
  internal readonly upper: Ceiling,
  internal readonly mirrored_lower: Ceiling,
  marks: List<Mark>,

  // What the tube was made from, which only claims can read.
  pub readonly reference: ProofOnly<Curve>,
  pub readonly tolerance: ProofOnly<Tolerance>,
} where span.start <= span.end
  claim @tolerance.is_valid() and @span == @reference.span()
  claim @upper.is_over(@reference.samples, @tolerance)
  claim @mirrored_lower.is_over(upside_down(@reference.samples), @tolerance)
  claim every mark in @marks { mark.reference.is_true_of(@reference, mark.step) }

pub spec fn Tube.marked(self) -> [Step] { @marks.map(mark => mark.step) }

data Mark { step: Step, reference: Response } where step.is_valid()

pub type TubeError =
  | empty_reference
  | invalid_tolerance
  | invalid_step(Int)
  | step_outside_reference(Int)

pub TubeError is Shown {
  fn text(self) -> Text {
    match self {
      :empty_reference => "the reference has no samples"
      :invalid_tolerance => "each allowance has to be a number from 0 to 1e300"
      :invalid_step(index) => "the step at index {index} needs start < end, two different levels, "
        + "0 <= rise_from < rise_to <= 1 and 0 <= settling_band < 1"
      :step_outside_reference(index) => "the reference doesn't cover the step at index {index}"
    }
  }
}

// An empty reference is refused, since every recording would pass against it.
pub fn Tube.new(reference: Curve, tolerance: Tolerance, marked: [Step] = []) -> Tube
    fails TubeError {
  claim if succeeds {
    every time: F64 { result.span.has(time) == reference.covers(time) }
  }

  claim if succeeds {
    identical(result.reference, reference)
      and identical(result.tolerance, tolerance)
      and identical(result.marked(), marked)
  }

  claim succeeds
    == (reference.samples.size > 0
      and tolerance.is_valid()
      and every step in marked { step.is_valid() and step.is_covered_by(reference) })

  // This doesn't trust `is_valid`, which could refuse a fair allowance and still meet the above.
  claim if reference.samples.size > 0 and marked.is_empty() {
    succeeds == (0 <= tolerance.time <= 1e300 and 0 <= tolerance.value <= 1e300)
  }

  span = reference.span() else fail :empty_reference
  if not tolerance.is_valid() { fail :invalid_tolerance }

  var marks = List<Mark>()
  for index, step in marked {
    if not step.is_valid() { fail :invalid_step(index) }
    response = measure(reference, step) else fail :step_outside_reference(index)
    marks.push(Mark { step, reference: response })
  }

  Tube {
    span,
    upper: Ceiling(reference.samples, tolerance),
    mirrored_lower: Ceiling(reference.mirrored().samples, tolerance),
    marks,
    reference: proof_only(reference),
    tolerance: proof_only(tolerance),
  }
}

// The values that a tube allows at one time, including both ends.
pub data Band { low: F64, high: F64 }

// Returns the tube's edges, as for a plot, or none outside the reference's span.
pub fn Tube.band_at(self, time: F64) -> Band? {
  if not (@span.start <= time <= @span.end) { return none }
  Band { low: -@mirrored_lower.value_at(time), high: @upper.value_at(time) }
}

pub data Report {
  excursions: List<Excursion>,  // In time order. One may end just as the next starts.
  missing: List<Span>,          // The parts of the tube's span that the recording doesn't cover.
  steps: List<StepReport>,      // In the order they were marked.
}

// `recording` is none if any of the step's time is missing.
pub data StepReport { step: Step, reference: Response, recording: Response? }

// The steps are only measured, and don't count here.
pub fn Report.passes(self) -> Bool { @excursions.is_empty() and @missing.is_empty() }

// Says whether a recording is inside, for all of the time that it shares with the tube.
pub spec fn Tube.holds(self, recording: Curve) -> Bool {
  every stretch in recording.stretches {
    stays_under(@upper, recording.samples_in(stretch))
      and stays_under(@mirrored_lower, upside_down(recording.samples_in(stretch)))
  }
}

// Says whether each sample that's outside the tube is in an excursion, and so fails.
pub spec fn Tube.has_reported(self, recording: Curve, excursions: [Excursion]) -> Bool {
  (every sample in recording.samples {
    if @span.has(sample.time) and @upper.is_under(sample) {
      is_reported(excursions, sample.time, :above)
    }
  })
    and every sample in upside_down(recording.samples) {
      if @span.has(sample.time) and @mirrored_lower.is_under(sample) {
        is_reported(excursions, sample.time, :below)
      }
    }
}

// Says whether each excursion is in time that both the tube and the recording cover.
pub spec fn Tube.keeps_to_shared_time(self, recording: Curve, excursions: [Excursion]) -> Bool {
  every each in excursions {
    @span.has(each.start)
      and @span.has(each.end)
      and recording.covers_all(Span { start: each.start, end: each.end })
  }
}

// Says whether each sample is within both allowances of the reference's sample at the same index.
pub spec fn is_near(samples: [Sample], reference: [Sample], tolerance: Tolerance) -> Bool {
  samples.size == reference.size and every i, sample in samples {
    reference[i].time - tolerance.time <= sample.time <= reference[i].time + tolerance.time
      and sample.value <= reference[i].value + tolerance.value
      and -sample.value <= -reference[i].value + tolerance.value
  }
}

// Any part of the recording that's before or after the tube's span isn't judged.
pub fn Tube.check(self, recording: Curve) -> Report {
  claim are_in_order(result.excursions)
  claim result.excursions.is_empty() == @holds(recording)
  claim if recording.stretches.size == 1
      and is_near(recording.samples, @reference.samples, @tolerance) {
    result.excursions.is_empty()
  } by {
    samples_in_their_boxes_stay_under(@upper, recording.samples)
    samples_in_their_boxes_stay_under(@mirrored_lower, upside_down(recording.samples))
  }

  claim @has_reported(recording, result.excursions)
  claim @keeps_to_shared_time(recording, result.excursions)
  claim every span in result.missing { @span.start <= span.start <= span.end <= @span.end }
  claim every time: F64 {
    if @span.has(time) and not recording.covers(time) {
      not result.passes() and any span in result.missing { span.has(time) }
    }
  }

  claim every span in result.missing {
    every time: F64 {
      if span.start < time < span.end { not recording.covers(time) }
    }
  }

  claim result.missing.is_empty() == recording.covers_all(@span)
  claim are_in_sequence(result.missing)

  claim identical(result.steps.map(each => each.step), @marked())
  claim every each in result.steps {
    each.reference.is_true_of(@reference, each.step)
      and (each.recording is not none) == each.step.is_covered_by(recording)
      and if each.recording is some(response) { response.is_true_of(recording, each.step) }
  }

  Report {
    excursions: @excursions_of(recording),
    missing: recording.missing_from(@span),
    steps: @marks.map(mark => StepReport {
      step: mark.step,
      reference: mark.reference,
      recording: measure(recording, mark.step),
    }),
  }
}

fn Tube.excursions_of(self, recording: Curve) -> List<Excursion> {
  claim are_in_order(result)
  claim result.is_empty() == @holds(recording)
  claim @has_reported(recording, result)
  claim @keeps_to_shared_time(recording, result)

  mirrored = recording.mirrored()
  var found = List<Excursion>()
  for stretch in recording.stretches_during(@span) {
    shared = Span { start: max(@span.start, stretch.start), end: min(@span.end, stretch.end) }
    (samples, flipped) = (recording.samples_in(stretch), mirrored.samples_in(stretch))
    found.append(find_excursions(@upper, @mirrored_lower, samples, flipped, shared))
  }

  found
}
