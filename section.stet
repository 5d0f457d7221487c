// The part of a tube that's around one unbroken stretch of its reference.

part proofs/section

import ./ceiling { Ceiling, Tolerance }
import ./curve { Curve, Sample, a_mirror_has_the_same_stretches, is_valid, upside_down }
import ./excursions { Excursion, are_in_order, are_within, is_reported }
import ./proofs/verdict { samples_in_their_boxes_stay_under, stays_under }
import ./spans { Span }
import ./sweep { find_excursions }

pub type Section {
  pub readonly span: Span,
  pub readonly upper: Ceiling,
  pub readonly mirrored_lower: Ceiling,

  // What it was made from, which only claims can read.
  pub readonly reference: ProofOnly<List<Sample>>,
  pub readonly tolerance: ProofOnly<Tolerance>,
} where span.start <= span.end
  claim @tolerance.is_valid() and is_valid(@reference) and @span.is_span_of(@reference)
  claim @upper.is_over(@reference, @tolerance)
  claim @mirrored_lower.is_over(upside_down(@reference), @tolerance)

// `mirrored` is the reference upside down, which all of its sections share.
pub fn Section.new(
  reference: Curve,
  mirrored: Curve,
  stretch: Span,
  tolerance: Tolerance,
) -> Section {
  proved require tolerance.is_valid(), mirrored.is_mirror_of(reference)
  proved require reference.has_stretch(stretch)

  claim result.is_around(reference, stretch, tolerance)

  samples = reference.samples_in(stretch)
  proof a_mirror_has_the_same_stretches(reference, mirrored, stretch)
  Section {
    span: stretch,
    upper: Ceiling(samples, tolerance),
    mirrored_lower: Ceiling(mirrored.samples_in(stretch), tolerance),
    reference: proof_only(samples),
    tolerance: proof_only(tolerance),
  }
}

pub spec fn Section.is_around(self, reference: Curve, stretch: Span, tolerance: Tolerance) -> Bool {
  identical(@span, stretch)
    and identical(@reference[..], reference.samples_in(stretch))
    and identical(@tolerance, tolerance)
}

// Says whether a recording is inside, for all of the time that it shares with the section.
pub spec fn Section.holds(self, recording: Curve) -> Bool {
  every stretch in recording.stretches { @holds_stretch(recording.samples_in(stretch)) }
}

pub spec fn Section.holds_stretch(self, samples: [Sample]) -> Bool {
  opaque

  stays_under(@upper, samples) and stays_under(@mirrored_lower, upside_down(samples))
}

// Says whether each sample that's outside the section is in an excursion, and so fails.
pub spec fn Section.has_reported(self, samples: [Sample], excursions: [Excursion]) -> Bool {
  every sample in samples {
    if @span.has(sample.time) {
      (if @upper.is_under(sample) { is_reported(excursions, sample.time, :above) })
        and if @mirrored_lower.is_under(Sample { ..sample, value: -sample.value }) {
          is_reported(excursions, sample.time, :below)
        }
    }
  }
}

// Says whether each stretch that shares time with the section follows it, sample for sample.
pub spec fn Section.is_followed_by(self, recording: Curve) -> Bool {
  every stretch in recording.stretches {
    if stretch.meets(@span) {
      is_near(recording.samples_in(stretch), @reference, @tolerance)
    }
  }
}

// Says whether each sample is within both allowances of the reference's sample at the same index.
pub spec fn is_near(samples: [Sample], reference: [Sample], tolerance: Tolerance) -> Bool {
  samples.size == reference.size and every i, sample in samples {
    reference[i].time - tolerance.time <= sample.time <= reference[i].time + tolerance.time
      and sample.value <= reference[i].value + tolerance.value
      and -sample.value <= -reference[i].value + tolerance.value
  }
}

// Says whether each excursion is within one unbroken stretch of a curve.
pub spec fn keep_to(excursions: [Excursion], curve: Curve) -> Bool {
  every each in excursions { curve.covers_all(Span { start: each.start, end: each.end }) }
}

// `mirrored` is the recording upside down, which is made once for all of a tube's sections.
pub fn Section.excursions_of(self, recording: Curve, mirrored: Curve) -> List<Excursion> {
  proved require mirrored.is_mirror_of(recording)

  claim are_in_order(result) and are_within(result, @span) and keep_to(result, recording)
  claim result.is_empty() == @holds(recording)
  claim @has_reported(recording.samples, result)

  stretches = recording.stretches_during(@span)
  var found = List<Excursion>()
  for i, stretch in stretches {
    invariant every each in found { i > 0 and each.end <= stretches[i - 1].end }
    invariant found.is_empty()
      == every j in 0..i { @holds_stretch(recording.samples_in(stretches[j])) }
    invariant every j in 0..i { @has_reported(recording.samples_in(stretches[j]), found) }

    found.append(@excursions_during(stretch, recording, mirrored))
  }

  prove every stretch in recording.stretches {
    if not stretch.meets(@span) { @holds_stretch(recording.samples_in(stretch)) }
  } by {
    a_section_holds_what_it_never_meets(self, recording.samples_in(stretch), stretch)
  }

  prove every sample in recording.samples {
    if @span.has(sample.time) {
      any stretch in stretches { stretch.has(sample.time) }
    }
  }

  found
}

fn Section.excursions_during(
  self,
  stretch: Span,
  recording: Curve,
  mirrored: Curve,
) -> List<Excursion> {
  proved require mirrored.is_mirror_of(recording),
    recording.has_stretch(stretch),
    stretch.meets(@span)

  claim are_in_order(result) and are_within(result, @span) and are_within(result, stretch)
  claim result.is_empty() == @holds_stretch(recording.samples_in(stretch))
  claim @has_reported(recording.samples_in(stretch), result)

  shared = Span { start: max(@span.start, stretch.start), end: min(@span.end, stretch.end) }
  (samples, flipped) = (recording.samples_in(stretch), mirrored.samples_in(stretch))
  proof a_mirror_has_the_same_stretches(recording, mirrored, stretch)
  prove every i, sample in samples {
    identical(flipped[i], Sample { ..sample, value: -sample.value })
  }

  find_excursions(@upper, @mirrored_lower, samples, flipped, shared)
}
