// Signals, as samples with straight lines between them, except across a dropout.

part readings, uncovered, proofs/curve

import ./numbers { is_in_range, largest_number }
import ./spans { Span, are_apart, are_in_sequence }

pub data Sample { time: F64, value: F64 }

// Samples in time order. Samples that share a time are a jump, as simulators record an event.
pub type Curve {
  pub readonly samples: List<Sample>,  // Only the good readings.
  pub readonly stretches: List<Span>,  // The unbroken ones, with a dropout between each two.

  // From the first reading to the last, lost or good. It's none unless there's a good one.
  pub readonly logged: Span?,
}
  claim is_valid(@samples) and are_apart(@stretches)
  claim are_stretches_of(@stretches, @samples)
  claim (@logged is none) == @stretches.is_empty()
  claim every stretch in @stretches {
    @logged is some(span) and span.start <= stretch.start and stretch.end <= span.end
  }

// Each runs from one sample to another, and each sample is in one.
spec fn are_stretches_of(stretches: [Span], samples: [Sample]) -> Bool {
  (every stretch in stretches {
    (any sample in samples { sample.time == stretch.start })
      and any sample in samples { sample.time == stretch.end }
  })
    and every sample in samples {
      any stretch in stretches { stretch.has(sample.time) }
    }
}

pub spec fn is_valid(samples: [Sample]) -> Bool {
  (every sample in samples { is_in_range(sample.time) and is_in_range(sample.value) })
    and is_in_time_order(samples)
}

spec fn is_in_time_order(samples: [Sample]) -> Bool {
  every later in 0..samples.size {
    every earlier in 0..later { samples[earlier].time <= samples[later].time }
  }
}

// Returns the time from the first sample to the last, or none if there are no samples.
pub fn Curve.span(self) -> Span? {
  Span { start: (try @samples.first()).time, end: (try @samples.last()).time }
}

pub spec fn Curve.has_stretch(self, span: Span) -> Bool {
  any stretch in @stretches { identical(stretch, span) }
}

pub spec fn Curve.covers(self, time: F64) -> Bool {
  any stretch in @stretches { stretch.has(time) }
}

// This says more than that it covers each F64 in the span, since a dropout may be between two.
pub spec fn Curve.covers_all(self, span: Span) -> Bool {
  any stretch in @stretches { stretch.start <= span.start and span.end <= stretch.end }
}

// Returns the unbroken stretches that share any time with a span.
internal fn Curve.stretches_during(self, span: Span) -> [Span] {
  require span.start <= span.end

  claim are_apart(result)
  claim every each in result { each.meets(span) and @has_stretch(each) }

  claim every stretch in @stretches {
    if stretch.meets(span) {
      any each in result { identical(stretch, each) }
    }
  }

  first = @stretches.partition_point(stretch => stretch.end < span.start)
  end = @stretches.partition_point(stretch => stretch.start <= span.end)
  @stretches[first..end]
}

internal fn Curve.samples_in(self, stretch: Span) -> [Sample] {
  require stretch.start <= stretch.end

  claim is_valid(result) and if @has_stretch(stretch) { stretch.is_span_of(result) }
  claim every sample in @samples {
    if stretch.has(sample.time) {
      any each in result { identical(each, sample) }
    }
  }

  first = @samples.partition_point(sample => sample.time < stretch.start)
  end = @samples.partition_point(sample => sample.time <= stretch.end)
  @samples[first..end]
}

// Returns the curve upside down, so that code for its highs can also find its lows.
pub fn Curve.mirrored(self) -> Curve {
  claim result.is_mirror_of(self)

  Curve {
    samples: @samples.map(sample => Sample { time: sample.time, value: -sample.value }),
    stretches: @stretches,
    logged: @logged,
  }
}

pub spec fn Curve.is_mirror_of(self, other: Curve) -> Bool {
  identical(@samples[..], upside_down(other.samples)) and identical(@stretches, other.stretches)
}

pub spec fn upside_down(samples: [Sample]) -> [Sample] {
  samples.map(sample => Sample { ..sample, value: -sample.value })
}
