// Spans of time, and the terms that claims use for them.

import ./curve { Sample }

// The time from `start` to `end`, which may be a single instant.
pub data Span { start: F64, end: F64 }

pub spec fn Span.has(self, time: F64) -> Bool { @start <= time <= @end }

pub spec fn Span.meets(self, other: Span) -> Bool { @start <= other.end and other.start <= @end }

pub spec fn Span.is_span_of(self, samples: [Sample]) -> Bool {
  samples.size > 0 and samples[0].time == @start and samples[samples.size - 1].time == @end
}

// They're in time order, with some time between each two.
pub spec fn are_apart(spans: [Span]) -> Bool {
  (every span in spans { span.start <= span.end }) and every later in 0..spans.size {
    every earlier in 0..later { spans[earlier].end < spans[later].start }
  }
}

// They're in time order, and one may end just as the next starts.
pub spec fn are_in_sequence(spans: [Span]) -> Bool {
  every later in 0..spans.size {
    every earlier in 0..later { spans[earlier].end <= spans[later].start }
  }
}
