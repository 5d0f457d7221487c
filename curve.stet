// Signals, as samples that are joined by straight lines.

// The limit leaves room to add and subtract a few numbers without overflowing an F64.
const largest_number = 1e300

pub fn is_in_range(number: F64) -> Bool { -largest_number <= number <= largest_number }

pub proof fn differences_are_finite(a: F64, b: F64) {
  claim if is_in_range(a) and is_in_range(b) { (b - a).is_finite() }

  if is_in_range(a) and is_in_range(b) {
    // Rounding keeps the order of two differences, so each number is pushed to its limit in turn.
    prove -largest_number - a <= b - a <= largest_number - a
    prove -largest_number - largest_number <= -largest_number - a
    prove largest_number - a <= largest_number - (-largest_number)
  }
}

pub data Sample { time: F64, value: F64 }

// The time from `start` to `end`, which may be a single instant.
pub data Span { start: F64, end: F64 }

// Samples in time order. Samples that share a time are a jump, as simulators record an event.
pub type Curve { pub readonly samples: List<Sample> }
  claim is_valid(@samples)

pub spec fn is_valid(samples: [Sample]) -> Bool {
  (every sample in samples { is_in_range(sample.time) and is_in_range(sample.value) })
    and is_in_time_order(samples)
}

spec fn is_in_time_order(samples: [Sample]) -> Bool {
  every later in 0..samples.size {
    every earlier in 0..later { samples[earlier].time <= samples[later].time }
  }
}

pub type CurveError = out_of_range(Int) | out_of_order(Int) | different_lengths

pub CurveError is Shown {
  fn text(self) -> Text {
    match self {
      :out_of_range(index) => "the sample at index {index} is NaN, infinite or beyond ±1e300"
      :out_of_order(index) => "the sample at index {index} is earlier than the one before it"
      :different_lengths => "there aren't as many values as times"
    }
  }
}

// Samples that are out of order are refused and not sorted, since a clock that was reset would
// otherwise weave two runs into one.
pub fn Curve.new(take samples: List<Sample>) -> Curve fails CurveError {
  claim succeeds == is_valid(old samples)
  claim if succeeds { identical(result.samples, old samples) }

  for index, sample in samples {
    if not is_in_range(sample.time) or not is_in_range(sample.value) { fail :out_of_range(index) }
    if index > 0 and sample.time < samples[index - 1].time { fail :out_of_order(index) }
  }

  Curve { samples }
}

pub fn Curve.from_columns(times: [F64], values: [F64]) -> Curve fails CurveError {
  claim succeeds == (times.size == values.size and is_valid(paired(times, values)))
  claim if succeeds { identical(result.samples[..], paired(times, values)) }

  if times.size != values.size { fail :different_lengths }
  Curve.new(List.filled_by(times.size, i => Sample { time: times[i], value: values[i] }))
}

spec fn paired(times: [F64], values: [F64]) -> [Sample] {
  range_list(0, min(times.size, values.size)).map(i => Sample { time: times[i], value: values[i] })
}

// Returns the time from the first sample to the last, or none if there are no samples.
pub fn Curve.span(self) -> Span? {
  Span { start: (try @samples.first()).time, end: (try @samples.last()).time }
}

pub spec fn Span.has(self, time: F64) -> Bool { @start <= time <= @end }

pub spec fn Curve.covers(self, time: F64) -> Bool {
  @samples.size > 0 and @samples[0].time <= time <= @samples[@samples.size - 1].time
}

// Returns the parts of `wanted` that are before the first sample or after the last, in time order.
pub fn Curve.missing_from(self, wanted: Span) -> List<Span> {
  require wanted.start <= wanted.end

  claim result.is_empty() == (@covers(wanted.start) and @covers(wanted.end))
  claim every time: F64 {
    if wanted.has(time) and not @covers(time) {
      any span in result { span.has(time) }
    }
  }

  claim every span in result { wanted.start <= span.start <= span.end <= wanted.end }
  claim every span in result {
    every time: F64 {
      if span.start < time < span.end { not @covers(time) }
    }
  }

  recorded = @span() else return [wanted]
  var missing = List<Span>()
  if wanted.start < recorded.start {
    missing.push(Span { start: wanted.start, end: min(recorded.start, wanted.end) })
  }

  if recorded.end < wanted.end {
    missing.push(Span { start: max(recorded.end, wanted.start), end: wanted.end })
  }

  missing
}

// Returns the curve upside down, so that code for its highs can also find its lows.
pub fn Curve.mirrored(self) -> Curve {
  claim identical(result.samples[..], upside_down(@samples))

  Curve { samples: @samples.map(sample => Sample { time: sample.time, value: -sample.value }) }
}

pub spec fn upside_down(samples: [Sample]) -> [Sample] {
  samples.map(sample => Sample { ..sample, value: -sample.value })
}
