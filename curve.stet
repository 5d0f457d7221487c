// Signals, as samples with straight lines between them, except across a dropout.

part proofs/curve

import ./numbers { is_in_range, largest_number }
import ./spans { Span, are_apart, are_in_sequence }

pub data Sample { time: F64, value: F64 }

// Samples in time order. Samples that share a time are a jump, as simulators record an event.
pub type Curve {
  pub readonly samples: List<Sample>,  // Only the good readings.
  pub readonly stretches: List<Span>,  // The unbroken ones, with a dropout between each two.

  // From the first reading to the last, lost or good. It's none unless there's a good one.
  pub readonly logged: Span?,
}
  claim is_valid(@samples) and are_apart(@stretches)
  claim are_stretches_of(@stretches, @samples)
  claim (@logged is none) == @stretches.is_empty()
  claim every stretch in @stretches {
    @logged is some(span) and span.start <= stretch.start and stretch.end <= span.end
  }

// Each runs from one sample to another, and each sample is in one.
spec fn are_stretches_of(stretches: [Span], samples: [Sample]) -> Bool {
  (every stretch in stretches {
    (any sample in samples { sample.time == stretch.start })
      and any sample in samples { sample.time == stretch.end }
  })
    and every sample in samples {
      any stretch in stretches { stretch.has(sample.time) }
    }
}

pub spec fn is_valid(samples: [Sample]) -> Bool {
  (every sample in samples { is_in_range(sample.time) and is_in_range(sample.value) })
    and is_in_time_order(samples)
}

spec fn is_in_time_order(samples: [Sample]) -> Bool {
  every later in 0..samples.size {
    every earlier in 0..later { samples[earlier].time <= samples[later].time }
  }
}

pub type CurveError = out_of_range(Int) | out_of_order(Int) | different_lengths | invalid_pause

pub CurveError is Shown {
  fn text(self) -> Text {
    match self {
      :out_of_range(index) => "the sample at index {index} is NaN, infinite or beyond ±1e300"
      :out_of_order(index) => "the sample at index {index} is earlier than the one before it"
      :different_lengths => "there aren't as many values as times"
      :invalid_pause => "the longest pause has to be a number from 0 to 1e300"
    }
  }
}

// With `nan_is_lost`, a NaN value marks a lost reading. There's a dropout between two good readings
// that have a lost one between them, or are more than `longest_pause` apart.
//
// Readings that are out of order are refused and not sorted, since a clock that was reset would
// otherwise weave two runs into one.
pub fn Curve.new(
  take samples: List<Sample>,
  nan_is_lost: Bool = false,
  longest_pause: F64? = none,
) -> Curve fails CurveError {
  claim succeeds == are_acceptable(old samples, nan_is_lost, longest_pause)
  claim if succeeds { result.is_made_from(old samples, longest_pause) }

  if longest_pause is some(pause) and not (0 <= pause <= largest_number) { fail :invalid_pause }
  for index, sample in samples {
    has_valid_value = is_in_range(sample.value) or (nan_is_lost and sample.is_lost())
    if not is_in_range(sample.time) or not has_valid_value { fail :out_of_range(index) }
    if index > 0 and sample.time < samples[index - 1].time { fail :out_of_order(index) }
  }

  if samples.all(sample => sample.is_lost()) {
    return Curve { samples: [], stretches: [], logged: none }
  }

  logged = Span { start: samples[0].time, end: samples[samples.size - 1].time }

  // Nothing can break this curve, which saves going over it again.
  if not nan_is_lost and longest_pause is none {
    return Curve { samples, stretches: [logged], logged }
  }

  stretches = find_stretches(samples, longest_pause)
  samples.retain(sample => not sample.is_lost())
  Curve { samples, stretches, logged }
}

pub fn Curve.from_columns(
  times: [F64],
  values: [F64],
  nan_is_lost: Bool = false,
  longest_pause: F64? = none,
) -> Curve fails CurveError {
  claim succeeds
    == (times.size == values.size
      and are_acceptable(paired(times, values), nan_is_lost, longest_pause))

  claim if succeeds { result.is_made_from(paired(times, values), longest_pause) }

  if times.size != values.size { fail :different_lengths }
  readings = List.filled_by(times.size, i => Sample { time: times[i], value: values[i] })
  Curve.new(readings, nan_is_lost, longest_pause)
}

fn Sample.is_lost(self) -> Bool { @value.is_nan() }

fn find_stretches(readings: [Sample], longest_pause: F64?) -> List<Span> {
  proved require are_acceptable(readings, true, longest_pause)

  claim are_stretches_up_to(result, readings, readings.size)
  claim has_right_lines_up_to(result, readings, longest_pause, readings.size)

  longest = longest_pause else F64.infinity()
  var stretches = List<Span>()
  for index, reading in readings {
    invariant are_stretches_up_to(stretches, readings, index)
    invariant has_right_lines_up_to(stretches, readings, longest_pause, index)
    invariant every stretch in stretches { index > 0 and stretch.end <= readings[index - 1].time }
    invariant if index > 0 and not readings[index - 1].is_lost() {
      stretches.size > 0 and stretches[stretches.size - 1].end == readings[index - 1].time
    }

    if reading.is_lost() { continue }
    if edit stretches.last() is some(stretch) {
      pause = reading.time - stretch.end
      if reading.time == stretch.end or (not readings[index - 1].is_lost() and pause <= longest) {
        stretch.end = reading.time
        continue
      }
    }

    stretches.push(Span { start: reading.time, end: reading.time })
  }

  stretches
}

spec fn are_acceptable(readings: [Sample], nan_is_lost: Bool, longest_pause: F64?) -> Bool {
  (if longest_pause is some(pause) { 0 <= pause <= 1e300 })
    and is_in_time_order(readings)
    and every reading in readings {
      is_in_range(reading.time)
        and (is_in_range(reading.value) or (nan_is_lost and reading.value.is_nan()))
    }
}

// It has just the good readings, and a line between just the neighbors that should have one.
spec fn Curve.is_made_from(self, readings: [Sample], longest_pause: F64?) -> Bool {
  identical(@samples[..], readings.filter(reading => not reading.value.is_nan()))
    and (if @samples.size > 0 { @logged is some(span) and span.is_span_of(readings) })
    and every i in 1..readings.size {
      if readings[i - 1].time < readings[i].time {
        @covers_all(Span { start: readings[i - 1].time, end: readings[i].time })
          == have_line_between(readings[i - 1], readings[i], longest_pause)
      }
    }
}

spec fn have_line_between(earlier: Sample, later: Sample, longest_pause: F64?) -> Bool {
  not earlier.value.is_nan()
    and not later.value.is_nan()
    and if longest_pause is some(longest) { later.time - earlier.time <= longest }
}

spec fn paired(times: [F64], values: [F64]) -> [Sample] {
  range_list(0, min(times.size, values.size)).map(i => Sample { time: times[i], value: values[i] })
}

// Returns the time from the first sample to the last, or none if there are no samples.
pub fn Curve.span(self) -> Span? {
  Span { start: (try @samples.first()).time, end: (try @samples.last()).time }
}

// Returns the dropouts in time order. Each is the time strictly between its span's two ends.
pub fn Curve.dropouts(self) -> List<Span> {
  claim are_gaps_between(result, @stretches)

  if @stretches.is_empty() { return [] }
  List.filled_by(@stretches.size - 1, i => Span {
    start: @stretches[i].end,
    end: @stretches[i + 1].start,
  })
}

// Returns the dropouts, with any time that's lost before the first good reading or after the last.
internal fn Curve.lost_time(self) -> List<Span> {
  claim @has_lost_just(result)

  logged = @logged else return []
  @missing_from(logged)
}

// Says whether the spans are the time that's logged and not covered, with one for each dropout.
pub spec fn Curve.has_lost_just(self, spans: [Span]) -> Bool {
  logged = @logged else return spans.is_empty()
  are_in_sequence(spans)
    and (every span in spans { logged.start <= span.start < span.end <= logged.end })
    and has_gaps_between(spans, @stretches)
    and (every time: F64 {
      if logged.has(time) and not @covers(time) {
        any span in spans { span.has(time) }
      }
    })
    and every span in spans {
      every time: F64 {
        if span.start < time < span.end { not @covers(time) }
      }
    }
}

spec fn has_gaps_between(gaps: [Span], spans: [Span]) -> Bool {
  every i in 1..spans.size {
    any gap in gaps { gap.start == spans[i - 1].end and gap.end == spans[i].start }
  }
}

pub spec fn are_gaps_between(gaps: [Span], spans: [Span]) -> Bool {
  gaps.size == max(spans.size - 1, 0)
    and every i, gap in gaps { gap.start == spans[i].end and gap.end == spans[i + 1].start }
}

pub spec fn Curve.has_stretch(self, span: Span) -> Bool {
  any stretch in @stretches { identical(stretch, span) }
}

pub spec fn Curve.covers(self, time: F64) -> Bool {
  any stretch in @stretches { stretch.has(time) }
}

// This says more than that it covers each F64 in the span, since a dropout may be between two.
pub spec fn Curve.covers_all(self, span: Span) -> Bool {
  any stretch in @stretches { stretch.start <= span.start and span.end <= stretch.end }
}

// Returns the unbroken stretches that share any time with a span.
internal fn Curve.stretches_during(self, span: Span) -> [Span] {
  require span.start <= span.end

  claim are_apart(result)
  claim every each in result { each.meets(span) and @has_stretch(each) }

  claim every stretch in @stretches {
    if stretch.meets(span) {
      any each in result { identical(stretch, each) }
    }
  }

  first = @stretches.partition_point(stretch => stretch.end < span.start)
  end = @stretches.partition_point(stretch => stretch.start <= span.end)
  @stretches[first..end]
}

internal fn Curve.samples_in(self, stretch: Span) -> [Sample] {
  require stretch.start <= stretch.end

  claim is_valid(result) and if @has_stretch(stretch) { stretch.is_span_of(result) }
  claim every sample in @samples {
    if stretch.has(sample.time) {
      any each in result { identical(each, sample) }
    }
  }

  first = @samples.partition_point(sample => sample.time < stretch.start)
  end = @samples.partition_point(sample => sample.time <= stretch.end)
  @samples[first..end]
}

// Returns the parts of `wanted` that are before the first sample, in a dropout or after the last
// sample, in time order.
pub fn Curve.missing_from(self, wanted: Span) -> List<Span> {
  require wanted.start <= wanted.end

  claim result.is_empty() == @covers_all(wanted)
  claim every time: F64 {
    if wanted.has(time) and not @covers(time) {
      any span in result { span.has(time) }
    }
  }

  claim are_in_sequence(result)
  claim every span in result { wanted.start <= span.start <= span.end <= wanted.end }
  claim every span in result {
    every time: F64 {
      if span.start < time < span.end { not @covers(time) }
    }
  }

  claim has_gaps_between(result, @stretches_during(wanted))
  claim every span in result {
    span.start < span.end or @stretches_during(wanted).is_empty()
  }

  recorded = @stretches_during(wanted)
  if recorded.is_empty() { return [wanted] }

  var missing = List<Span>(), start = wanted.start
  for i, stretch in recorded {
    invariant start == if i == 0 { wanted.start } else { recorded[i - 1].end }
    invariant has_gaps_between(missing, recorded[..i])
    invariant if i == 0 {
      missing.is_empty()
    } else {
      missing.is_empty() == (i == 1 and recorded[0].start <= wanted.start)
    }

    invariant every time: F64 {
      if i > 0 and wanted.start <= time <= start and not @covers(time) {
        any span in missing { span.has(time) }
      }
    }

    if start < stretch.start { missing.push(Span { start, end: stretch.start }) }
    start = stretch.end
  }

  if start < wanted.end { missing.push(Span { start, end: wanted.end }) }
  missing
}

// Returns the curve upside down, so that code for its highs can also find its lows.
pub fn Curve.mirrored(self) -> Curve {
  claim result.is_mirror_of(self)

  Curve {
    samples: @samples.map(sample => Sample { time: sample.time, value: -sample.value }),
    stretches: @stretches,
    logged: @logged,
  }
}

pub spec fn Curve.is_mirror_of(self, other: Curve) -> Bool {
  identical(@samples[..], upside_down(other.samples)) and identical(@stretches, other.stretches)
}

pub spec fn upside_down(samples: [Sample]) -> [Sample] {
  samples.map(sample => Sample { ..sample, value: -sample.value })
}
