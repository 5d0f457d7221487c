// Accepts a logger's readings, and makes a curve of the good ones.

part of curve

pub type CurveError = out_of_range(Int) | out_of_order(Int) | different_lengths | invalid_pause

pub CurveError is Shown {
  fn text(self) -> Text {
    match self {
      :out_of_range(index) => "the sample at index {index} is NaN, infinite or beyond ±1e300"
      :out_of_order(index) => "the sample at index {index} is earlier than the one before it"
      :different_lengths => "there aren't as many values as times"
      :invalid_pause => "the longest pause has to be a number from 0 to 1e300"
    }
  }
}

// With `nan_is_lost`, a NaN value marks a lost reading. There's a dropout between two good readings
// that have a lost one between them, or are more than `longest_pause` apart.
//
// Readings that are out of order are refused and not sorted, since a clock that was reset would
// otherwise weave two runs into one.
pub fn Curve.new(
  take samples: List<Sample>,
  nan_is_lost: Bool = false,
  longest_pause: F64? = none,
) -> Curve fails CurveError {
  claim succeeds == are_acceptable(old samples, nan_is_lost, longest_pause)
  claim if succeeds { result.is_made_from(old samples, longest_pause) }

  if longest_pause is some(pause) and not (0 <= pause <= largest_number) { fail :invalid_pause }
  for index, sample in samples {
    has_valid_value = is_in_range(sample.value) or (nan_is_lost and sample.is_lost())
    if not is_in_range(sample.time) or not has_valid_value { fail :out_of_range(index) }
    if index > 0 and sample.time < samples[index - 1].time { fail :out_of_order(index) }
  }

  if samples.all(sample => sample.is_lost()) {
    return Curve { samples: [], stretches: [], logged: none }
  }

  logged = Span { start: samples[0].time, end: samples[samples.size - 1].time }

  // Nothing can break this curve, which saves going over it again.
  if not nan_is_lost and longest_pause is none {
    return Curve { samples, stretches: [logged], logged }
  }

  stretches = find_stretches(samples, longest_pause)
  samples.retain(sample => not sample.is_lost())
  Curve { samples, stretches, logged }
}

pub fn Curve.from_columns(
  times: [F64],
  values: [F64],
  nan_is_lost: Bool = false,
  longest_pause: F64? = none,
) -> Curve fails CurveError {
  claim succeeds
    == (times.size == values.size
      and are_acceptable(paired(times, values), nan_is_lost, longest_pause))

  claim if succeeds { result.is_made_from(paired(times, values), longest_pause) }

  if times.size != values.size { fail :different_lengths }
  readings = List.filled_by(times.size, i => Sample { time: times[i], value: values[i] })
  Curve.new(readings, nan_is_lost, longest_pause)
}

fn Sample.is_lost(self) -> Bool { @value.is_nan() }

fn find_stretches(readings: [Sample], longest_pause: F64?) -> List<Span> {
  proved require are_acceptable(readings, true, longest_pause)

  claim are_stretches_up_to(result, readings, readings.size)
  claim has_right_lines_up_to(result, readings, longest_pause, readings.size)

  longest = longest_pause else F64.infinity()
  var stretches = List<Span>()
  for index, reading in readings {
    invariant are_stretches_up_to(stretches, readings, index)
    invariant has_right_lines_up_to(stretches, readings, longest_pause, index)
    invariant every stretch in stretches { index > 0 and stretch.end <= readings[index - 1].time }
    invariant if index > 0 and not readings[index - 1].is_lost() {
      stretches.size > 0 and stretches[stretches.size - 1].end == readings[index - 1].time
    }

    if reading.is_lost() { continue }
    if edit stretches.last() is some(stretch) {
      pause = reading.time - stretch.end
      if reading.time == stretch.end or (not readings[index - 1].is_lost() and pause <= longest) {
        stretch.end = reading.time
        continue
      }
    }

    stretches.push(Span { start: reading.time, end: reading.time })
  }

  stretches
}

spec fn are_acceptable(readings: [Sample], nan_is_lost: Bool, longest_pause: F64?) -> Bool {
  (if longest_pause is some(pause) { 0 <= pause <= 1e300 })
    and is_in_time_order(readings)
    and every reading in readings {
      is_in_range(reading.time)
        and (is_in_range(reading.value) or (nan_is_lost and reading.value.is_nan()))
    }
}

// It has just the good readings, and a line between just the neighbors that should have one.
spec fn Curve.is_made_from(self, readings: [Sample], longest_pause: F64?) -> Bool {
  identical(@samples[..], readings.filter(reading => not reading.value.is_nan()))
    and (if @samples.size > 0 { @logged is some(span) and span.is_span_of(readings) })
    and every i in 1..readings.size {
      if readings[i - 1].time < readings[i].time {
        @covers_all(Span { start: readings[i - 1].time, end: readings[i].time })
          == have_line_between(readings[i - 1], readings[i], longest_pause)
      }
    }
}

spec fn have_line_between(earlier: Sample, later: Sample, longest_pause: F64?) -> Bool {
  not earlier.value.is_nan()
    and not later.value.is_nan()
    and if longest_pause is some(longest) { later.time - earlier.time <= longest }
}

spec fn paired(times: [F64], values: [F64]) -> [Sample] {
  range_list(0, min(times.size, values.size)).map(i => Sample { time: times[i], value: values[i] })
}
