// Rise time, overshoot and settling time.

import ./curve { Curve, Sample, is_in_range, is_in_time_order }
import ./line { Line, interpolate }

// Marks a time when the signal is meant to go from one level to another, up or down.
pub data Step {
  start: F64,  // When the step is commanded.
  end: F64,    // When to stop watching. A jump at this time belongs to the next step.
  from: F64,
  to: F64,

  // These are shares of the step's height.
  rise_from: F64 = 0.1,
  rise_to: F64 = 0.9,
  settling_band: F64 = 0.02,
}

pub fn Step.is_valid(self) -> Bool {
  @start < @end
    and is_in_range(@from)
    and is_in_range(@to)
    and @from != @to
    and 0 <= @rise_from < @rise_to <= 1
    and 0 <= @settling_band < 1
}

pub data Response {
  // The time from first reaching `rise_from` to first reaching `rise_to`. It's none if the signal
  // doesn't get that far, or was already past `rise_from` when the step started.
  rise_time: F64?,

  // The first point at which the signal is farthest in the step's direction.
  peak: Sample,

  // How far the peak is past `to`, as a share of the step's height, or 0 if it isn't.
  overshoot: F64,

  // The time from the step's start until the signal enters the settling band for good. It's none if
  // the signal is outside the band at the step's end.
  settling_time: F64?,
}

// Returns none unless the curve covers the whole step, since the rest could hold a higher peak.
pub fn measure(curve: Curve, step: Step) -> Response? {
  require step.is_valid()

  claim (result is not none) == (curve.covers(step.start) and curve.covers(step.end))
  claim if result is some(response) {
    every sample in curve.samples {
      if step.start <= sample.time < step.end {
        not step.is_past(sample.value, response.peak.value)
      }
    }
  }

  claim if result is some(response) and response.settling_time is some(time) {
    every sample in curve.samples {
      if step.start <= sample.time < step.end and sample.time - step.start > time {
        step.is_in_band(sample.value)
      }
    }
  }

  recorded = try curve.span()
  if step.start < recorded.start or recorded.end < step.end { return none }

  samples = samples_during(curve, step)
  peak = peak_of(samples, step)
  Response {
    rise_time: rise_time(samples, step),
    peak,
    overshoot: max(0, (peak.value - step.to) / (step.to - step.from)),
    settling_time: settled_at(samples, step).map(time => time - step.start),
  }
}

// Returns the part of the curve from the step's start to its end, with a sample at each.
fn samples_during(curve: Curve, step: Step) -> List<Sample> {
  claim every sample in curve.samples {
    if step.start <= sample.time < step.end {
      any kept in result { identical(kept, sample) }
    }
  }

  claim if step.start < step.end { is_in_time_order(result) }

  samples = curve.samples
  first = samples.partition_point(sample => sample.time < step.start)
  last = samples.partition_point(sample => sample.time < step.end)
  [arrival(samples, first, step.start)] + samples[first..last] + [arrival(samples, last, step.end)]
}

// Returns the curve's first point at a time, given the first sample that isn't before it.
fn arrival(samples: [Sample], next: Int, time: F64) -> Sample {
  if samples[next].time == time { return samples[next] }
  line = Line { start: samples[next - 1], end: samples[next] }
  Sample { time, value: line.nearest_value_at(time) }
}

spec fn Step.is_in_band(self, value: F64) -> Bool {
  margin = @settling_band * (@to - @from).abs()
  @to - margin <= value <= @to + margin
}

fn Step.is_past(self, value: F64, level: F64) -> Bool {
  claim if @from < @to { result == (value > level) } else { result == (value < level) }

  if @from < @to { value > level } else { value < level }
}

fn peak_of(samples: [Sample], step: Step) -> Sample {
  claim every sample in samples { not step.is_past(sample.value, result.value) }

  var peak = samples[0]
  for sample in samples {
    if step.is_past(sample.value, peak.value) { peak = sample }
  }

  peak
}

fn rise_time(samples: [Sample], step: Step) -> F64? {
  start = try first_reached_at(samples, step, step.rise_from)
  end = try first_reached_at(samples, step, step.rise_to)
  end - start
}

// Returns none if the signal never reaches that share of the step, or passed it before the start.
fn first_reached_at(samples: [Sample], step: Step, share: F64) -> F64? {
  level = interpolate(step.from, step.to, share)
  index = try samples.find_where(sample => not step.is_past(level, sample.value))
  if samples[index].value == level { return samples[index].time }
  time_at_level(try samples.get(index - 1), samples[index], level)
}

fn settled_at(samples: [Sample], step: Step) -> F64? {
  claim if is_in_time_order(samples) and result is some(time) {
    every sample in samples {
      if sample.time > time { step.is_in_band(sample.value) }
    }
  }

  margin = step.settling_band * (step.to - step.from).abs()
  low = step.to - margin
  high = step.to + margin
  index =
    samples.find_last_where(sample => not (low <= sample.value <= high)) else return step.start

  outside = samples[index]
  time_at_level(outside, try samples.get(index + 1), if outside.value < low { low } else { high })
}

// Returns when the line between two samples passes a level that lies between their values.
fn time_at_level(before: Sample, after: Sample, level: F64) -> F64 {
  interpolate(before.time, after.time, (level - before.value) / (after.value - before.value))
}
