// Rise time, overshoot and settling time.
//
// Where a step starts or ends between samples, an F64 may not hold the signal's value there. The
// peak, overshoot and settling time use the exact value, as a Corner, since rounding must never
// hide an overshoot or call a signal settled. The rise time uses the nearest F64, and that's meant:
// a signal that's within a rounding of a level counts as on it, and so keeps its rise time.

part proofs/steps

import ./corner { Corner }
import ./curve { Curve, Sample, is_valid }
import ./exact { least_positive }
import ./line { Line, interpolate }
import ./numbers { differences_are_finite, is_in_range }
import ./spans { Span }

// Marks a time when the signal is meant to go from one level to another, up or down.
pub data Step {
  start: F64,  // When the step is commanded.
  end: F64,    // When to stop watching. A jump at this time belongs to the next step.
  from: F64,
  to: F64,

  // These are shares of the step's height.
  rise_from: F64 = 0.1,
  rise_to: F64 = 0.9,
  settling_band: F64 = 0.02,
}

pub fn Step.is_valid(self) -> Bool {
  @start < @end
    and is_in_range(@from)
    and is_in_range(@to)
    and @from != @to
    and 0 <= @rise_from < @rise_to <= 1
    and 0 <= @settling_band < 1
}

pub data Response {
  // The time from first reaching `rise_from` to first reaching `rise_to`. It's none if the signal
  // doesn't get that far, or was already past `rise_from` when the step started.
  rise_time: F64?,

  // The first point at which the signal is farthest in the step's direction.
  peak: Sample,

  // How far the peak is past `to`, as a share of the step's height, or 0 if it isn't.
  overshoot: F64,

  // The time from the step's start until the signal enters the settling band for good. It's none if
  // the signal is outside the band at the step's end.
  settling_time: F64?,
}

pub spec fn Step.is_covered_by(self, curve: Curve) -> Bool {
  curve.covers_all(Span { start: @start, end: @end })
}

spec fn Step.has(self, sample: Sample) -> Bool { @start <= sample.time < @end }

// The part of a curve from a step's start to its end.
data Window { first: Corner, samples: [Sample], last: Corner }

// The signal is straight between these points, so they're all that a step's measures depend on.
spec fn Step.corners(self, curve: Curve) -> [Corner] {
  require @start < @end, @is_covered_by(curve)

  during = curve.samples.filter(sample => @has(sample))
  [arrival(curve, @start)] + during.map(sample => Corner.at(sample)) + [arrival(curve, @end)]
}

spec fn Window.corners(self) -> [Corner] {
  [@first] + @samples.map(sample => Corner.at(sample)) + [@last]
}

spec fn Step.is_in_band(self, corner: Corner) -> Bool {
  margin = @settling_band * (@to - @from).abs()
  not corner.moved_to(@to - margin).is_above(corner)
    and not corner.is_above(corner.moved_to(@to + margin))
}

// Returns none unless one unbroken stretch has the whole step, since the rest could hold a higher
// peak.
pub fn measure(curve: Curve, step: Step) -> Response? {
  require step.is_valid()

  claim (result is not none) == step.is_covered_by(curve)
  claim if result is some(response) { response.is_true_of(curve, step) }

  recorded = try curve.stretches_during(Span { start: step.start, end: step.end }).first()
  if step.start < recorded.start or recorded.end < step.end { return none }

  window = window_of(curve, step)
  candidates = peak_candidates(window, step)
  proof the_candidates_are_enough(candidates, window, step)
  Response {
    rise_time: rise_time([window.first.point] + window.samples + [window.last.point], step),
    peak: peak_of(candidates, step).point,
    overshoot: overshoot_of(candidates, step),
    settling_time: settling_time(window, step),
  }
}

pub spec fn Response.is_true_of(self, curve: Curve, step: Step) -> Bool {
  if not (step.start < step.end and step.is_covered_by(curve)) { return false }
  corners = step.corners(curve)
  is_peak(@peak, corners, step)
    and is_overshoot(@overshoot, corners, step)
    and is_settling_time(@settling_time, corners, step)
}

spec fn is_peak(peak: Sample, corners: [Corner], step: Step) -> Bool {
  (any corner in corners { identical(corner.point, peak) })
    and every corner in corners { not step.is_past(corner.point.value, peak.value) }
}

// No corner overshoots by more, and unless it's too small for an F64, one does by just that much.
spec fn is_overshoot(overshoot: F64, corners: [Corner], step: Step) -> Bool {
  if not any corner in corners { step.is_overshot_at(corner) } { return overshoot == 0 }
  overshoot > 0
    and (every corner in corners {
      if step.is_overshot_at(corner) { step.share_past(corner) <= overshoot }
    })
    and (overshoot == least_positive
      or any corner in corners { step.share_past(corner) == overshoot })
}

spec fn Step.is_overshot_at(self, corner: Corner) -> Bool {
  target = corner.moved_to(@to)
  if @from < @to { corner.is_above(target) } else { target.is_above(corner) }
}

spec fn Step.share_past(self, corner: Corner) -> F64 {
  line = corner.slope else return (corner.point.value - @to) / (@to - @from)
  line.share_past(corner.point.time, @from, @to)
}

// It's from the last corner outside the band to the next, and there's none if that's at the end.
spec fn is_settling_time(settling_time: F64?, corners: [Corner], step: Step) -> Bool {
  last =
    corners.find_last_where(corner => not step.is_in_band(corner)) else return settling_time == 0

  next = corners.get(last + 1) else return settling_time is none
  settling_time is some(time)
    and corners[last].point.time - step.start <= time <= next.point.time - step.start
}

fn window_of(curve: Curve, step: Step) -> Window {
  proved require step.start < step.end, step.is_covered_by(curve)

  claim identical(result.corners(), step.corners(curve)) and result.fits(step)

  samples = curve.samples
  first = samples.partition_point(sample => sample.time < step.start)
  last = samples.partition_point(sample => sample.time < step.end)
  prove identical(samples.filter(sample => step.has(sample)), samples[first..last]) by {
    spec (before, during, after) = (samples[..first], samples[first..last], samples[last..])
    prove identical(samples[..], before + during + after)
    filter_none(before, sample => step.has(sample))
    filter_all(during, sample => step.has(sample))
    filter_none(after, sample => step.has(sample))
  }

  Window {
    first: arrival(curve, step.start),
    samples: samples[first..last],
    last: arrival(curve, step.end),
  }
}

// Returns the curve's first point at a time.
fn arrival(curve: Curve, time: F64) -> Corner {
  proved require curve.covers(time)

  claim result.point.time == time and is_in_range(result.point.value)
  claim every i, sample in curve.samples {
    if i == 0 or curve.samples[i - 1].time < time {
      (if time == sample.time { identical(result, Corner.at(sample)) })
        and if i > 0 and time < sample.time {
          identical(result, Corner.on(Line { start: curve.samples[i - 1], end: sample }, time))
        }
    }
  }

  samples = curve.samples
  next = samples.partition_point(sample => sample.time < time)
  if samples[next].time == time { return Corner.at(samples[next]) }
  Corner.on(Line { start: samples[next - 1], end: samples[next] }, time)
}

fn Step.is_past(self, value: F64, level: F64) -> Bool {
  claim if @from < @to { result == (value > level) } else { result == (value < level) }

  if @from < @to { value > level } else { value < level }
}

fn Step.is_farther(self, corner: Corner, other: Corner) -> Bool {
  if @from < @to { corner.is_above(other) } else { other.is_above(corner) }
}

// Returns the corners that could be the peak, in time order: both ends, and the farthest sample.
fn peak_candidates(window: Window, step: Step) -> [Corner; 3] {
  proved require window.fits(step)

  claim are_candidates(result, window, step)

  // With no sample, the end fills the middle place too. A repeat can't change which corner is
  // farthest, and three in every case need no list.
  var farthest = window.samples.first() else return [window.first, window.last, window.last]
  for sample in window.samples {
    if step.is_past(sample.value, farthest.value) { farthest = sample }
  }

  [window.first, Corner.at(farthest), window.last]
}

fn peak_of(corners: [Corner; 3], step: Step) -> Corner {
  proved require every corner in corners { is_in_range(corner.point.value) }

  claim is_peak(result.point, corners, step)

  var peak = corners[0]
  for corner in corners[1..] {
    if step.is_farther(corner, peak) { peak = corner }
  }

  peak
}

fn overshoot_of(corners: [Corner; 3], step: Step) -> F64 {
  proved require step.is_valid(), every corner in corners { is_in_range(corner.point.value) }

  claim is_overshoot(result, corners, step)

  [a, b, c] = corners
  max(overshoot_at(a, step), max(overshoot_at(b, step), overshoot_at(c, step)))
}

fn overshoot_at(corner: Corner, step: Step) -> F64 {
  proved require step.is_valid(), is_in_range(corner.point.value)

  claim if step.is_overshot_at(corner) {
    result > 0
      and step.share_past(corner) <= result
      and (result == least_positive or result == step.share_past(corner))
  } else {
    result == 0
  }

  proof differences_are_finite(step.from, step.to)
  proof differences_are_finite(step.to, corner.point.value)
  if not step.is_farther(corner, corner.moved_to(step.to)) { return 0 }
  line = corner.slope
    else return max((corner.point.value - step.to) / (step.to - step.from), least_positive)
  share = line.share_past(corner.point.time, step.from, step.to)
  if not (share > 0) { panic("a corner that's past the target overshoots it") }
  share
}

// These samples are the window's points, so the values at its two ends are rounded.
fn rise_time(samples: [Sample], step: Step) -> F64? {
  first_level = interpolate(step.from, step.to, step.rise_from)
  last_level = interpolate(step.from, step.to, step.rise_to)

  // Both times count from a sample of the rise, so that no digits are spent on the wait for it.
  origin = (try samples.first_where(sample => step.has_reached(sample, first_level))).time
  start = try time_to_reach(origin, samples, step, first_level)
  end = try time_to_reach(origin, samples, step, last_level)
  end - start
}

fn Step.has_reached(self, sample: Sample, level: F64) -> Bool { not @is_past(level, sample.value) }

// Returns none if the signal never reaches the level, or passed it before the step's start.
fn time_to_reach(origin: F64, samples: [Sample], step: Step, level: F64) -> F64? {
  index = try samples.find_where(sample => step.has_reached(sample, level))
  if samples[index].value == level { return samples[index].time - origin }
  interpolated_time_to(origin, try samples.get(index - 1), samples[index], level)
}

fn settling_time(window: Window, step: Step) -> F64? {
  proved require step.is_valid(), window.fits(step)

  claim is_settling_time(result, window.corners(), step)

  proof a_window_has_its_corners_in_order(window)
  margin = step.settling_band * (step.to - step.from).abs()
  low = step.to - margin
  high = step.to + margin
  if edge_passed(window.last, low, high) is not none { return none }

  samples = window.samples
  (outside, next) = match samples.find_last_where(sample => not (low <= sample.value <= high)) {
    some(index) => (Corner.at(samples[index]), index + 1)
    none => (window.first, 0)
  }

  edge = edge_passed(outside, low, high) else return 0
  inside = if next < samples.size { Corner.at(samples[next]) } else { window.last }
  time_to_enter(step.start, outside, inside, edge)
}

// Returns the edge of the settling band that a corner is beyond, or none if it's in the band.
fn edge_passed(corner: Corner, low: F64, high: F64) -> F64? {
  if corner.moved_to(low).is_above(corner) { return low }
  if corner.is_above(corner.moved_to(high)) { high } else { none }
}

// Two samples have exact values, so floats are enough between them. A corner that was cut from a
// slope has a rounded value, which could be on the edge itself, so that goes by the exact slope.
fn time_to_enter(origin: F64, outside: Corner, inside: Corner, edge: F64) -> F64 {
  proved require is_valid([outside.point, inside.point]),
    is_in_range(origin),
    origin <= outside.point.time
  proved require if outside.slope is none and inside.slope is none {
    outside.point.value < edge <= inside.point.value
      or inside.point.value <= edge < outside.point.value
  }

  claim outside.point.time - origin <= result <= inside.point.time - origin

  line = (outside.slope else inside.slope)
    else return interpolated_time_to(origin, outside.point, inside.point, edge)

  time = line.nearest_time_to(origin, edge)
  if not (outside.point.time - origin <= time <= inside.point.time - origin) {
    panic("a signal enters the band between a corner outside it and the next")
  }

  time
}

// Returns how long after `origin` the line between two samples passes a level between their values.
// It works in floats, so it's fast, but its last digits can differ from `Line.nearest_time_to`'s.
// The origin is subtracted first, since a large clock has few digits left for a time between
// samples.
fn interpolated_time_to(origin: F64, before: Sample, after: Sample, level: F64) -> F64 {
  claim if is_valid([before, after])
      and is_in_range(origin)
      and origin <= before.time
      and (before.value < level <= after.value or after.value <= level < before.value) {
    before.time - origin <= result <= after.time - origin
  }

  proof differences_are_finite(before.value, after.value)
  proof differences_are_finite(before.value, level)
  proof differences_are_finite(origin, before.time)
  proof differences_are_finite(origin, after.time)
  share = (level - before.value) / (after.value - before.value)
  interpolate(before.time - origin, after.time - origin, share)
}
