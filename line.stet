// Straight lines, and how far one is above another.
//
// Rounding must never decide which of two lines is higher, or a curve could fail against itself, or
// fail only once its tube was wider. So every sign here is exact, though sizes are rounded.

import ./curve { Sample }
import ./exact { Exact }

// A gap that's smaller than this share of its terms is worked out exactly. Rounding can move a gap
// by about 1e-15 of its terms, so one that's trusted has the right sign and at least five digits.
const least_trusted_share = 1e-9

// `terms` is the total size of the numbers that the gap was worked out from.
pub fn is_trusted(gap: F64, terms: F64) -> Bool {
  gap.abs() > terms * least_trusted_share + F64.smallest_normal()
}

// A line can be read at any time from its start to its end, and a level one at any time at all.
pub data Line { start: Sample, end: Sample } where start.time < end.time

pub fn Line.level(value: F64) -> Line {
  Line { start: Sample { time: 0, value }, end: Sample { time: 1, value } }
}

// This is slow, but rounds only once, so a value that an F64 can hold is exact.
pub fn Line.nearest_value_at(self, time: F64) -> F64 {
  claim @lowest() <= result <= @highest()

  value = @unrounded_value_at(time) else @scaled_value_at(time).divide_to_float(@exact_duration())
  if not (@lowest() <= value <= @highest()) { panic("a line is only read between its ends") }
  value
}

// Returns how far this line is above the other. It's zero only if they really meet.
pub fn Line.gap_over(self, other: Line, time: F64) -> F64 {
  if @unrounded_value_at(time) is some(mine) and other.unrounded_value_at(time) is some(theirs) {
    return mine - theirs
  }

  offset = @start.value - other.start.value
  gap = offset + (@climb_at(time) - other.climb_at(time))
  if is_trusted(gap, offset.abs() + @height() + other.height()) { return gap }

  @scaled_gap_over(other, time).divide_to_float(@exact_duration().mul(other.exact_duration()))
}

// Says whether the ends alone show that this line isn't above the other at any time that they
// share. The other's ends are no lower, and a slope's are also no later if it rises, or earlier if
// it falls.
pub fn Line.is_plainly_under(self, other: Line) -> Bool {
  if @highest() <= other.lowest() { return true }
  if not (@start.value <= other.start.value and @end.value <= other.end.value) { return false }
  if @start.value < @end.value {
    other.start.time <= @start.time and other.end.time <= @end.time
  } else {
    @start.time <= other.start.time and @end.time <= other.end.time
  }
}

// A slope is judged by `gap_over`, whose sign is only tested.
pub spec fn Line.is_under(self, point: Sample) -> Bool {
  @lowest() < point.value
    and if not @is_level() and Line.level(point.value).gap_over(self, point.time) returns gap {
      gap > 0
    }
}

// Returns the exact gap times the durations of both lines, which takes no division.
pub fn Line.scaled_gap_over(self, other: Line, time: F64) -> Exact {
  @scaled_gap_across(time, other, time)
}

// The same, but each line is read at a time of its own.
pub fn Line.scaled_gap_across(self, time: F64, other: Line, other_time: F64) -> Exact {
  mine = @scaled_value_at(time).mul(other.exact_duration())
  theirs = other.scaled_value_at(other_time).mul(@exact_duration())
  mine.sub(theirs)
}

// Returns how far the line is past `to`, as a share of the way from `from`. It rounds only once.
pub fn Line.share_past(self, time: F64, from: F64, to: F64) -> F64 {
  way = Exact(to).sub(Exact(from))
  @scaled_gap_over(Line.level(to), time).divide_to_float(way.mul(@exact_duration()))
}

// Returns how long after `origin` a slope is at a level. This is slow, but rounds only once.
pub fn Line.nearest_time_to(self, origin: F64, level: F64) -> F64 {
  fall = Exact(@start.value).sub(Exact(@end.value))
  @scaled_gap_over(Line.level(level), origin).divide_to_float(fall)
}

// Returns the number that's `share` of the way from `from` to `to`. It's exact at both ends, and
// rounding can't take it past either.
pub fn interpolate(from: F64, to: F64, share: F64) -> F64 {
  claim not (result < min(from, to)) and not (result > max(from, to))
  claim if (to - from).is_finite() and share.is_finite() {
    min(from, to) <= result <= max(from, to)
  }

  if share == 1 { return to }
  (from + (to - from) * share).clamp(min(from, to), max(from, to))
}

// Returns the value at a time where that takes no arithmetic.
fn Line.unrounded_value_at(self, time: F64) -> F64? {
  if @is_level() or time == @start.time { return @start.value }
  if time == @end.time { @end.value } else { none }
}

pub fn Line.lowest(self) -> F64 { min(@start.value, @end.value) }
pub fn Line.highest(self) -> F64 { max(@start.value, @end.value) }
pub fn Line.height(self) -> F64 { @rise().abs() }
pub fn Line.is_level(self) -> Bool { @start.value == @end.value }
fn Line.rise(self) -> F64 { @end.value - @start.value }
fn Line.share_at(self, time: F64) -> F64 { (time - @start.time) / (@end.time - @start.time) }

fn Line.climb_at(self, time: F64) -> F64 {
  if @is_level() { 0 } else { @rise() * @share_at(time) }
}

pub fn Line.exact_duration(self) -> Exact { Exact(@end.time).sub(Exact(@start.time)) }

// Returns the exact value times the line's duration.
fn Line.scaled_value_at(self, time: F64) -> Exact {
  elapsed = Exact(time).sub(Exact(@start.time))
  remaining = Exact(@end.time).sub(Exact(time))
  Exact(@start.value).mul(remaining).add(Exact(@end.value).mul(elapsed))
}
