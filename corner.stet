// Points of a signal that can be compared exactly, even between two samples.

import ./curve { Sample }
import ./line { Line }

// Where `point` was cut from a slope, its value is rounded, and the true one is on that line.
pub data Corner { point: Sample, slope: Line? }

pub fn Corner.at(sample: Sample) -> Corner { Corner { point: sample, slope: none } }

pub fn Corner.on(line: Line, time: F64) -> Corner {
  Corner {
    point: Sample { time, value: line.nearest_value_at(time) },
    slope: if line.is_level() { none } else { line },
  }
}

// Returns the point at the same time that has just this value, to compare with.
pub fn Corner.moved_to(self, value: F64) -> Corner { Corner.at(Sample { ..@point, value }) }

// Rounding never swaps two values, so only a tie needs exact arithmetic.
pub fn Corner.is_above(self, other: Corner) -> Bool {
  claim if @point.value > other.point.value { result }
  claim if @point.value < other.point.value { not result }
  claim if @slope is none and other.slope is none { result == (@point.value > other.point.value) }

  if @point.value != other.point.value or (@slope is none and other.slope is none) {
    return @point.value > other.point.value
  }

  @line().scaled_gap_across(@point.time, other.line(), other.point.time).sign() > 0
}

fn Corner.line(self) -> Line { @slope else Line.level(@point.value) }
