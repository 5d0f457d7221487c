// Why a curve's stretches are right.

part of curve

spec fn are_stretches_up_to(stretches: [Span], readings: [Sample], done: Int) -> Bool {
  are_apart(stretches)
    and (every stretch in stretches {
      (any reading in readings { not reading.is_lost() and reading.time == stretch.start })
        and any reading in readings { not reading.is_lost() and reading.time == stretch.end }
    })
    and every i, reading in readings {
      if i < done and not reading.is_lost() {
        any stretch in stretches { stretch.has(reading.time) }
      }
    }
}

spec fn has_right_lines_up_to(
  stretches: [Span],
  readings: [Sample],
  longest_pause: F64?,
  done: Int,
) -> Bool {
  every i in 1..readings.size {
    if i < done and readings[i - 1].time < readings[i].time {
      have_line_between(readings[i - 1], readings[i], longest_pause) == any stretch in stretches {
        stretch.start <= readings[i - 1].time and readings[i].time <= stretch.end
      }
    }
  }
}

pub proof fn a_mirror_has_the_same_stretches(curve: Curve, mirrored: Curve, stretch: Span) {
  require mirrored.is_mirror_of(curve), stretch.start <= stretch.end

  claim identical(mirrored.samples_in(stretch), upside_down(curve.samples_in(stretch)))

  spec (mine, theirs) = (curve.samples, mirrored.samples)
  prove mine.size == theirs.size and every i, sample in mine { theirs[i].time == sample.time }
  prove mine.partition_point(sample => sample.time < stretch.start)
    == theirs.partition_point(sample => sample.time < stretch.start)
  prove mine.partition_point(sample => sample.time <= stretch.end)
    == theirs.partition_point(sample => sample.time <= stretch.end)
}
