// How far a sweep has got.

part of sweep

// It has reached `time`, in the piece at `index`, and `next` is the first sample that isn't before.
spec fn is_at(ceiling: Ceiling, index: Int, samples: [Sample], next: Int, time: F64) -> Bool {
  ceiling.has_in_piece(index, time)
    and 0 <= next < samples.size
    and time <= samples[next].time
    and (next == 0 or samples[next - 1].time < time)
    and (time == samples[next].time or (time == ceiling.pieces[index].start and next > 0))
}

spec fn is_clear_before(ceiling: Ceiling, samples: [Sample], time: F64) -> Bool {
  every index, piece in ceiling.pieces {
    every i, sample in samples {
      (if sample.time < time { sample_is_clear(ceiling, index, samples, i) })
        and (if piece.start < time { bend_is_clear(ceiling, index, samples, i) })
        and if sample.time <= time
            or (ceiling.pieces.get(index + 1) is some(later) and later.start <= time) {
              leg_is_clear(ceiling, index, samples, i)
            }
    }
  }
}

spec fn is_clear_at(ceiling: Ceiling, samples: [Sample], time: F64) -> Bool {
  every index, piece in ceiling.pieces {
    every i, sample in samples {
      (if sample.time == time { sample_is_clear(ceiling, index, samples, i) })
        and if piece.start == time { bend_is_clear(ceiling, index, samples, i) }
    }
  }
}

// Each sample before `next` that's above the ceiling is in an excursion.
spec fn has_reported(
  found: [Ranked],
  ceiling: Ceiling,
  samples: [Sample],
  span: Span,
  next: Int,
) -> Bool {
  every i, sample in samples {
    if i < next and span.has(sample.time) and ceiling.is_under(sample) {
      any each in found { each.excursion.has(sample.time) }
    }
  }
}

// Nothing bends between one stop and the next, so one leg is all that there is to check.
proof fn a_sweep_skips_nothing(
  ceiling: Ceiling,
  index: Int,
  samples: [Sample],
  next: Int,
  time: F64,
) {
  require is_valid(samples),
    0 < next < samples.size,
    samples[next - 1].time <= time < samples[next].time
  require ceiling.has_in_piece(index, time), index + 1 < ceiling.pieces.size

  claim if is_clear_before(ceiling, samples, time)
      and is_clear_at(ceiling, samples, time)
      and leg_is_clear(ceiling, index, samples, next) {
    is_clear_before(ceiling, samples, min(samples[next].time, ceiling.pieces[index + 1].start))
  }
}
