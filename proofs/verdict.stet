// What it means for a curve to stay under a ceiling. This file is only here for claims.

import ../ceiling {
  Ceiling, Lines, a_ceiling_is_over_each_box, a_ceiling_is_over_lines_between_boxes,
}
import ../crossing { find_overrun }
import ../curve { Sample }
import ../line { Line }
import ../spans { Span }

// Compares every piece of the ceiling with every sample, and with the line that leads to it.
pub spec fn stays_under(ceiling: Ceiling, samples: [Sample]) -> Bool {
  every index in 0..ceiling.pieces.size {
    every i in 0..samples.size {
      sample_is_clear(ceiling, index, samples, i)
        and bend_is_clear(ceiling, index, samples, i)
        and leg_is_clear(ceiling, index, samples, i)
    }
  }
}

// This is about sample `i`, if it's in the piece.
pub spec fn sample_is_clear(ceiling: Ceiling, index: Int, samples: [Sample], i: Int) -> Bool {
  if not (0 <= i < samples.size and ceiling.has_in_piece(index, samples[i].time)) { return true }
  Sample { time, value } = samples[i]
  lines = ceiling.lines_at(ceiling.pieces[index], time)
  is_clear(Line.level(value), lines, Span { start: time, end: time })
}

// This is about the piece's first instant, if that's between sample `i` and the one before.
pub spec fn bend_is_clear(ceiling: Ceiling, index: Int, samples: [Sample], i: Int) -> Bool {
  if not (0 < i < samples.size and 0 <= index < ceiling.pieces.size) { return true }
  time = ceiling.pieces[index].start
  if not (samples[i - 1].time < time < samples[i].time) { return true }
  signal = Line { start: samples[i - 1], end: samples[i] }
  is_clear(signal, ceiling.lines_at(ceiling.pieces[index], time), Span { start: time, end: time })
}

// This is about the piece's leg with the line to sample `i`. A leg is the time that one line of the
// signal shares with one piece, so neither bends during it.
pub spec fn leg_is_clear(ceiling: Ceiling, index: Int, samples: [Sample], i: Int) -> Bool {
  if not (0 < i < samples.size and 0 <= index < ceiling.pieces.size - 1) { return true }
  start = max(samples[i - 1].time, ceiling.pieces[index].start)
  end = min(samples[i].time, ceiling.pieces[index + 1].start)
  if not (start < end) { return true }
  signal = Line { start: samples[i - 1], end: samples[i] }
  is_clear(signal, ceiling.lines_along(ceiling.pieces[index]), Span { start, end })
}

pub spec fn is_clear(signal: Line, lines: Lines, span: Span) -> Bool {
  opaque

  if find_overrun(signal, lines, span) returns found { found is none }
}

pub proof fn samples_in_their_boxes_stay_under(ceiling: Ceiling, samples: [Sample]) {
  require samples.size == ceiling.tops.size
  require every i, sample in samples { ceiling.tops[i].is_over(sample) }

  claim stays_under(ceiling, samples)

  prove every index in 0..ceiling.pieces.size {
    every i in 0..samples.size {
      sample_is_clear(ceiling, index, samples, i)
        and bend_is_clear(ceiling, index, samples, i)
        and leg_is_clear(ceiling, index, samples, i)
    }
  } by {
    if i > 0 {
      spec time = max(samples[i - 1].time, ceiling.pieces[index].start)
      if time < samples[i].time and ceiling.has_in_piece(index, time) {
        a_ceiling_is_over_lines_between_boxes(
          ceiling,
          index,
          i,
          Line { start: samples[i - 1], end: samples[i] },
          time,
        )
      }
    }
  }
}
