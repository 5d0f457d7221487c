// Why a wider tube passes whatever a narrower one does. This file is only here for its proofs.

import ../ceiling {
  Ceiling, Lines, Tolerance, a_ceiling_is_made_of_edges, a_ceiling_is_over_each_box,
  a_ceiling_is_over_lines_between_boxes, is_corner_line,
}
import ../crossing { is_plainly_clear }
import ../curve { Sample, is_valid }
import ../line { Line }
import ../spans { Span }
import ./overrun_laws {
  can_compare, can_read, is_in_reach, splicing_keeps_it_clear, overruns_are_lawful,
  raising_keeps_it_clear,
}
import ./verdict { bend_is_clear, is_clear, sample_is_clear, stays_under, leg_is_clear }

// Says whether one ceiling spans the same time as another, and each of its boxes holds the other's.
pub spec fn is_wider(wide: Ceiling, narrow: Ceiling) -> Bool {
  wide.pieces[0].start == narrow.pieces[0].start
    and wide.pieces[wide.pieces.size - 1].start == narrow.pieces[narrow.pieces.size - 1].start
    and wide.tops.size == narrow.tops.size
    and is_bounded(wide)
    and is_bounded(narrow)
    and every i, top in narrow.tops {
      wide.tops[i].early <= top.early
        and top.late <= wide.tops[i].late
        and top.value <= wide.tops[i].value
    }
}

spec fn is_bounded(ceiling: Ceiling) -> Bool {
  every top in ceiling.tops {
    is_in_reach(top.early) and is_in_reach(top.late) and is_in_reach(top.value)
  }
}

proof fn a_ceiling_is_bounded(ceiling: Ceiling, samples: [Sample], tolerance: Tolerance) {
  require is_valid(samples), tolerance.is_valid(), ceiling.is_over(samples, tolerance)

  claim is_bounded(ceiling)

  prove every sample in samples {
    -1e300 - 1e300 <= -1e300 - tolerance.time <= sample.time - tolerance.time <= sample.time
      and sample.time <= sample.time + tolerance.time <= 1e300 + tolerance.time <= 1e300 + 1e300
      and sample.value <= sample.value + tolerance.value <= 1e300 + tolerance.value <= 1e300 + 1e300
  }
}

pub proof fn wider_allowances_make_a_wider_ceiling(
  samples: [Sample],
  narrow: Ceiling,
  small: Tolerance,
  wide: Ceiling,
  large: Tolerance,
) {
  require is_valid(samples), narrow.is_over(samples, small), wide.is_over(samples, large)
  require small.is_valid(), large.is_valid(), small.time <= large.time, small.value <= large.value

  claim is_wider(wide, narrow)

  a_ceiling_is_bounded(narrow, samples, small)
  a_ceiling_is_bounded(wide, samples, large)
  prove every sample in samples {
    sample.time - large.time <= sample.time - small.time
      and sample.time + small.time <= sample.time + large.time
      and sample.value + small.value <= sample.value + large.value
  }
}

pub spec fn are_plainly_under(lower: Lines, higher: Lines) -> Bool {
  every line in lower { is_plainly_clear(line, higher) }
}

pub proof fn a_wider_ceiling_is_nowhere_lower(
  narrow: Ceiling,
  low: Int,
  wide: Ceiling,
  high: Int,
  time: F64,
) {
  require is_wider(wide, narrow), narrow.has_in_piece(low, time), wide.has_in_piece(high, time)

  spec (lower, higher) = (narrow.pieces[low], wide.pieces[high])
  claim are_plainly_under(narrow.lines_at(lower, time), wide.lines_at(higher, time))
  claim if low + 1 < narrow.pieces.size {
    are_plainly_under(narrow.lines_along(lower), wide.lines_along(higher))
  }

  a_ceiling_is_made_of_edges(narrow, low, time)
  prove every line in narrow.lines_at(lower, time) + narrow.lines_along(lower) {
    every i, top in narrow.tops {
      (if top.early <= time <= top.late and identical(line, Line.level(top.value)) {
        is_plainly_clear(line, wide.lines_at(higher, time))
          and if time < top.late { is_plainly_clear(line, wide.lines_along(higher)) }
      })
        and if i > 0
            and line.start.time <= time < line.end.time
            and is_corner_line(line, narrow.tops[i - 1], top) {
              is_plainly_clear(line, wide.lines_at(higher, time))
                and is_plainly_clear(line, wide.lines_along(higher))
            }
    }
  } by {
    if top.early <= time <= top.late {
      a_ceiling_is_over_each_box(wide, high, i, Sample { time, value: top.value })
    }

    if i > 0
        and line.start.time <= time < line.end.time
        and is_corner_line(line, narrow.tops[i - 1], top) {
      a_ceiling_is_over_lines_between_boxes(wide, high, i, line, time)
    }
  }
}

// Says whether a span starts in a piece, and lasts no longer than it.
spec fn is_within(span: Span, ceiling: Ceiling, index: Int) -> Bool {
  ceiling.has_in_piece(index, span.start)
    and span.start <= span.end
    and span.end <= (ceiling.pieces.get(index + 1)?.start else span.start)
}

proof fn lines_can_be_read(ceiling: Ceiling, index: Int, span: Span) {
  require is_bounded(ceiling), is_within(span, ceiling, index)

  spec piece = ceiling.pieces[index]
  claim every line in ceiling.lines_along(piece) { can_read(line, span) }
  claim every line in ceiling.lines_at(piece, span.start) { can_read(line, span) }
}

proof fn raise(signal: Line, lower: Lines, whole: Span, higher: Lines, piece: Span) {
  require overruns_are_lawful(),
    can_compare(signal, lower, whole),
    can_compare(signal, higher, piece)
  require whole.start <= piece.start, piece.end <= whole.end, are_plainly_under(lower, higher)
  require is_clear(signal, lower, whole)

  claim is_clear(signal, higher, piece)

  prove raising_keeps_it_clear(signal, lower, whole, higher, piece) returns _
    and raising_keeps_it_clear(signal, lower, whole, higher, piece)
}

proof fn splice(signal: Line, lines: Lines, span: Span, middle: F64) {
  require overruns_are_lawful(), can_compare(signal, lines, span), span.start <= middle <= span.end
  require is_clear(signal, lines, Span { start: span.start, end: middle })
  require is_clear(signal, lines, Span { start: middle, end: span.end })

  claim is_clear(signal, lines, span)
}

spec fn stays_under_narrower(samples: [Sample], narrow: Ceiling, wide: Ceiling) -> Bool {
  overruns_are_lawful()
    and is_valid(samples)
    and is_wider(wide, narrow)
    and stays_under(narrow, samples)
}

spec fn piece_at(ceiling: Ceiling, time: F64) -> Int {
  claim if ceiling.pieces[0].start <= time <= ceiling.pieces[ceiling.pieces.size - 1].start {
    ceiling.has_in_piece(result, time)
  }

  ceiling.pieces.find_last_where(piece => piece.start <= time) else 0
}

proof fn a_sample_stays_clear(
  samples: [Sample],
  i: Int,
  narrow: Ceiling,
  wide: Ceiling,
  high: Int,
) {
  require stays_under_narrower(samples, narrow, wide)

  claim sample_is_clear(wide, high, samples, i)

  if 0 <= i < samples.size and wide.has_in_piece(high, samples[i].time) {
    spec time = samples[i].time
    spec (low, instant) = (piece_at(narrow, time), Span { start: time, end: time })
    prove sample_is_clear(narrow, low, samples, i)
    a_wider_ceiling_is_nowhere_lower(narrow, low, wide, high, time)
    lines_can_be_read(narrow, low, instant)
    lines_can_be_read(wide, high, instant)
    spec (lower, higher) =
      (narrow.lines_at(narrow.pieces[low], time), wide.lines_at(wide.pieces[high], time))
    raise(Line.level(samples[i].value), lower, instant, higher, instant)
  }
}

// The time that a piece shares with the line to sample `i`.
spec fn leg_of(ceiling: Ceiling, index: Int, samples: [Sample], i: Int) -> Span {
  require 0 < i < samples.size, 0 <= index < ceiling.pieces.size - 1

  Span {
    start: max(samples[i - 1].time, ceiling.pieces[index].start),
    end: min(samples[i].time, ceiling.pieces[index + 1].start),
  }
}

proof fn a_bend_stays_clear(samples: [Sample], i: Int, narrow: Ceiling, wide: Ceiling, high: Int) {
  require stays_under_narrower(samples, narrow, wide), 0 <= high < wide.pieces.size

  claim bend_is_clear(wide, high, samples, i)

  spec time = wide.pieces[high].start
  if 0 < i < samples.size and samples[i - 1].time < time < samples[i].time {
    spec (low, instant) = (piece_at(narrow, time), Span { start: time, end: time })
    spec signal = Line { start: samples[i - 1], end: samples[i] }
    spec start = narrow.pieces[low].start
    spec whole = if start == time {
      Span { start, end: start }
    } else {
      leg_of(narrow, low, samples, i)
    }

    spec (lower, higher) =
      (narrow.lines_at(narrow.pieces[low], time), wide.lines_at(wide.pieces[high], time))
    prove bend_is_clear(narrow, low, samples, i) and leg_is_clear(narrow, low, samples, i)
    a_wider_ceiling_is_nowhere_lower(narrow, low, wide, high, time)
    lines_can_be_read(narrow, low, whole)
    lines_can_be_read(wide, high, instant)
    raise(signal, lower, whole, higher, instant)
  }
}

// A piece of the wide ceiling can overlap many of the narrow one's, which this takes in turn.
proof fn a_leg_stays_clear(
  samples: [Sample],
  i: Int,
  narrow: Ceiling,
  low: Int,
  wide: Ceiling,
  high: Int,
  span: Span,
) {
  require stays_under_narrower(samples, narrow, wide), 0 < i < samples.size
  require samples[i - 1].time <= span.start < span.end <= samples[i].time
  require is_within(span, wide, high), narrow.has_in_piece(low, span.start)
  decreases narrow.pieces.size - low

  spec signal = Line { start: samples[i - 1], end: samples[i] }
  spec higher = wide.lines_along(wide.pieces[high])
  claim is_clear(signal, higher, span)

  prove low + 1 < narrow.pieces.size
  spec middle = narrow.pieces[low + 1].start
  spec first = if middle < span.end { Span { start: span.start, end: middle } } else { span }
  spec whole = leg_of(narrow, low, samples, i)
  prove leg_is_clear(narrow, low, samples, i)
  a_wider_ceiling_is_nowhere_lower(narrow, low, wide, high, span.start)
  lines_can_be_read(narrow, low, whole)
  lines_can_be_read(wide, high, first)
  raise(signal, narrow.lines_along(narrow.pieces[low]), whole, higher, first)
  if middle < span.end {
    a_leg_stays_clear(samples, i, narrow, low + 1, wide, high, Span {
      start: middle,
      end: span.end,
    })

    lines_can_be_read(wide, high, span)
    splice(signal, higher, span, middle)
  }
}

pub proof fn a_curve_stays_under_a_wider_ceiling(
  samples: [Sample],
  narrow: Ceiling,
  wide: Ceiling,
) {
  require overruns_are_lawful(), is_valid(samples), is_wider(wide, narrow)
  require stays_under(narrow, samples)

  claim stays_under(wide, samples)

  prove every high in 0..wide.pieces.size {
    every i in 0..samples.size {
      sample_is_clear(wide, high, samples, i)
        and bend_is_clear(wide, high, samples, i)
        and leg_is_clear(wide, high, samples, i)
    }
  } by {
    a_sample_stays_clear(samples, i, narrow, wide, high)
    a_bend_stays_clear(samples, i, narrow, wide, high)
    if i > 0 and high + 1 < wide.pieces.size {
      spec span = leg_of(wide, high, samples, i)
      if span.start < span.end {
        a_leg_stays_clear(samples, i, narrow, piece_at(narrow, span.start), wide, high, span)
      }
    }
  }
}
