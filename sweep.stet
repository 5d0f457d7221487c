// Follows a recording along a tube, and lists where it's outside.

part proofs/sweep

import ./ceiling { Ceiling, a_ceiling_is_made_of_edges }
import ./crossing { Overrun, find_overrun }
import ./curve { Sample, is_valid, upside_down }
import ./excursions { Excursion, Side, are_in_order, are_within, is_reported }
import ./line { Line }
import ./proofs/verdict { bend_is_clear, leg_is_clear, sample_is_clear, stays_under }
import ./ranking { Ranked, in_signal_order, rank_at }
import ./spans { Span }
import ./trimming { without_overlaps }

// Returns the excursions within `span`, which the recording and the tube both have to cover.
pub fn find_excursions(
  upper: Ceiling,
  mirrored_lower: Ceiling,
  samples: [Sample],
  mirrored: [Sample],
  span: Span,
) -> List<Excursion> {
  proved require is_valid(samples), identical(mirrored, upside_down(samples))
  proved require is_shared(span, upper, samples), is_shared(span, mirrored_lower, samples)

  claim are_in_order(result) and are_within(result, span)
  claim result.is_empty() == (stays_under(upper, samples) and stays_under(mirrored_lower, mirrored))

  claim every sample in samples {
    if span.has(sample.time) and upper.is_under(sample) { is_reported(result, sample.time, :above) }
  }

  claim every sample in mirrored {
    if span.has(sample.time) and mirrored_lower.is_under(sample) {
      is_reported(result, sample.time, :below)
    }
  }

  above = sweep(upper, samples, span, :above)
  below = sweep(mirrored_lower, mirrored, span, :below)
  without_overlaps(in_signal_order(above + below))
}

// Says whether a span is all of the time that a ceiling and a curve both cover.
pub spec fn is_shared(span: Span, ceiling: Ceiling, samples: [Sample]) -> Bool {
  samples.size > 0
    and span.start <= span.end
    and span.start == max(ceiling.pieces[0].start, samples[0].time)
    and span.end
      == min(ceiling.pieces[ceiling.pieces.size - 1].start, samples[samples.size - 1].time)
}

// Visits each instant at which the curve or the ceiling bends, and each leg between two of them.
// A leg is the time that one line of the curve shares with one piece. No visit may be skipped, even
// a clear one, since ranking.stet compares the two sides by their counts of visits.
fn sweep(ceiling: Ceiling, samples: [Sample], span: Span, side: Side) -> List<Ranked> {
  proved require is_valid(samples), is_shared(span, ceiling, samples)

  claim result.is_empty() == stays_under(ceiling, samples)
  claim every each in result { each.excursion.side == side }
  claim are_within(result.map(each => each.excursion), span)
  claim has_reported(result, ceiling, samples, span, samples.size)

  var trail = Trail { side }, time = span.start, index = ceiling.find_piece(time)
  var next = samples.partition_point(sample => sample.time < time)
  loop {
    invariant span.start <= time <= span.end and is_at(ceiling, index, samples, next, time)
    invariant if trail.is_empty() { is_clear_before(ceiling, samples, time) }
    invariant if stays_under(ceiling, samples) { trail.is_empty() }
    invariant trail.side == side and trail.ends_by(time)
    invariant has_reported(trail.found, ceiling, samples, span, next)
    invariant trail.starts_from(span.start)

    piece = ceiling.pieces[index]
    lines = ceiling.lines_at(piece, time)
    spec was_empty = trail.is_empty()
    if samples[next].time > time {
      trail.add(find_overrun(line_to(samples, next), lines, instant(piece.start)))
      prove trail.is_empty() == (was_empty and bend_is_clear(ceiling, index, samples, next))
    }

    spec (first, is_empty) = (next, trail.is_empty())
    while samples.get(next) is some(sample) and sample.time == time {
      invariant first <= next <= samples.size and every i in first..next { samples[i].time == time }
      invariant trail.is_empty()
        == (is_empty and every i in first..next { sample_is_clear(ceiling, index, samples, i) })
      invariant trail.side == side and trail.ends_by(time)
      invariant has_reported(trail.found, ceiling, samples, span, next)
      invariant trail.starts_from(span.start)

      proof a_ceiling_is_made_of_edges(ceiling, index, sample.time)
      trail.add(find_overrun(Line.level(sample.value), lines, instant(sample.time)))
      next += 1
    }

    prove if stays_under(ceiling, samples) { trail.is_empty() }
    prove if trail.is_empty() { is_clear_at(ceiling, samples, time) }
    if time == span.end { return trail.found }

    signal = line_to(samples, next)
    piece_end = ceiling.pieces[index + 1].start
    proof a_sweep_skips_nothing(ceiling, index, samples, next, time)
    start = max(signal.start.time, piece.start)
    time = min(signal.end.time, piece_end)
    spec is_still_empty = trail.is_empty()
    trail.add(find_overrun(signal, ceiling.lines_along(piece), Span { start, end: time }))
    prove trail.is_empty() == (is_still_empty and leg_is_clear(ceiling, index, samples, next))
    if time == piece_end { index += 1 }
  }
}

fn instant(time: F64) -> Span { Span { start: time, end: time } }

fn line_to(samples: [Sample], index: Int) -> Line {
  Line { start: samples[index - 1], end: samples[index] }
}

// Gathers overruns into excursions. At an instant, the ceiling is at least as high as just before
// and just after, so an overrun there always connects with those of the legs on either side.
type Trail {
  side: Side,
  found: List<Ranked> = [],
  is_outside: Bool = false,  // The latest visit found an overrun.
  visits: Int = 0,  // How many the sweep has made, inside or outside. It ranks each new excursion.
}
  claim every each in @found { each.excursion.side == @side }

spec fn Trail.is_empty(self) -> Bool { @found.is_empty() }

spec fn Trail.starts_from(self, time: F64) -> Bool {
  every each in @found { time <= each.excursion.start }
}

spec fn Trail.ends_by(self, time: F64) -> Bool {
  every each in @found { each.excursion.end <= time }
}

spec fn Trail.has(self, time: F64) -> Bool {
  any each in @found { each.excursion.has(time) }
}

// Records one visit, and any overrun that it found.
fn Trail.add(edit self, overrun: Overrun?) {
  claim @is_empty() == ((old self).is_empty() and overrun is none)
  claim @side == old @side
  claim if overrun is none { identical(@found, old @found) }
  claim if overrun is some(added) and (old self).ends_by(added.start) {
    @ends_by(added.end) and every time: F64 {
      if added.start <= time <= added.end or (old self).has(time) { @has(time) }
    }
  }

  claim every time: F64 {
    if overrun is some(added) and time <= added.start and (old self).starts_from(time) {
      @starts_from(time)
    }
  }

  @visits += 1
  was_outside = replace(edit @is_outside, overrun is not none)
  Overrun { start, end, depth, deepest_at, crosses_out } = overrun else return
  if not was_outside {
    excursion = Excursion { side: @side, start, end, depth, deepest_at }
    @found.push(Ranked { excursion, rank: rank_at(@visits, crosses_out) })
    return
  }

  edit current = @found[@found.size - 1].excursion
  current.end = end
  if depth > current.depth { current = Excursion { ..current, depth, deepest_at } }
}
