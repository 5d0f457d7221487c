// Joins the excursions that are parts of one event.

part proofs/joining

import ./curve { Curve, is_uncovered_time_of }
import ./excursions { Excursion, are_in_order }
import ./section { keep_to }
import ./spans { Span }

// Holds what decides whether two excursions in a row are one event.
pub data Joining {
  time: F64,
  unjudged: [Span],    // The reference's uncovered time.
  unrecorded: [Span],  // The recording's.
}

fn Joining.connects(self, earlier: Excursion, later: Excursion) -> Bool {
  earlier.side == later.side and @bridges(Span { start: earlier.end, end: later.start })
}

// The signal isn't known to be back inside during a dropout, so nothing joins across one. No other
// uncovered time can come between two excursions.
fn Joining.bridges(self, between: Span) -> Bool {
  between.end - between.start <= @time
    and not overlaps_any(between, @unjudged)
    and not overlaps_any(between, @unrecorded)
}

fn overlaps_any(span: Span, uncovered: [Span]) -> Bool {
  claim every curve: Curve {
    if is_uncovered_time_of(uncovered, curve)
        and span.start <= span.end
        and curve.covers(span.start)
        and curve.covers(span.end) {
      result or curve.covers_all(span)
    }
  }

  claim every curve: Curve {
    if is_uncovered_time_of(uncovered, curve) and curve.covers_all(span) { not result }
  }

  index = uncovered.partition_point(each => each.end <= span.start)
  uncovered.get(index) is some(next) and next.start < span.end
}

// Says whether each part lies within a whole on the same side that's at least as deep.
pub spec fn take_in(wholes: [Excursion], parts: [Excursion]) -> Bool {
  every part in parts {
    any whole in wholes {
      whole.side == part.side
        and whole.start <= part.start
        and part.end <= whole.end
        and whole.depth >= part.depth
    }
  }
}

// Says whether each whole has its start, its end and its deepest point from parts on its side, and
// no other time than theirs and what's briefly spent inside between two of them.
pub spec fn are_made_of(wholes: [Excursion], parts: [Excursion], joining_time: F64) -> Bool {
  every whole in wholes {
    (any part in parts { part.side == whole.side and part.start == whole.start })
      and (any part in parts { part.side == whole.side and part.end == whole.end })
      and (any part in parts {
        part.side == whole.side
          and part.depth == whole.depth
          and part.deepest_at == whole.deepest_at
      })
      and every i in 1..parts.size {
        if whole.start < parts[i].start and parts[i - 1].end < whole.end {
          parts[i - 1].side == whole.side
            and parts[i].side == whole.side
            and parts[i].start - parts[i - 1].end <= joining_time
        }
      }
  }
}

// Says whether each two in a row are on different sides, too far apart, or parted by a dropout.
pub spec fn are_separate_events(
  wholes: [Excursion],
  joining_time: F64,
  reference: Curve,
  recording: Curve,
) -> Bool {
  every i in 1..wholes.size {
    wholes[i - 1].side != wholes[i].side
      or not (wholes[i].start - wholes[i - 1].end <= joining_time)
      or not reference.covers_all(Span { start: wholes[i - 1].end, end: wholes[i].start })
      or not recording.covers_all(Span { start: wholes[i - 1].end, end: wholes[i].start })
  }
}

pub fn Joining.join(self, parts: [Excursion]) -> List<Excursion> {
  proved require are_in_order(parts)

  claim are_in_order(result) and result.is_empty() == parts.is_empty()
  claim take_in(result, parts) and are_made_of(result, parts, @time)
  claim every reference: Curve {
    every recording: Curve {
      if is_uncovered_time_of(@unjudged, reference)
          and is_uncovered_time_of(@unrecorded, recording) {
        are_separate_events(result, @time, reference, recording)
      }
    }
  }

  claim result.size == @count_events(parts, parts.size)
  claim every curve: Curve {
    if @has_uncovered_time_of(curve) and keep_to(parts, curve) { keep_to(result, curve) }
  }

  var joined = List<Excursion>()
  for i, part in parts {
    invariant are_in_order(joined) and joined.is_empty() == (i == 0)
    invariant if i > 0 { identical(joined[joined.size - 1].end, parts[i - 1].end) }
    invariant take_in(joined, parts[..i]) and are_made_of(joined, parts, @time)
    invariant every j in 1..joined.size { not @connects(joined[j - 1], joined[j]) }
    invariant joined.size == @count_events(parts, i)
    invariant if i > 0 { joined[joined.size - 1].side == parts[i - 1].side }
    invariant every curve: Curve {
      if @has_uncovered_time_of(curve) and keep_to(parts, curve) { keep_to(joined, curve) }
    }

    if i > 0 and @connects(parts[i - 1], part) {
      edit whole = joined[joined.size - 1]
      deepest = if part.depth > whole.depth { part } else { whole }
      whole = Excursion { ..deepest, start: whole.start, end: part.end }
    } else {
      joined.push(part)
    }
  }

  joined
}
