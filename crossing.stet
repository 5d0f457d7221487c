// Where one line of a signal is above a ceiling's three lines at once.

import ./ceiling { Lines }
import ./curve { Sample }
import ./line { Line, interpolate, is_trusted }
import ./spans { Span }

// When a line is above the ceiling, and the first place where it's farthest above.
pub data Overrun {
  start: F64,
  end: F64,
  depth: F64,
  deepest_at: F64,
  crosses_out: Bool,  // It wasn't yet above at the span's start, even if `start` rounds to that.
} where start <= end

// How far the signal is above one line, at the two ends of a span. It's linear in between, where a
// time is given as a share of the span.
data Gap { line: Line, first: F64, last: F64 }

fn Gap.is_opening(self) -> Bool { @first <= 0 < @last }
fn Gap.is_closing(self) -> Bool { @first > 0 >= @last }
fn Gap.at(self, share: F64) -> F64 { interpolate(@first, @last, share) }

fn share_at_zero(first: F64, last: F64) -> F64 { first / (first - last) }

// Whether there's an overrun is decided exactly. Its times and depth are rounded.
pub fn find_overrun(signal: Line, lines: Lines, span: Span) -> Overrun? {
  claim if is_plainly_clear(signal, lines) { result is none }
  claim if identical(signal, Line.level(signal.start.value))
      and span.start == span.end
      and every line in lines {
        line.is_under(Sample { time: span.start, value: signal.start.value })
      } {
    result is not none
  }

  claim if span.start <= span.end and result is some(overrun) {
    span.start <= overrun.start and overrun.end <= span.end
  }

  // This takes no arithmetic, which lets a proof show that a curve passes against itself.
  if lines.any(line => signal.is_plainly_under(line)) { return none }

  var gaps = [Gap { line: signal, first: 0, last: 0 }; 3]
  for i, line in lines {
    first = signal.gap_over(line, span.start)
    last = if span.end == span.start { first } else { signal.gap_over(line, span.end) }
    if first <= 0 and last <= 0 { return none }
    gaps[i] = Gap { line, first, last }
  }

  var opens = 0.0, closes = 1.0
  for gap in gaps {
    if gap.is_closing() { closes = min(closes, share_at_zero(gap.first, gap.last)) }
    if gap.is_opening() {
      opens = max(opens, share_at_zero(gap.first, gap.last))
      for other in gaps {
        if other.is_closing() and not opens_first(signal, gap.line, other.line, span) {
          return none
        }
      }
    }
  }

  // In an overrun that's thinner than rounding, the end can come out before the start.
  start = interpolate(span.start, span.end, opens)
  end = max(start, interpolate(span.start, span.end, closes))
  deepest = find_deepest(signal, gaps, span)
  Overrun {
    start,
    end,
    depth: deepest.depth,
    deepest_at: interpolate(span.start, span.end, deepest.share).clamp(start, end),
    crosses_out: gaps.any(gap => gap.is_opening()),
  }
}

pub spec fn is_plainly_clear(signal: Line, lines: Lines) -> Bool {
  any line in lines { signal.is_plainly_under(line) }
}

// Says whether the signal gets above one line before it drops below another, as it does when it
// cuts across a notch in the ceiling. This compares the two crossings' shares, multiplied out.
fn opens_first(signal: Line, opening: Line, closing: Line, span: Span) -> Bool {
  product =
    signal.scaled_gap_over(opening, span.end).mul(signal.scaled_gap_over(closing, span.start))
  rival = signal.scaled_gap_over(opening, span.start).mul(signal.scaled_gap_over(closing, span.end))
  product.sub(rival).sign() > 0
}

// How far the signal is above the ceiling, at some share of the span.
data Sounding { share: F64, depth: F64 }

fn sounding_at(gaps: [Gap; 3], share: F64) -> Sounding {
  Sounding { share, depth: min(gaps[0].at(share), min(gaps[1].at(share), gaps[2].at(share))) }
}

// The depth is greatest at an end of the span, or where two of the lines cross.
fn find_deepest(signal: Line, gaps: [Gap; 3], span: Span) -> Sounding {
  var deepest = deeper_of(sounding_at(gaps, 0), sounding_at(gaps, 1))
  for (i, j) in [(0, 1), (0, 2), (1, 2)] {
    first = gaps[i].first - gaps[j].first
    last = gaps[i].last - gaps[j].last
    if first.sign() * last.sign() >= 0 { continue }

    // Beside a tall line, rounding can move a gap by more than the whole depth.
    share = share_at_zero(first, last)
    terms = signal.height() + gaps.sum(gap => gap.line.height())
    sounding = if gaps.all(gap => is_trusted(gap.at(share), terms)) {
      sounding_at(gaps, share)
    } else {
      exact_sounding(signal, gaps, gaps[i].line, gaps[j].line, span) else continue
    }

    deepest = deeper_of(deepest, sounding)
  }

  deepest
}

// Of two that are equally deep, this returns the earlier.
fn deeper_of(one: Sounding, other: Sounding) -> Sounding {
  if (other.depth, -other.share) > (one.depth, -one.share) { other } else { one }
}

// Returns the sounding where two lines cross, or none if they only seemed to because of rounding.
fn exact_sounding(signal: Line, gaps: [Gap; 3], one: Line, other: Line, span: Span) -> Sounding? {
  first = one.scaled_gap_over(other, span.start)
  last = one.scaled_gap_over(other, span.end)
  if first.sign() * last.sign() >= 0 { return none }

  // The crossing is at the share first / change, so each gap there is a weighted mean of its ends.
  change = first.sub(last)
  var depth = F64.infinity()
  for gap in gaps {
    at_start = signal.scaled_gap_over(gap.line, span.start)
    at_end = signal.scaled_gap_over(gap.line, span.end)
    scale = change.mul(signal.exact_duration()).mul(gap.line.exact_duration())
    depth = min(depth, at_end.mul(first).sub(at_start.mul(last)).divide_to_float(scale))
  }

  Sounding { share: first.divide_to_float(change), depth }
}
