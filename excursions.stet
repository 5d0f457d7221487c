// Follows a recording along a tube, and lists where it's outside.

import ./ceiling { Ceiling }
import ./crossing { Overrun, find_overrun }
import ./curve { Curve, Span }
import ./line { Line }

pub type Side = above | below

// One unbroken stretch outside the tube. It's a single instant if the recording jumps out and back.
pub data Excursion {
  side: Side,
  start: F64,
  end: F64,
  depth: F64,  // The greatest distance in value from the tube's edge.
  deepest_at: F64,
} where start <= deepest_at <= end and depth > 0

// Returns the excursions within `span`, which the recording and the tube both have to cover.
pub fn find_excursions(
  upper: Ceiling,
  mirrored_lower: Ceiling,
  recording: Curve,
  span: Span,
) -> List<Excursion> {
  claim are_in_order(result)

  above = sweep(upper, recording, span, :above)
  below = sweep(mirrored_lower, recording.mirrored(), span, :below)
  put_in_order(above + below)
}

pub spec fn are_in_order(excursions: [Excursion]) -> Bool {
  every later in 0..excursions.size {
    every earlier in 0..later { excursions[earlier].end <= excursions[later].start }
  }
}

// Where a recording goes straight through a thin tube, rounding can put its exit on one side before
// its entry from the other. So this sorts by the middles, which rounding can't move far, and then
// starts each excursion no earlier than the last one ended.
fn put_in_order(take found: List<Excursion>) -> List<Excursion> {
  claim are_in_order(result)
  claim result.size == (old found).size

  found.sort_by(each => (each.start + each.end, each.start, each.end))
  var ordered = List<Excursion>()
  for next in found {
    start = max(next.start, ordered.last()?.end else next.start)
    end = max(next.end, start)
    ordered.push(Excursion { ..next, start, end, deepest_at: max(next.deepest_at, start) })
  }

  ordered
}

// Visits each instant at which the curve or the ceiling bends, and each stretch between two of
// them.
fn sweep(ceiling: Ceiling, curve: Curve, span: Span, side: Side) -> List<Excursion> {
  samples = curve.samples
  var trail = Trail { side }, time = span.start, piece_index = ceiling.find_piece(time)
  var next = samples.partition_point(sample => sample.time < time)
  loop {
    piece = ceiling.pieces[piece_index]
    lines = ceiling.lines_at(piece, time)
    instant = Span { start: time, end: time }
    if samples[next].time > time {
      trail.add(find_overrun(line_to(curve, next), lines, instant))
    }

    while samples.get(next) is some(sample) and sample.time == time {
      trail.add(find_overrun(Line.level(sample.value), lines, instant))
      next += 1
    }

    if time == span.end { return trail.excursions }

    piece_end = ceiling.pieces[piece_index + 1].start
    stretch = Span { start: time, end: min(samples[next].time, piece_end) }
    trail.add(find_overrun(line_to(curve, next), ceiling.lines_along(piece), stretch))
    time = stretch.end
    if time == piece_end { piece_index += 1 }
  }
}

fn line_to(curve: Curve, index: Int) -> Line {
  Line { start: curve.samples[index - 1], end: curve.samples[index] }
}

// Joins overruns into excursions. At an instant, the ceiling is at least as high as just before and
// just after, so an overrun there always connects with those of the stretches on either side.
type Trail { side: Side, excursions: List<Excursion> = [], is_outside: Bool = false }

fn Trail.add(edit self, overrun: Overrun?) {
  was_outside = replace(edit @is_outside, overrun is not none)
  Overrun { start, end, depth, deepest_at } = overrun else return
  if not was_outside {
    @excursions.push(Excursion { side: @side, start, end, depth, deepest_at })
    return
  }

  edit current = @excursions[@excursions.size - 1]
  current.end = end
  if depth > current.depth { current = Excursion { ..current, depth, deepest_at } }
}
