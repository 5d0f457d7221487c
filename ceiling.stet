// The upper edge of a tube. The lower edge is the ceiling of the mirrored reference.
//
// Picture a box around each sample, as wide and as tall as the tolerance, that slides along the
// reference to the next. What it sweeps has the highest of three things for its ceiling: the line
// through the boxes' early corners, the line through their late corners, and the top of the highest
// box that spans the time.

import ./curve { Curve, Sample, is_in_range }
import ./line { Line }

// How far a signal may be from the reference, in either direction. Both apply at once.
pub data Tolerance { time: F64, value: F64 }

pub fn Tolerance.is_valid(self) -> Bool {
  @time >= 0 and @value >= 0 and is_in_range(@time) and is_in_range(@value)
}

// The top of a sample's box.
pub data Top { early: F64, late: F64, value: F64 }

// This is the only rounding that shapes the tube. It can't shrink a box as the tolerance grows, or
// leave a sample outside its own box.
pub fn top_of(sample: Sample, tolerance: Tolerance) -> Top {
  Top {
    early: sample.time - tolerance.time,
    late: sample.time + tolerance.time,
    value: sample.value + tolerance.value,
  }
}

// The ceiling is the highest of these, which may repeat.
pub type Lines = [Line; 3]

// A stretch inside which no box begins or ends. It lasts until the next piece starts.
pub type Piece {
  pub readonly start: F64,
  begun: Size,         // How many boxes have begun by the start.
  ended: Size,         // How many have ended by then.
  peak: F64?,          // The highest top that spans the piece.
  peak_at_start: F64,  // The same for its first instant, which counts the boxes that end there.
}

// The pieces run from the reference's first instant to its last, which has a piece to itself.
pub type Ceiling { tops: List<Top>, pub readonly pieces: List<Piece> }

pub fn Ceiling.new(reference: Curve, tolerance: Tolerance) -> Ceiling {
  require tolerance.is_valid(), not reference.samples.is_empty()

  tops = reference.samples.map(sample => top_of(sample, tolerance))
  last_time = reference.samples[tops.size - 1].time
  var pieces = List<Piece>(), time = reference.samples[0].time, begun = 0, ended = 0

  // The open boxes that no later one is as high as, so that the first is the highest.
  var contenders = Deque<Top>()
  loop {
    while tops.get(begun) is some(top) and top.early <= time {
      while contenders.last() is some(last) and last.value <= top.value {
        _ = contenders.pop_back()
      }

      contenders.push_back(top)
      begun += 1
    }

    peak_at_start = contenders.first()?.value else panic("every piece starts on a box")
    while tops.get(ended) is some(top) and top.late <= time { ended += 1 }
    while contenders.first() is some(top) and top.late <= time { _ = contenders.pop_front() }
    pieces.push(Piece { start: time, begun, ended, peak: contenders.first()?.value, peak_at_start })
    if time == last_time { return Ceiling { tops, pieces } }

    time = min(last_time, tops[ended].late)
    if tops.get(begun) is some(top) { time = min(time, top.early) }
  }
}

// Returns the index of the piece that holds a time in the reference's span.
pub fn Ceiling.find_piece(self, time: F64) -> Int {
  @pieces.partition_point(piece => piece.start <= time) - 1
}

pub fn Ceiling.value_at(self, time: F64) -> F64 {
  [a, b, c] = @lines_at(@pieces[@find_piece(time)], time)
  max(a.value_at(time), max(b.value_at(time), c.value_at(time)))
}

// Returns the lines for one instant of a piece. Where the ceiling jumps, this is its highest point.
pub fn Ceiling.lines_at(self, piece: Piece, time: F64) -> Lines {
  var lines = @lines_along(piece)
  if time == piece.start { lines[0] = Line.level(piece.peak_at_start) }
  lines
}

// Returns the lines for all of a piece but its first instant.
pub fn Ceiling.lines_along(self, piece: Piece) -> Lines {
  early = @corner_line(piece.begun, top => top.early)
  late = @corner_line(piece.ended, top => top.late)
  [if piece.peak is some(peak) { Line.level(peak) } else { early }, early, late]
}

// Returns the line to a corner of box `next` from the one before. Past either end of the reference,
// the end's own box spans the time, so its top stands in.
fn Ceiling.corner_line(self, next: Size, corner: fn(Top) -> F64) -> Line {
  if next == 0 { return Line.level(@tops[0].value) }
  from = @tops[next - 1]
  to = @tops.get(next) else return Line.level(from.value)
  Line {
    start: Sample { time: corner(from), value: from.value },
    end: Sample { time: corner(to), value: to.value },
  }
}
