// The upper edge of a tube. The lower edge is the ceiling of the mirrored reference.
//
// Picture a box around each sample, as wide and as tall as the tolerance, that slides along the
// reference to the next. What it sweeps has the highest of three things for its ceiling: the line
// through the boxes' early corners, the line through their late corners, and the top of the highest
// box that spans the time.

part proofs/ceiling

import ./crossing { is_plainly_clear }
import ./curve { Sample, is_valid }
import ./line { Line }
import ./numbers { is_in_range }

// How far a signal may be from the reference, in either direction. Both apply at once.
pub data Tolerance { time: F64, value: F64 }

pub fn Tolerance.is_valid(self) -> Bool {
  @time >= 0 and @value >= 0 and is_in_range(@time) and is_in_range(@value)
}

// The top of a sample's box.
pub data Top { early: F64, late: F64, value: F64 }

pub spec fn Top.is_over(self, point: Sample) -> Bool {
  @early <= point.time <= @late and point.value <= @value
}

// This is the only rounding that shapes the tube. It can't shrink a box as the tolerance grows, or
// leave a sample outside its own box.
fn top_of(sample: Sample, tolerance: Tolerance) -> Top {
  Top {
    early: sample.time - tolerance.time,
    late: sample.time + tolerance.time,
    value: sample.value + tolerance.value,
  }
}

// The ceiling is the highest of these, which may repeat.
pub type Lines = [Line; 3]

// A period inside which no box begins or ends. It lasts until the next piece starts.
pub type Piece {
  pub readonly start: F64,
  begun: Size,         // How many boxes have begun by the start.
  ended: Size,         // How many have ended by then.
  peak: F64?,          // The highest top that spans the piece.
  peak_at_start: F64,  // The same for its first instant, which counts the boxes that end there.
}

// The pieces run from the reference's first instant to its last, which has a piece to itself.
pub type Ceiling { pub readonly tops: List<Top>, pub readonly pieces: List<Piece> }
  claim are_in_order(@tops) and @pieces.size > 0 and are_rising(@pieces)
  claim every piece in @pieces { piece.fits(@tops) }
  claim every i in 1..@pieces.size { @pieces[i - 1].lasts_until(@pieces[i].start, @tops) }

spec fn are_rising(pieces: [Piece]) -> Bool {
  every later in 0..pieces.size {
    every earlier in 0..later { pieces[earlier].start < pieces[later].start }
  }
}

// Says what a piece's fields mean, by looking at every box.
spec fn Piece.fits(self, tops: [Top]) -> Bool {
  0 < @begun <= tops.size
    and @ended <= tops.size
    and (every i, top in tops {
      (if i < @begun { top.early <= @start } else { @start < top.early })
        and if i < @ended { top.late <= @start } else { @start < top.late }
    })
    and (every top in tops {
      if top.early <= @start <= top.late { top.value <= @peak_at_start }
    })
    and (any top in tops {
      top.early <= @start <= top.late and identical(top.value, @peak_at_start)
    })
    and (every top in tops {
      if top.early <= @start < top.late { @peak is some(peak) and top.value <= peak }
    })
    and if @peak is some(peak) {
      any top in tops {
        top.early <= @start < top.late and identical(top.value, peak)
      }
    }
}

spec fn Piece.lasts_until(self, end: F64, tops: [Top]) -> Bool {
  every top in tops {
    not (@start < top.early < end) and not (@start < top.late < end)
  }
}

pub spec fn Ceiling.is_over(self, samples: [Sample], tolerance: Tolerance) -> Bool {
  @tops.size == samples.size > 0
    and @pieces[0].start == samples[0].time
    and @pieces[@pieces.size - 1].start == samples[samples.size - 1].time
    and every i, sample in samples {
      identical(@tops[i].early, sample.time - tolerance.time)
        and identical(@tops[i].late, sample.time + tolerance.time)
        and identical(@tops[i].value, sample.value + tolerance.value)
    }
}

// Says whether a line is a box's top, or a corner line of two neighbors, at this time.
pub spec fn is_edge(tops: [Top], line: Line, time: F64) -> Bool {
  any i, top in tops {
    (top.early <= time <= top.late and identical(line, Line.level(top.value)))
      or (i > 0
        and line.start.time <= time < line.end.time
        and is_corner_line(line, tops[i - 1], top))
  }
}

// The same, but for an edge that goes on after that time.
pub spec fn is_lasting_edge(tops: [Top], line: Line, time: F64) -> Bool {
  any i, top in tops {
    (top.early <= time < top.late and identical(line, Line.level(top.value)))
      or (i > 0
        and line.start.time <= time < line.end.time
        and is_corner_line(line, tops[i - 1], top))
  }
}

// Says whether a line runs between the same corners of two boxes.
pub spec fn is_corner_line(line: Line, from: Top, to: Top) -> Bool {
  line.start.value == from.value
    and line.end.value == to.value
    and ((line.start.time == from.early and line.end.time == to.early)
      or (line.start.time == from.late and line.end.time == to.late))
}

// Says whether a point is above all that the boxes sweep. This doesn't look at the pieces.
pub spec fn Ceiling.is_under(self, point: Sample) -> Bool {
  every line: Line {
    if is_edge(@tops, line, point.time) { line.is_under(point) }
  }
}

pub fn Ceiling.new(reference: [Sample], tolerance: Tolerance) -> Ceiling {
  require tolerance.is_valid(), not reference.is_empty()
  proved require is_valid(reference)

  claim result.is_over(reference, tolerance)
  claim never panics

  tops = reference.map(sample => top_of(sample, tolerance))
  last_time = reference[tops.size - 1].time
  prove are_in_order(tops)
  var pieces = List<Piece>(), time = reference[0].time, begun = 0, ended = 0

  // The open boxes that no later one is as high as, so that the first is the highest.
  var contenders = Deque<Top>()
  loop {
    invariant time <= last_time and 0 <= begun <= tops.size and 0 <= ended <= tops.size
    invariant any top in tops { top.early <= time <= top.late }
    invariant (if pieces.size > 0 { pieces[0].start } else { time }) == reference[0].time
    invariant are_rising(pieces) and every piece in pieces { piece.start < time }
    invariant every piece in pieces { piece.fits(tops) }
    invariant every i in 1..pieces.size { pieces[i - 1].lasts_until(pieces[i].start, tops) }
    invariant if pieces.last() is some(piece) { piece.lasts_until(time, tops) }
    invariant every top in tops[..begun] { top.early <= time }
    invariant every top in tops[begun..] { time <= top.late }
    invariant every top in tops[..ended] { top.late <= time }
    invariant are_contenders(contenders.items(), tops, begun, time)

    while tops.get(begun) is some(top) and top.early <= time {
      invariant 0 <= begun <= tops.size
      invariant every each in tops[..begun] { each.early <= time }
      invariant every each in tops[begun..] { time <= each.late }
      invariant are_contenders(contenders.items(), tops, begun, time)

      spec before = contenders.items()
      while contenders.last() is some(last) and last.value <= top.value {
        invariant contenders.size <= before.size
          and identical(contenders.items(), before[..contenders.size])
        invariant every i in contenders.size..before.size { before[i].value <= top.value }

        _ = contenders.pop_back()
      }

      proof a_box_becomes_a_contender(before, contenders.size, tops, begun, time)
      contenders.push_back(top)
      begun += 1
    }

    prove every top in tops[begun..] { time < top.early }
    peak_at_start = contenders.first()?.value else panic("every piece starts on a box")
    while tops.get(ended) is some(top) and top.late <= time {
      invariant 0 <= ended <= tops.size and every each in tops[..ended] { each.late <= time }

      ended += 1
    }

    spec open = contenders.items()
    while contenders.first() is some(top) and top.late <= time {
      invariant contenders.size <= open.size
        and identical(contenders.items(), open[open.size - contenders.size..])
      invariant every i in 0..open.size - contenders.size { open[i].late <= time }

      _ = contenders.pop_front()
    }

    piece = Piece { start: time, begun, ended, peak: contenders.first()?.value, peak_at_start }
    prove piece.fits(tops)
    pieces.push(piece)
    if time == last_time { return Ceiling { tops, pieces } }

    prove last_time <= tops[tops.size - 1].late
    time = min(last_time, tops[ended].late)
    if tops.get(begun) is some(top) { time = min(time, top.early) }
    prove tops[ended].early <= time <= tops[ended].late
      or tops[tops.size - 1].early <= time
      or (begun < tops.size and tops[begun].early == time)
  }
}

pub spec fn Ceiling.has_in_piece(self, index: Int, time: F64) -> Bool {
  0 <= index < @pieces.size
    and (time == @pieces[index].start
      or (index + 1 < @pieces.size and @pieces[index].start < time < @pieces[index + 1].start))
}

// Returns the index of the piece that holds a time in the reference's span.
pub fn Ceiling.find_piece(self, time: F64) -> Int {
  claim if @pieces[0].start <= time <= @pieces[@pieces.size - 1].start {
    @has_in_piece(result, time)
  }

  @pieces.partition_point(piece => piece.start <= time) - 1
}

pub fn Ceiling.value_at(self, time: F64) -> F64 {
  [a, b, c] = @lines_at(@pieces[@find_piece(time)], time)
  max(a.nearest_value_at(time), max(b.nearest_value_at(time), c.nearest_value_at(time)))
}

// Returns the lines for one instant of a piece. Where the ceiling jumps, this is its highest point.
pub fn Ceiling.lines_at(self, piece: Piece, time: F64) -> Lines {
  var lines = @lines_along(piece)
  if time == piece.start { lines[0] = Line.level(piece.peak_at_start) }
  lines
}

// Returns the lines for all of a piece but its first instant.
pub fn Ceiling.lines_along(self, piece: Piece) -> Lines {
  early = @corner_line(piece.begun, top => top.early)
  late = @corner_line(piece.ended, top => top.late)
  [if piece.peak is some(peak) { Line.level(peak) } else { early }, early, late]
}

// Returns the line to a corner of box `next` from the one before. Past either end of the reference,
// the end's own box spans the time, so its top stands in.
fn Ceiling.corner_line(self, next: Size, corner: fn(Top) -> F64) -> Line {
  if next == 0 { return Line.level(@tops[0].value) }
  from = @tops[next - 1]
  to = @tops.get(next) else return Line.level(from.value)
  Line {
    start: Sample { time: corner(from), value: from.value },
    end: Sample { time: corner(to), value: to.value },
  }
}
