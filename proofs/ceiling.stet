// Why a ceiling's pieces are right.

part of ceiling

spec fn are_in_order(tops: [Top]) -> Bool {
  (every top in tops { top.early <= top.late and top.value == top.value })
    and every later in 0..tops.size {
      every earlier in 0..later {
        tops[earlier].early <= tops[later].early and tops[earlier].late <= tops[later].late
      }
    }
}

// Each is a box that has begun and not ended, and is lower than the ones before it, but ends no
// sooner. Each other such box is no higher than one of them that lasts as long.
spec fn are_contenders(contenders: [Top], tops: [Top], begun: Int, time: F64) -> Bool {
  (every each in contenders {
    time <= each.late and any i, top in tops { i < begun and identical(top, each) }
  })
    and (every later in 0..contenders.size {
      every earlier in 0..later {
        contenders[later].value < contenders[earlier].value
          and contenders[earlier].late <= contenders[later].late
      }
    })
    and every i, top in tops {
      if i < begun and time <= top.late {
        any each in contenders { top.value <= each.value and top.late <= each.late }
      }
    }
}

proof fn a_box_becomes_a_contender(
  contenders: [Top],
  kept: Int,
  tops: [Top],
  begun: Int,
  time: F64,
) {
  require are_in_order(tops), 0 <= begun < tops.size, 0 <= kept <= contenders.size
  require are_contenders(contenders, tops, begun, time), time <= tops[begun].late
  require every i in kept..contenders.size { contenders[i].value <= tops[begun].value }
  require if kept > 0 { not (contenders[kept - 1].value <= tops[begun].value) }

  claim are_contenders(contenders[..kept] + [tops[begun]], tops, begun + 1, time)
}

pub proof fn a_ceiling_is_over_each_box(ceiling: Ceiling, index: Int, i: Int, point: Sample) {
  require 0 <= i < ceiling.tops.size, ceiling.tops[i].is_over(point)
  require ceiling.has_in_piece(index, point.time)

  spec piece = ceiling.pieces[index]
  claim is_plainly_clear(Line.level(point.value), ceiling.lines_at(piece, point.time))
  claim if point.time < ceiling.tops[i].late {
    is_plainly_clear(Line.level(point.value), ceiling.lines_along(piece))
  }
}

// A line that rises is under the next box once that has begun, and until then, under the line
// through the early corners. One that falls is under its first box, and then the late corners.
pub proof fn a_ceiling_is_over_lines_between_boxes(
  ceiling: Ceiling,
  index: Int,
  i: Int,
  line: Line,
  time: F64,
) {
  require 0 < i < ceiling.tops.size
  require ceiling.tops[i - 1].is_over(line.start), ceiling.tops[i].is_over(line.end)
  require ceiling.has_in_piece(index, time), line.start.time <= time < line.end.time

  spec piece = ceiling.pieces[index]
  claim is_plainly_clear(line, ceiling.lines_along(piece))
  claim is_plainly_clear(line, ceiling.lines_at(piece, time))
}

pub proof fn a_ceiling_is_made_of_edges(ceiling: Ceiling, index: Int, time: F64) {
  require ceiling.has_in_piece(index, time)

  spec piece = ceiling.pieces[index]
  claim every line in ceiling.lines_at(piece, time) { is_edge(ceiling.tops, line, time) }
  claim if index + 1 < ceiling.pieces.size {
    every line in ceiling.lines_along(piece) { is_lasting_edge(ceiling.tops, line, time) }
  }

  spec (tops, lines) = (ceiling.tops, ceiling.lines_at(piece, time))
  prove piece.fits(tops) and ceiling.pieces[ceiling.pieces.size - 1].fits(tops)
  prove time <= tops[tops.size - 1].late
  prove if piece.begun < tops.size { time < tops[piece.begun].early }
  prove if piece.ended < tops.size { time < tops[piece.ended].late }
  prove is_edge(tops, lines[1], time)
  prove is_edge(tops, lines[2], time)
  prove is_edge(tops, lines[0], time)
  if index + 1 < ceiling.pieces.size {
    spec along = ceiling.lines_along(piece)
    prove time < ceiling.pieces[index + 1].start <= tops[tops.size - 1].late
    prove is_lasting_edge(tops, along[1], time)
    prove is_lasting_edge(tops, along[2], time)
    prove is_lasting_edge(tops, along[0], time)
  }
}
