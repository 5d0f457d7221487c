// Why a wider tube passes whatever a narrower one does. This file is only here for its proofs.

import ./ceiling {
  Ceiling, Lines, Tolerance, a_ceiling_is_made_of_edges, a_ceiling_is_over_each_box,
  a_ceiling_is_over_lines_between_boxes, joins,
}
import ./crossing { is_plainly_clear }
import ./curve { Sample, is_valid }
import ./line { Line }

// Says whether one ceiling spans the same time as another, and each of its boxes holds the other's.
pub spec fn is_wider(wide: Ceiling, narrow: Ceiling) -> Bool {
  wide.pieces[0].start == narrow.pieces[0].start
    and wide.pieces[wide.pieces.size - 1].start == narrow.pieces[narrow.pieces.size - 1].start
    and wide.tops.size == narrow.tops.size
    and every i, top in narrow.tops {
      wide.tops[i].early <= top.early
        and top.late <= wide.tops[i].late
        and top.value <= wide.tops[i].value
    }
}

pub proof fn wider_allowances_make_a_wider_ceiling(
  samples: [Sample],
  narrow: Ceiling,
  small: Tolerance,
  wide: Ceiling,
  large: Tolerance,
) {
  require is_valid(samples), narrow.is_over(samples, small), wide.is_over(samples, large)
  require small.is_valid(), large.is_valid(), small.time <= large.time, small.value <= large.value

  claim is_wider(wide, narrow)

  prove every sample in samples {
    sample.time - large.time <= sample.time - small.time
      and sample.time + small.time <= sample.time + large.time
      and sample.value + small.value <= sample.value + large.value
  }
}

pub spec fn are_plainly_under(lower: Lines, higher: Lines) -> Bool {
  every line in lower { is_plainly_clear(line, higher) }
}

pub proof fn a_wider_ceiling_is_nowhere_lower(
  narrow: Ceiling,
  low: Int,
  wide: Ceiling,
  high: Int,
  time: F64,
) {
  require is_wider(wide, narrow), narrow.has_in_piece(low, time), wide.has_in_piece(high, time)

  spec (lower, higher) = (narrow.pieces[low], wide.pieces[high])
  claim are_plainly_under(narrow.lines_at(lower, time), wide.lines_at(higher, time))
  claim if low + 1 < narrow.pieces.size {
    are_plainly_under(narrow.lines_along(lower), wide.lines_along(higher))
  }

  a_ceiling_is_made_of_edges(narrow, low, time)
  prove every line in narrow.lines_at(lower, time) + narrow.lines_along(lower) {
    every i, top in narrow.tops {
      (if top.early <= time <= top.late and identical(line, Line.level(top.value)) {
        is_plainly_clear(line, wide.lines_at(higher, time))
          and if time < top.late { is_plainly_clear(line, wide.lines_along(higher)) }
      })
        and if i > 0
            and line.start.time <= time < line.end.time
            and joins(line, narrow.tops[i - 1], top) {
              is_plainly_clear(line, wide.lines_at(higher, time))
                and is_plainly_clear(line, wide.lines_along(higher))
            }
    }
  } by {
    if top.early <= time <= top.late {
      a_ceiling_is_over_each_box(wide, high, i, Sample { time, value: top.value })
    }

    if i > 0 and line.start.time <= time < line.end.time and joins(line, narrow.tops[i - 1], top) {
      a_ceiling_is_over_lines_between_boxes(wide, high, i, line, time)
    }
  }
}
