// Joins the excursions that are parts of one event.

import ./curve { Span }
import ./excursions { Excursion }

// When two excursions in a row are one event.
pub data Joining { time: F64, reference_dropouts: [Span], recording_dropouts: [Span] }

// The signal isn't known to be back inside during a dropout, so nothing joins across one.
fn Joining.connects(self, earlier: Excursion, later: Excursion) -> Bool {
  between = Span { start: earlier.end, end: later.start }
  earlier.side == later.side
    and between.end - between.start <= @time
    and not has_dropout(between, @reference_dropouts)
    and not has_dropout(between, @recording_dropouts)
}

fn has_dropout(span: Span, dropouts: [Span]) -> Bool {
  next = dropouts.partition_point(dropout => dropout.end <= span.start)
  dropouts.get(next) is some(dropout) and dropout.start < span.end
}

pub fn Joining.join(self, parts: [Excursion]) -> List<Excursion> {
  var joined = List<Excursion>()
  for part in parts {
    if edit joined.last() is some(whole) and @connects(whole, part) {
      deepest = if part.depth > whole.depth { part } else { whole }
      whole = Excursion { ..deepest, start: whole.start, end: part.end }
    } else {
      joined.push(part)
    }
  }

  joined
}
