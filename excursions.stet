// What a report says of the time outside a tube, and the terms that claims use for it.

import ./spans { Span }

pub type Side = above | below

// One spell outside the tube. It's a single instant if the recording jumps out and back.
pub data Excursion {
  side: Side,
  start: F64,
  end: F64,
  depth: F64,  // The greatest distance in value from the tube's edge.
  deepest_at: F64,
} where start <= deepest_at <= end and depth > 0

pub spec fn are_in_order(excursions: [Excursion]) -> Bool {
  every later in 0..excursions.size {
    every earlier in 0..later { excursions[earlier].end <= excursions[later].start }
  }
}

pub spec fn are_within(excursions: [Excursion], span: Span) -> Bool {
  every each in excursions { span.start <= each.start and each.end <= span.end }
}

pub spec fn Excursion.has(self, time: F64) -> Bool { @start <= time <= @end }

// Trimming could hand the time to a neighbor, so this doesn't say that it's the same excursion.
pub spec fn is_reported(excursions: [Excursion], time: F64, side: Side) -> Bool {
  (any each in excursions { each.has(time) }) and any each in excursions { each.side == side }
}
