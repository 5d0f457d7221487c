import random
import ./ceiling { Tolerance }
import ./curve { Curve }

fn excursion(side: Side, start: F64, end: F64) -> Excursion {
  Excursion { side, start, end, depth: 1, deepest_at: start }
}

fn ranked(rank: Int, side: Side, start: F64, end: F64) -> Ranked {
  Ranked { excursion: excursion(side, start, end), rank }
}

test "time that two excursions share goes to the first" {
  expect put_in_order([ranked(2, :above, 4, 9), ranked(1, :below, 0, 5)])
    == [excursion(:below, 0, 5), excursion(:above, 5, 9)]
}

test "an excursion that starts before a shorter one hands that time over, and doesn't lose it" {
  expect put_in_order([ranked(2, :above, 4, 20), ranked(1, :below, 5, 6)])
    == [Excursion { ..excursion(:below, 4, 6), deepest_at: 5 }, excursion(:above, 6, 20)]
}

test "an excursion that ends after a shorter one still comes first, and keeps its time" {
  expect put_in_order([ranked(2, :below, 18, 19), ranked(1, :above, 0, 20)])
    == [excursion(:above, 0, 20), excursion(:below, 20, 20)]
}

fn straight(start: Sample, end: Sample) -> Curve { Curve.new([start, end]) }

// The fainter the angle, the farther rounding moves a crossing. About one in a hundred overlaps.
test "a recording that cuts through a thin tube is trimmed by under a millionth of a sample" (
  seed: Int,
) {
  var rng = random.new(seed), overlaps = 0
  span = Span { start: 0, end: 1 }
  while overlaps < 3 {
    (level, slope, angle) = (rng.normal(), rng.normal(), F64(1).ldexp(-rng.below(40)))
    reference = straight(Sample { time: 0, value: level }, Sample { time: 1, value: level + slope })
    recording = straight(
      Sample { time: -0.1, value: level - 0.1 * slope + angle * rng.float() },
      Sample { time: 1.1, value: level + 1.1 * slope - angle * rng.float() },
    )

    tolerance = Tolerance { time: 0, value: F64(1).ldexp(-50 - rng.below(8)) }
    above = sweep(Ceiling(reference.samples, tolerance), recording.samples, span, :above)
    mirrored_lower = Ceiling(reference.mirrored().samples, tolerance)
    below = sweep(mirrored_lower, recording.mirrored().samples, span, :below)
    found = (above + below).map(each => each.excursion)
    if found is [first, second] and first.end > second.start { overlaps += 1 }
    for kept in put_in_order(above + below) {
      expect found.any(each => {
        each.side == kept.side
          and each.start.is_near(kept.start, 1e-6)
          and each.end.is_near(kept.end, 1e-6)
      })
    }
  }
}
