import random
import ./ceiling { Tolerance }
import ./curve { Curve }

fn straight(start: Sample, end: Sample) -> Curve { Curve.new([start, end]) }

// The fainter the angle, the farther rounding moves a crossing. About one in a hundred overlaps.
test "a recording that cuts through a thin tube is trimmed by under a millionth of a sample" (
  seed: Int,
) {
  var rng = random.new(seed), overlaps = 0
  span = Span { start: 0, end: 1 }
  while overlaps < 3 {
    (level, slope, angle) = (rng.normal(), rng.normal(), F64(1).ldexp(-rng.below(40)))
    reference = straight(Sample { time: 0, value: level }, Sample { time: 1, value: level + slope })
    recording = straight(
      Sample { time: -0.1, value: level - 0.1 * slope + angle * rng.float() },
      Sample { time: 1.1, value: level + 1.1 * slope - angle * rng.float() },
    )

    tolerance = Tolerance { time: 0, value: F64(1).ldexp(-50 - rng.below(8)) }
    above = sweep(Ceiling(reference.samples, tolerance), recording.samples, span, :above)
    mirrored_lower = Ceiling(reference.mirrored().samples, tolerance)
    below = sweep(mirrored_lower, recording.mirrored().samples, span, :below)
    found = (above + below).map(each => each.excursion)
    if found is [first, second] and first.end > second.start { overlaps += 1 }
    for kept in without_overlaps(in_signal_order(above + below)) {
      expect found.any(each => {
        each.side == kept.side
          and each.start.is_near(kept.start, 1e-6)
          and each.end.is_near(kept.end, 1e-6)
      })
    }
  }
}
