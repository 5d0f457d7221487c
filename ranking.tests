import random
import ./ceiling { Ceiling, Tolerance }
import ./curve { Curve, Sample }

test "a tube's two edges bend at the same times, so that their visits can be compared" (seed: Int) {
  var rng = random.new(seed)
  times = List.filled_by(rng.between(1, 20), _ => F64(rng.below(30)) / 10).sorted()
  reference = Curve.new(times.map(time => Sample { time, value: F64(rng.between(-2, 2)) }))
  tolerance = Tolerance { time: each(0.0, 0.1, rng.float()), value: rng.float() }
  upper = Ceiling(reference.samples, tolerance)
  mirrored_lower = Ceiling(reference.mirrored().samples, tolerance)
  expect upper.pieces.map(piece => piece.start) == mirrored_lower.pieces.map(piece => piece.start)
}
