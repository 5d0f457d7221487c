// Curves on a grid of whole numbers, which the models can read exactly.

import random
import ./fraction { Fraction }

pub data Point { time: Int, value: Int }

// Returns every sample's value at a time, or else the value between two samples, if there is one.
pub fn values_at(points: [Point], time: Fraction) -> List<Fraction> {
  var values = List<Fraction>()
  for i, to in points {
    if Fraction(to.time) == time { values.push(Fraction(to.value)) }
    from = points.get(i - 1) else continue
    if Fraction(from.time).is_below(time) and time.is_below(Fraction(to.time)) {
      climb = time.sub(Fraction(from.time)).times(to.value - from.value, to.time - from.time)
      values.push(climb.add(Fraction(from.value)))
    }
  }

  values
}

pub fn random_points(edit rng: random.Rng) -> List<Point> {
  var time = rng.below(3), points = List<Point>()
  for _ in 0..=rng.below(8) {
    points.push(Point { time, value: rng.below(9) - 4 })
    time += rng.below(6)
  }

  points
}

// Scaling by these is exact, but leaves products that an F64 has to round, or can't hold at all.
pub fn units() -> List<F64> { [1, 1_000_000_007, F64(3).ldexp(-900), F64(3).ldexp(900)] }

pub fn scaled(points: [Point], second: F64, volt: F64) -> List<(F64, F64)> {
  points.map(point => (F64(point.time) * second, F64(point.value) * volt))
}
