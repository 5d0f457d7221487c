// Readings on the grid that can have dropouts, and a plain reading of what those mean.

import curvetube { Curve }
import random
import ./grid { Point, random_points }
import ./helpers { log_of, lost }

pub data Entry { point: Point, is_lost: Bool }
pub data Logbook { entries: List<Entry>, longest_pause: Int? }

pub fn random_logbook(edit rng: random.Rng) -> Logbook {
  early = random_points(edit rng)
  resumed = early[early.size - 1].time
  late = random_points(edit rng).map(point => Point { ..point, time: resumed + point.time })
  loss = [0, 0.1, 0.3, 0.6][rng.below(4)]
  Logbook {
    entries: (early + late).map(point => Entry { point, is_lost: rng.chance(loss) }),
    longest_pause: if rng.chance(0.5) { rng.below(6) } else { none },
  }
}

pub fn Logbook.curve(self, second: F64 = 1, volt: F64 = 1) -> Curve {
  points = @entries.map(entry => {
    (
      F64(entry.point.time) * second,
      if entry.is_lost { lost } else { F64(entry.point.value) * volt },
    )
  })

  log_of(points, @longest_pause.map(pause => F64(pause) * second))
}

pub fn Logbook.good_points(self) -> List<Point> {
  @entries.filter(entry => not entry.is_lost).map(entry => entry.point)
}

pub fn Logbook.dropouts(self) -> List<(Int, Int)> {
  var dropouts = List<(Int, Int)>()
  for j, later in @entries {
    i = @entries[..j].find_last_where(entry => not entry.is_lost) else continue
    (start, end) = (@entries[i].point.time, later.point.time)
    is_too_long = @longest_pause is some(longest) and end - start > longest
    if not later.is_lost and start < end and (j - i > 1 or is_too_long) {
      dropouts.push((start, end))
    }
  }

  dropouts
}

// Returns the dropouts, and any time between either end of the log and its nearest good reading.
pub fn Logbook.unjudged(self) -> List<(Int, Int)> {
  points = @good_points()
  before = (@entries[0].point.time, points[0].time)
  after = (points[points.size - 1].time, @entries[@entries.size - 1].point.time)
  (@dropouts() + [before, after]).filter(((start, end)) => start != end).sorted()
}

// Groups the good readings by how many dropouts come before them.
pub fn Logbook.stretches(self) -> List<List<Point>> {
  (points, dropouts) = (@good_points(), @dropouts())
  List
    .filled_by(dropouts.size + 1, n => {
      points.filter(point => dropouts.count(((_, end)) => end <= point.time) == n)
    })
    .filter(stretch => not stretch.is_empty())
}

pub fn Logbook.covers(self, time: F64) -> Bool {
  points = @good_points()
  points.any(point => F64(point.time) <= time)
    and points.any(point => time <= F64(point.time))
    and not @dropouts().any(((start, end)) => F64(start) < time < F64(end))
}
