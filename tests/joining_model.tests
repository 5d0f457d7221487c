// Compares joining with a slow model, which starts from the report that has no joining time.

import curvetube { Excursion, Tolerance, Tube }
import random
import ./logs { random_logbook }

// Splits the parts into events, and then describes each event as a whole.
fn events_of(parts: [Excursion], joining_time: F64, dropouts: [(Int, Int)]) -> List<Excursion> {
  var events = List<List<Excursion>>()
  for i, part in parts {
    goes_on = parts.get(i - 1) is some(before)
      and before.side == part.side
      and part.start - before.end <= joining_time
      and not dropouts.any(((start, end)) => before.end <= F64(start) and F64(end) <= part.start)

    if not goes_on { events.push([]) }
    events[events.size - 1].push(part)
  }

  events.map(event => {
    deepest = event.filter(part => event.all(other => other.depth <= part.depth))[0]
    Excursion {
      side: event[0].side,
      start: event[0].start,
      end: event[event.size - 1].end,
      depth: deepest.depth,
      deepest_at: deepest.deepest_at,
    }
  })
}

test "joined excursions agree with the model, on curves with jumps, ties and dropouts" (seed: Int) {
  var rng = random.new(seed)
  for _ in 0..20 {
    var reference = random_logbook(edit rng), actual = random_logbook(edit rng)
    if reference.good_points().is_empty() { continue }

    // Along a level edge that the recording straddles, long runs and equal depths are common.
    if rng.chance(0.5) {
      level = rng.between(-3, 3)
      for edit entry in reference.entries { entry.point.value = level }
    }

    tolerance = Tolerance { time: F64(rng.below(2)), value: F64(rng.below(4)) }
    parts = Tube.new(reference.curve(), tolerance).check(actual.curve()).excursions
    times: List<F64> = [0, 0.5, 1, 2, 3, 5, 1e300]
    for time in times {
      tube = Tube.new(reference.curve(), tolerance, joining_time: time)
      expect tube.check(actual.curve()).excursions
        == events_of(parts, time, reference.dropouts() + actual.dropouts())
    }
  }
}
