# curvetube

A Stet package that compares a recorded signal with a reference, under tolerances in both time and value. A steep edge that has moved a little still passes. For a signal that doesn't, you get each excursion and its depth, and any time that wasn't recorded. It also measures the rise time, overshoot and settling time of the steps that you mark.

Add it to your project with `stet add PATH/TO/curvetube signals/curvetube`, and then:

```stet
import signals/curvetube { Curve, Step, Tolerance, Tube }

fn main() {
  reference = Curve.from_columns([0, 4, 5, 10], [0, 0, 8, 8])
  step = Step { start: 4, end: 10, from: 0, to: 8 }
  tube = Tube.new(reference, Tolerance { time: 0.5, value: 1 }, [step])

  recording = Curve.from_columns([0, 4.25, 5.5, 6.5, 10], [0, 0, 10, 8, 8])
  report = tube.check(recording)

  Console.print("passes: {report.passes()}")
  for each in report.excursions {
    Console.print("{each.side} from {each.start} to {each.end}, by up to {each.depth}")
  }

  for span in report.missing { Console.print("missing from {span.start} to {span.end}") }
  if report.steps[0].recording is some(response) {
    Console.print("overshoot: {response.overshoot * 100}%")
  }
}
```

It prints:

```
passes: false
above from 5.375 to 6, by up to 1
overshoot: 25%
```

demo/main.stet is a longer example, which checks three runs of a servo.

## The calls

| Call | What it does |
|-|-|
| `Curve.new(samples)`, `Curve.from_columns(times, values)` | Makes a curve of straight lines between samples, at any spacing. Samples that share a time are a jump. It fails, and names the sample, if time runs backward or a number is NaN, infinite or beyond ±1e300. |
| `Tube.new(reference, tolerance, steps)` | Builds the tube, which can check any number of recordings. `steps` may be left out. It fails for an empty reference, a negative allowance, or a step that's malformed or outside the reference. |
| `tube.check(recording)` | Returns a `Report`, with `excursions`, `missing` and `steps`. |
| `report.passes()` | Says that there's no excursion and no missing time. Steps don't count. |
| `tube.band_at(time)` | Returns the tube's `low` and `high` edges, as for a plot. |

Times and values are F64s, in any units that you like.

**The tube** holds each point that's within both allowances of some point on the reference, including its edges. It runs from the reference's first sample to its last. What's recorded outside that time isn't judged, and any of that time before the recording starts or after it stops is `missing`.

**An excursion** has a `side` (`above` or `below`), a `start` and an `end`. Its `depth` is its greatest distance in value from the tube's edge, and `deepest_at` says when that was.

**A step** says that between `start` and `end`, the signal is meant to go from the level `from` to the level `to`, up or down. Each is measured on the `reference` and on the `recording`, which is none unless the whole step was recorded.

| Measure | Meaning |
|-|-|
| `rise_time` | From first reaching 10% of the step to first reaching 90% (`rise_from` and `rise_to`). It's none if the signal never gets there, or was already past 10% at the start. |
| `peak`, `overshoot` | The farthest point in the step's direction, and how far that is past `to`. An overshoot of 0.25 is a quarter of the step's height. |
| `settling_time` | From `start` until the signal stays within 2% of the step's height of `to` (`settling_band`). It's none if the signal is outside that band at `end`. |

**Rounding.** A sample's time and value, plus or minus the allowances, are rounded to F64s. So 0.8 is just outside 0.7 ± 0.1, because `0.7 + 0.1 < 0.8` in floats: if your readings come in steps of 0.1, allow 0.15. From there on, inside or outside is decided exactly, and only the reported times and depths are rounded.

**Speed.** Time and memory grow with the number of samples, however wide the tube is. A million samples in each curve take about half a second, or two seconds with half a million excursions. The worst case is a recording that runs exactly along a sloping edge of the tube between different samples, which takes about 20 seconds.

## What's proved

- Excursions are listed in time order, and none starts before an earlier one ends. Where rounding would make two overlap, the later one is trimmed.
- Any time in the reference that the recording doesn't cover is reported as missing, and that recording doesn't pass. No time inside a missing span was recorded.
- A step is measured exactly when the curve covers it. No sample from its start until just before its end is past the reported peak, or outside the band after the settling time.
- The box that the allowances make around a sample holds that sample, and widening an allowance never shrinks it.
- A curve is accepted exactly when its numbers are in range and its times are in order.

## What's only tested

- That the excursions, their depths and the tube's edges are right. They're compared with a slow model in exact fractions, on random curves with many jumps and ties, in units from about 1e-270 to 1e271.
- That a curve passes against itself, and that widening never turns a pass into a failure. Both rest on the proofs about boxes, but the rest of the way is tested, on random curves. Widening is tried one float at a time around the allowance where the verdict turns.
- The values of rise time, overshoot and settling time, against cases worked by hand and the textbook's first- and second-order systems.
- That no call panics. Indexes are checked at run time, as is that each excursion has a depth above zero.
