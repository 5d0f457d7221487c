# curvetube

A Stet package that compares a recorded signal with a reference, under tolerances in both time and value. A steep edge that has moved a little still passes. For a signal that doesn't, you get each excursion and its depth, and any time that wasn't recorded. It also measures the rise time, overshoot and settling time of the steps that you mark.

Add it to your project with `stet add PATH/TO/curvetube signals/curvetube`, and then:

```stet
import signals/curvetube { Curve, Step, Tolerance, Tube }

fn main() {
  reference = Curve.from_columns([0, 4, 5, 10], [0, 0, 8, 8])
  step = Step { start: 4, end: 10, from: 0, to: 8 }
  tube = Tube.new(reference, Tolerance { time: 0.5, value: 1 }, [step])

  recording = Curve.from_columns([0, 4.25, 5.5, 6.5, 10], [0, 0, 10, 8, 8])
  report = tube.check(recording)

  Console.print("passes: {report.passes()}")
  for each in report.excursions {
    Console.print("{each.side} from {each.start} to {each.end}, by up to {each.depth}")
  }

  for span in report.missing { Console.print("missing from {span.start} to {span.end}") }
  if report.steps[0].recording is some(response) {
    Console.print("overshoot: {response.overshoot * 100}%")
  }
}
```

It prints:

```
passes: false
above from 5.375 to 6, by up to 1
overshoot: 25%
```

demo/main.stet is a longer example, which checks four runs of a servo.

## Dropouts

By default a NaN is refused, and any pause is bridged by a straight line. If your logger can lose readings, give either or both of these when you make a curve:

- `nan_is_lost: true` makes a NaN value mark a lost reading. Its time still has to be valid and in order.
- `longest_pause`, from 0 to 1e300, is the longest time between two readings that's still bridged. **Use about one and a half sampling periods,** since clocks jitter and round: in floats, even `0.4 - 0.3` is more than 0.1.

```stet
import signals/curvetube { Curve, Tolerance, Tube }

fn main() {
  reference = Curve.from_columns([0, 8], [0, 0])
  tube = Tube.new(reference, Tolerance { time: 0.5, value: 1 })

  // The logger reads once a second. It lost the reading at 2, and wrote nothing at 5 or 6.
  times: List<F64> = [0, 1, 2, 3, 4, 7, 8]
  values: List<F64> = [0, 0, F64.nan(), 0, 2, 0, 0]
  recording = Curve.from_columns(times, values, nan_is_lost: true, longest_pause: 1.5)
  report = tube.check(recording)

  Console.print("passes: {report.passes()}")
  for each in report.excursions { Console.print("{each.side} from {each.start} to {each.end}") }
  for span in report.missing { Console.print("missing from {span.start} to {span.end}") }
  for span in report.unjudged { Console.print("unjudged from {span.start} to {span.end}") }
}
```

It prints:

```
passes: false
above from 3.5 to 4
missing from 1 to 3
missing from 4 to 7
```

A dropout is the time strictly between two successive good readings that have a lost reading, or too long a pause, between them. If they share a time, it's only a jump. A curve runs from its first good reading to its last. Dropouts divide it into unbroken stretches, and a stretch may be a single reading.

**In a recording,** a dropout is `missing` wherever the reference covers it, so the recording fails. Every good reading is still judged, and an excursion stops where a dropout starts. A step that shares time with a dropout isn't measured, but one that starts or ends just at its edge is.

**In a reference,** each stretch has the tube that it would have alone, so the time allowance doesn't reach across a dropout. In one, there's no band, nothing is judged and nothing is missing, and a step that shares time with one is refused. The report lists these dropouts as `unjudged`, in time order, along with any time from the reference's first reading to its first good one, and from its last good reading to its last. Unjudged time doesn't fail a recording, so look at it: almost anything passes against a reference that's mostly lost.

## One event, one excursion

A noisy signal near the tube's edge goes in and out many times. To read that as one excursion, give the tube a `joining_time`, from 0 to 1e300:

```stet
import signals/curvetube { Curve, Tolerance, Tube }

fn main() {
  reference = Curve.from_columns([0, 10], [0, 0])
  tube = Tube.new(reference, Tolerance { time: 0.5, value: 1 }, joining_time: 2)

  // This is above the tube from 0.5 to 1.5, and again from 3.25 to 4.75.
  recording = Curve.from_columns([0, 1, 2, 3, 4, 5, 10], [0, 2, 0, 0, 4, 0, 0])
  for each in tube.check(recording).excursions {
    Console.print("{each.side} from {each.start} to {each.end}")
    Console.print("by up to {each.depth}, at {each.deepest_at}")
  }
}
```

It prints:

```
above from 0.5 to 4.75
by up to 3, at 4
```

When the signal comes back inside for no longer than the joining time, and then leaves again on the same side, that's one excursion, which takes in the time between. The time back inside is the later one's `start` minus the earlier one's `end`, in floats, so a joining time of 0 joins a signal that only touches the edge. Any number may join in a row. The whole has the `depth` and `deepest_at` of its deepest part, or of the first if they tie. Nothing else in the report changes, and nor does the band.

Only neighbors in the report's list join, so an excursion on the other side keeps two apart. **Nothing joins across a dropout,** in either curve and however short, since the signal isn't known to have been inside.

## Three limits

**A recording that leaves out a short pulse passes.** The tube asks only that the recording be near the reference, and not that the reference be near the recording. So a pulse that lasts up to twice the time allowance can be absent, however tall it is. Keep the time allowance under half of the shortest pulse that matters, or check a second time with the curves swapped, and look at those excursions too.

**A shift may not be excused at either end of the reference, or beside its dropouts.** Nothing says where the reference would have gone next, or where it came from. So if it stops on a steep ramp, a run that's early by only half the time allowance can fail there. Start and end a reference where the signal is steady.

**A signal that's still ringing has a settling time,** if it's crossing the settling band just as the step ends. Nothing in the step says whether it would have stayed. So never just ask whether there's a settling time. Compare it with a limit that's well short of the step's length.

## The calls

| Call | What it does |
|-|-|
| `Curve.new(samples)`, `Curve.from_columns(times, values)` | Makes a curve of straight lines between samples, at any spacing. Samples that share a time are a jump. It fails, and names the sample, if time runs backward or a number is NaN, infinite or beyond ±1e300. Both take `nan_is_lost` and `longest_pause`, as above, and an error's index counts lost readings too. |
| `curve.dropouts()` | Lists the dropouts in time order. `curve.stretches` has the unbroken stretches, and `curve.samples` the good readings. `curve.logged` runs from the first reading to the last, lost or good, and is none if none is good. |
| `Tube.new(reference, tolerance, steps, joining_time)` | Builds the tube, which can check any number of recordings. `steps` and `joining_time` may be left out. It fails for an empty reference, an allowance or a joining time that isn't from 0 to 1e300, or a step that's malformed, outside the reference or in one of its dropouts. |
| `tube.check(recording)` | Returns a `Report`, with `excursions`, `missing`, `unjudged` and `steps`. |
| `report.passes()` | Says that there's no excursion and no missing time. Steps and unjudged time don't count. |
| `tube.band_at(time)` | Returns the tube's `low` and `high` edges, each as the nearest F64, as for a plot. Any value that passes is in that band. It's none where the reference doesn't cover the time. |

Times and values are F64s, in any units that you like.

**The tube** holds each point that's within both allowances of some point on the reference, including its edges. It runs from the reference's first sample to its last, apart from its dropouts. What's recorded outside that time isn't judged, and any of that time that the recording doesn't cover is `missing`, however short it is.

**An excursion** has a `side` (`above` or `below`), a `start` and an `end`. Its `depth` is its greatest distance in value from the tube's edge, and `deepest_at` says when that was. Excursions are listed in the order in which the signal made them. Where readings share a time, that's the order of the readings.

**A step** says that between `start` and `end`, the signal is meant to go from the level `from` to the level `to`, up or down. Each is measured on the `reference` and on the `recording`, which is none unless the whole step was recorded.

| Measure | Meaning |
|-|-|
| `rise_time` | From first reaching 10% of the step to first reaching 90% (`rise_from` and `rise_to`). It's none if the signal never gets there, or was already past 10% at the start. |
| `peak`, `overshoot` | The farthest point in the step's direction, and how far that is past `to`. An overshoot of 0.25 is a quarter of the step's height. |
| `settling_time` | From `start` until the signal stays within 2% of the step's height of `to` (`settling_band`). It's none if the signal is outside that band at `end`. |

**Rounding.** A sample's time and value, plus or minus the allowances, are rounded to F64s. So 0.8 is just outside 0.7 ± 0.1, because `0.7 + 0.1 < 0.8` in floats: if your readings come in steps of 0.1, allow 0.15. From there on, inside or outside is decided exactly, and only the reported times and depths are rounded. A depth of 1e-308 or more is right to at least five digits, however large the values around it are. Where a recording crosses an edge at a very faint angle, that can move the time by up to a millionth of the interval between its samples, and by more if the values are so tiny that their differences are under 1e-308.

A step's levels and the edges of its settling band are rounded to F64s too. So a signal that stops just on a level may count as short of it: in a step from 1 to 0, one that stops at 0.1 has no rise time, because `1 - 0.9 < 0.1`. Whether the signal is past `to`, or outside that band, is decided exactly, even where a step starts or ends between samples, and only the last digits of an overshoot or a settling time are rounded. The rise time goes by the nearest F64 to the signal's value there. Rise and settling times don't depend on when the clock started, so you can use times since 1970.

**Speed.** Time and memory grow with the number of samples, however wide the tube is, however many dropouts there are, and however many excursions join. A million samples in each curve take about 0.2 seconds, a second with half a million excursions or 100,000 dropouts, and 2 seconds if every reading is a lone one. Close calls need exact arithmetic, which is slower: about 10 seconds for a recording that cuts across a million notches in the tube, and 40 for one that stays within rounding of a sloping edge. Each step reads all of its own samples, so a thousand steps that each span the same million take over 10 seconds. `band_at` takes about 3 microseconds.

## What's proved

These hold for every call that returns. **It isn't proved that an excursion between two samples is found, or that any excursion's times and depth are right.** That's only tested, and "Where the proofs stop" says more.

Passing and failing:

- **A curve passes against itself,** with any allowances and any dropouts.
- **A close copy has no excursion.** That's a recording with as many samples as the reference, each within both allowances of the matching one, where neither curve has a dropout.
- **Widening an allowance never turns a pass into a failure,** whatever dropouts either curve has. The proof assumes two laws that are only tested (see below).
- **A sample that's outside the tube fails,** even a lone one. Its time is in an excursion, and the report has an excursion on its side.
- **Nothing is left out of the comparison.** Each sample, and each line between two in an unbroken stretch, is compared with both edges of the tube wherever they share time. The report has an excursion exactly when one of those comparisons says "outside". That each comparison is right is only tested.

Excursions, and missing and unjudged time:

- **Excursions are listed in order of their reported times, and never overlap.** Two that would overlap are trimmed to meet. That drops no excursion and changes no side or depth, and any time that one loses goes to another. That only a rounding's worth of time moves is only tested, and so is the order of those that share a time.
- **An excursion never spans a dropout,** in either curve, whatever the joining time is.
- **Time that the reference covers and the recording doesn't is reported as missing,** and that recording doesn't pass. No other time is, apart from a span's two ends. Missing spans are in time order, and don't overlap.
- **Every moment from the reference's first reading to its last, lost or good, is judged, or is reported as missing or unjudged.** No other moment is.
- **No time that the reference covers is unjudged,** apart from a span's two ends. Each of its dropouts is one unjudged span. The spans are in time order, don't overlap, and all have some length.
- `band_at` gives a band exactly where the reference covers the time.

With a joining time:

- **Joining never changes whether a recording passes.**
- **Joining hides nothing.** Each excursion that you'd get without it lies within one on the same side that's at least as deep.
- **A longer joining time never gives more excursions,** and nor does giving one where there was none.
- **Neighbors in the list join when they should.** Two stay separate only if they're on different sides, more than the joining time apart, or parted by a dropout.
- **Joining adds only the time between parts** that are on the same side, and no more than the joining time apart. A joined excursion takes its start, its end and its deepest point from parts on its side.

Steps:

- **Each marked step is reported,** in order. It's measured on the recording exactly when one unbroken stretch of the recording has the whole step.
- **The peak, overshoot and settling time agree with the step's points,** in both curves. Those points are its samples, and the signal at its start and end. The rise time is only tested.
  - The peak is one of the points, and no point's rounded value is past it.
  - The overshoot is the largest that any point has, and is 0 only if none is past `to`.
  - The settling time falls between the last point outside the settling band and the next. It's 0 if no point is outside, and none exactly when the signal ends outside.

What's accepted:

- **A curve is accepted exactly when it's valid:** its numbers and any longest pause are in range, its times are in order, and any columns are equally long. A NaN value is only allowed with `nan_is_lost`.
- **A curve holds just the good readings.** A line connects two neighbors at different times exactly when both are good and their pause isn't too long.
- **A tube is accepted exactly when it's valid:** its reference isn't empty, its allowances and any joining time are from 0 to 1e300, and each step is well formed and within one unbroken stretch. Which steps count as well formed is only tested.

### Where the proofs stop

The prover can follow comparisons of floats, but not the exact arithmetic that says which side of a slope a point is on. So the proofs take these on trust, and they're only tested:

- **Whether the line between two samples leaves the tube,** even where the tube's edge is level (`find_overrun`). A check could miss an excursion between samples, and still meet all of the rules above.
- **Whether a sample is outside a sloping edge** (`Line.gap_over`). For a sample against a level edge, that's proved.
- **The two laws behind widening,** in proofs/overrun_laws.stet. A signal that stays under an edge stays under a higher one, and one that stays under before and after some time stays under throughout. Without those laws, it's still proved that widening moves neither edge of the tube in, going by the ends of each edge's lines (`Line.is_plainly_under`, which is tested).
- **The signal where a step starts or ends between two samples:** its value, its overshoot, and which side it's on if that value rounds to `to` or to an edge of the settling band (corner.stet and line.stet).

The claims are on `Tube.new`, `Tube.check` and `Tube.band_at` in curvetube.stet, and in proofs/proved.stet. Those about curves are in curve.stet, those about joining use the terms in joining.stet, and those about trimming are on `without_overlaps` in trimming.stet.

## What's only tested

- That an excursion's start, end, `depth` and `deepest_at` are right, that one between samples is found, and that without a joining time each is a single spell outside. They're compared with a slow model in exact fractions, on random curves with many jumps, ties, near misses, huge spikes and dropouts, in units from about 1e-270 to 1e271. The edges that `band_at` returns are compared with it too, and with what `check` says of the floats around them.
- That excursions are listed in the order in which the signal made them, and that neither side is favored. The order is compared with the same model, also where readings share a time or crossings round to one. Noisy runs with coarse timestamps are compared with themselves upside down, with and without a joining time.
- That the first of a joined excursion's deepest parts gives its `deepest_at`, and that a joining time leaves the band, the missing and unjudged time and the step measures just as they were. Joined excursions are compared with a slow model, on random curves with jumps, ties and dropouts.
- That two missing or unjudged spans which meet at a reading stay separate, that the time lost at either end of a reference is a single span, which sample an error names, and that the work grows only with the number of readings.
- That trimming an overlap moves a time by less than a millionth of the interval between two samples.
- The two laws, on lines that nearly touch, and on numbers from 5e-324 to 2e300.
- The rise time, the exact moment of settling between two samples, and which of two peaks that round to the same value is reported. All of a step's measures are compared with an exact model on random curves, with clocks that start as far out as 2^52, and with the textbook's first- and second-order systems. The peak's time, the overshoot and the settling time are also compared where values between samples round to the target or the band's edge.
- That no call panics or runs forever. Only the building of a tube's edges is proved not to panic.

## What's checked at run time

Indexes are checked on every call. So is that each excursion has a depth above zero, with `deepest_at` between its start and end, and that a value read between two samples, for a step or a band, lies between theirs. Where a step starts or ends on a slope between samples, the overshoot there is checked to be above zero if the signal is past `to`, and a settling time on that slope is checked to fall between its two points. A failure of any of these would be a panic.
