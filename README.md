# curvetube

This Stet package tells you whether a recorded signal still matches a reference, as after a change to a simulation or a controller. Such a change moves steep edges a little, so a point-by-point comparison fails for no good reason. Here you give an allowance in time as well as one in value.

The package draws straight lines between the samples of each curve, and builds a **tube** around the reference. The tube holds every point that's within both allowances of some point on the reference, including its own edges. You learn where the recording left the tube and by how much, and what time it didn't cover. You can also have the rise time, overshoot and settling time of a step measured.

## Checking a recording

Add the package to your project with `stet add PATH/TO/curvetube signals/curvetube`. Then put this in src/main.stet, and run it with `stet run`. Times and values are F64s, in any units and at any spacing.

```stet
import signals/curvetube { Curve, Step, Tolerance, Tube }

fn main() {
  reference = Curve.from_columns([0, 4, 5, 10], [0, 0, 8, 8])
  step = Step { start: 4, end: 10, from: 0, to: 8 }
  tube = Tube.new(reference, Tolerance { time: 0.5, value: 1 }, [step])

  recording = Curve.from_columns([0, 4.25, 5.5, 6.5, 10], [0, 0, 10, 8, 8])
  report = tube.check(recording)

  Console.print("passes: {report.passes()}")
  for each in report.excursions {
    Console.print("{each.side} from {each.start} to {each.end}, by up to {each.depth}")
  }

  for span in report.missing { Console.print("missing from {span.start} to {span.end}") }
  if report.steps[0].recording is some(response) {
    Console.print("overshoot: {response.overshoot * 100}%")
  }
}
```

It prints:

```
passes: false
above from 5.375 to 6, by up to 1
overshoot: 25%
```

One tube can check any number of recordings, as demo/main.stet does with four runs of a servo. A recording **passes** if it has no excursion and no missing time. Its report has four lists.

- **`excursions`** has each spell outside the tube, in the order in which the signal made them. An excursion has a `side` (`above` or `below`), a `start` and an `end`. Its `depth` is its greatest distance in value from the tube's edge, and `deepest_at` says when that was.
- **`missing`** has the time that the reference covers and the recording doesn't. What's recorded before or after the reference is ignored.
- **`unjudged`** has the time for which the reference itself lost its readings.
- **`steps`** has the measures of each step that you marked, for the `reference` and for the `recording`. A step says that between `start` and `end`, the signal is meant to go from the level `from` to the level `to`, up or down.

| Measure | Meaning |
|-|-|
| `rise_time` | This is the time from first reaching 10% of the step to first reaching 90%, or the step's own `rise_from` and `rise_to`. It's none if the signal never gets there, or was already past 10% at the start. |
| `peak`, `overshoot` | These are the farthest point in the step's direction, and how far that is past `to`. An overshoot of 0.25 is a quarter of the step's height. |
| `settling_time` | This is the time from `start` until the signal stays in the settling band. That band reaches 2% of the step's height to each side of `to`, or the step's own `settling_band`. |

There are two options for real loggers. A curve can have [**dropouts**](#dropouts), where readings were lost, and those divide it into unbroken **stretches**. A tube can have a [**joining time**](#joining-excursions), which makes one excursion out of several that come close together. Read the [limits](#limits) before you rely on a pass.

## What's proved

These hold for every call that returns. **It isn't proved that an excursion between two samples is found, or that any excursion's times and depth are right.** The next section says where else the proofs stop.

**Passing and failing**

- A curve passes against itself, with any allowances and any dropouts.
- A close copy has no excursion. That's a recording with as many samples as the reference, each within both allowances of the matching one, where neither curve has a dropout.
- Widening an allowance never turns a pass into a failure, whatever dropouts either curve has. The proof assumes two laws that are only tested.
- A sample that's outside the tube fails, even a lone one. Its time is in an excursion, and the report has an excursion on its side.
- Each sample, and each line between two, is compared with both edges of the tube wherever they share time. The report has an excursion exactly when one of those comparisons says "outside".

**Excursions**

- They're listed in order of their reported times, and never overlap. Two that rounding would make overlap are trimmed to meet. That drops no excursion and changes no side or depth, and any time that one loses goes to another.
- An excursion never spans a dropout in either curve, whatever the joining time is.
- Joining never changes whether a recording passes, and hides nothing. Each excursion that you'd get without it lies within one on the same side that's at least as deep.
- A longer joining time never gives more excursions, and nor does giving one where there was none.
- Two neighbors in the list stay separate only if they're on different sides, more than the joining time apart, or parted by a dropout.
- Joining adds only the time between parts that are on the same side, and no more than the joining time apart. A joined excursion takes its start, its end and its deepest point from parts on its side.

**Missing and unjudged time**

- Time that the reference covers and the recording doesn't is reported as missing, and that recording doesn't pass. No other time is missing, apart from a span's two ends.
- Every moment from the reference's first reading to its last, lost or good, is judged, or is reported as missing or unjudged. No other moment is.
- No time that the reference covers is unjudged, apart from a span's two ends. Each of its dropouts is one unjudged span, and no unjudged span is a single instant.
- The spans in each list are in time order, and don't overlap.

**Steps**

- Each marked step is reported, in order. It's measured on the recording exactly when one stretch of the recording has the whole step, and otherwise its `recording` is none.
- In both curves, three of the measures agree with the step's points, which are its samples and the signal at its start and end.
  - The peak is one of the points, and no point's rounded value is past it.
  - The overshoot is the largest that any point has, and is 0 only if none is past `to`.
  - The settling time falls between the last point outside the settling band and the next. It's 0 if no point is outside, and none exactly when the signal ends outside.

**Curves and tubes**

- A curve or a tube is accepted exactly when it's valid, as [the calls](#the-calls) describe.
- A curve holds just the good readings. It has a line between two neighbors at different times exactly when both are good and their pause isn't too long.
- `band_at` gives a band exactly where the reference covers the time.

## What's only tested

The prover can follow comparisons of floats, but not the exact arithmetic that says which side of a slope a point is on. So the proofs take four things on trust.

- **They trust the test of whether a line between two samples leaves the tube,** even where the tube's edge is level. A check could miss an excursion between samples, and still meet all of the rules above.
- **They trust the test of whether a sample is outside a sloping edge.** Against a level edge, that's proved.
- **They trust two laws for widening.** A signal that stays under an edge stays under a higher one, and one that stays under before and after some time stays under throughout. These are tried on lines that nearly touch, and on numbers from 5e-324 to 2e300. Without them, it's still proved that widening moves neither edge in, going by a tested comparison of the ends of each edge's lines.
- **They trust the signal where a step starts or ends between two samples.** That means its value, its overshoot, and which side it's on if the value rounds to `to` or to an edge of the settling band.

Most of the testing compares the package with slow models in exact fractions. The random curves have jumps, ties, near misses, huge spikes and dropouts, in units from about 1e-270 to 1e271, with clocks that start as far out as 2^52. Step measures are also compared with the textbook's first- and second-order systems. These things rest on tests alone:

- An excursion's times and depth are right, and without a joining time it's a single spell outside. Trimming moves a time by less than a millionth of the interval between two samples.
- Excursions keep the signal's order even where readings share a time or crossings round to one, and neither side is favored.
- A joined excursion's `deepest_at` comes from the first of its deepest parts. A joining time changes nothing but the excursions.
- Two missing or unjudged spans that meet at a reading stay separate, and the time lost at either end of a reference is a single span.
- The rise time is right, and so are the exact moment of settling and the choice between two peaks that round to the same value.
- The edges that `band_at` gives are right, the right steps count as well formed, and an error names the right sample.
- The work grows only with the number of readings, and no call panics or runs forever. Only the building of a tube's edges is proved not to panic.

A few rules are checked on every call, and a breach would be a panic. Indexes are in range, each excursion has a depth above zero and its `deepest_at` between its ends, and a value that's read between two samples lies between theirs. Where a step starts or ends on a slope, a signal that's past `to` there has an overshoot above zero, and a settling time on that slope falls between its two points.

## Limits

**A recording that leaves out a short pulse passes.** The tube asks only that the recording be near the reference, and not the reverse. So a pulse that lasts up to twice the time allowance can be absent, however tall it is. Keep the time allowance under half of the shortest pulse that matters, or check a second time with the curves swapped, and look at those excursions too.

**One value allowance serves the whole run,** so it says little where the signal is small. With an allowance of 1, a tail that should be 0.001 passes at 0.1. Check such a part with a second tube, made from just that part of the reference, with a smaller allowance.

**Almost anything passes against a reference that's mostly lost,** since unjudged time doesn't fail a recording. Look at `unjudged` as well as `passes()`.

**A shift may not be excused at either end of the reference, or beside its dropouts.** Nothing says where the reference would have gone next, or where it came from. So if it stops on a steep ramp, a run that's early by only half the time allowance can fail there. Start and end a reference where the signal is steady.

**A clock that's summed in floats can stop just short of the reference's end,** at 9.999999999999998 in place of 10. The time allowance excuses no missing time, however short, so the run fails, and a step that ends there isn't measured. Record a little past the reference's end, or work out each time from a count of samples.

**A value that's just on a boundary may fall on the wrong side.** In floats, `0.7 + 0.1 < 0.8`, so 0.8 is outside 0.7 ± 0.1. If your readings come in steps of 0.1, allow 0.15. Likewise `1 - 0.9 < 0.1`, so in a step from 1 to 0, a signal that stops at 0.1 has no rise time. Set `rise_to` a little short of where the signal may stop.

**A step has no limits.** It's only measured, so a recording can pass though it overshoots and settles far later than the reference. Compare its measures yourself, with the reference's or with limits of your own.

**One stray reading can set the rise time,** which goes by first crossings. A spike to the target makes a rise that takes 4 seconds read as 0.008. Look at the settling time and the excursions too, or take stray readings out first.

**A signal that's still ringing has a settling time,** if it's crossing the settling band just as the step ends. So never just ask whether there is one. Compare it with a limit that's well short of the step's length.

## Finer points

### Dropouts

By default a NaN is refused, and any pause is bridged by a straight line. If your logger can lose readings, give either or both of these when you make a curve.

- `nan_is_lost: true` makes a NaN value mark a lost reading. Its time still has to be valid and in order.
- `longest_pause` is the longest time between two readings that's still bridged. Use about one and a half sampling periods, since clocks jitter and round. In floats, even `0.4 - 0.3` is more than 0.1.

```stet
import signals/curvetube { Curve, Tolerance, Tube }

fn main() {
  tube = Tube.new(Curve.from_columns([0, 8], [0, 0]), Tolerance { time: 0.5, value: 1 })

  // The logger reads once a second. It lost the reading at 2, and wrote nothing at 5 or 6.
  times: List<F64> = [0, 1, 2, 3, 4, 7, 8]
  values: List<F64> = [0, 0, F64.nan(), 0, 2, 0, 0]
  report = tube.check(Curve.from_columns(times, values, nan_is_lost: true, longest_pause: 1.5))

  for each in report.excursions { Console.print("{each.side} from {each.start} to {each.end}") }
  for span in report.missing { Console.print("missing from {span.start} to {span.end}") }
}
```

It prints:

```
above from 3.5 to 4
missing from 1 to 3
missing from 4 to 7
```

A dropout is the time strictly between two successive good readings that have a lost reading, or too long a pause, between them. If they share a time, it's only a jump. A curve covers the time from its first good reading to its last, apart from its dropouts, and a stretch may be a single reading. A step may start or end just at a dropout's edge.

Each stretch of a reference has the tube that it would have alone, so the time allowance doesn't reach across a dropout. A reference's dropouts are unjudged, and so is any time from its first reading to its first good one, or from its last good reading to its last.

### Joining excursions

A noisy signal near the tube's edge goes in and out many times. With a joining time, a signal that comes back inside for no longer than that, and then leaves again on the same side, has one excursion. Any number may join in a row.

```stet
import signals/curvetube { Curve, Tolerance, Tube }

fn main() {
  reference = Curve.from_columns([0, 10], [0, 0])
  tube = Tube.new(reference, Tolerance { time: 0.5, value: 1 }, joining_time: 2)

  // This is above the tube from 0.5 to 1.5, and again from 3.25 to 4.75.
  recording = Curve.from_columns([0, 1, 2, 3, 4, 5, 10], [0, 2, 0, 0, 4, 0, 0])
  for each in tube.check(recording).excursions {
    Console.print("{each.side} from {each.start} to {each.end}, deepest at {each.deepest_at}")
  }
}
```

It prints:

```
above from 0.5 to 4.75, deepest at 4
```

The time back inside is the later one's `start` minus the earlier one's `end`, in floats, so a joining time of 0 joins a signal that only touches the edge. Only neighbors in the list join, so an excursion on the other side keeps two apart.

### The calls

| Call | What it does |
|-|-|
| `Curve.new(samples)`, `Curve.from_columns(times, values)` | These make a curve, in which samples that share a time are a jump, taken in the order given. They fail if time runs backward or a number is NaN, infinite or beyond ±1e300, and give that reading's index, counting lost ones. They also fail if the columns differ in length, or a longest pause isn't from 0 to 1e300. |
| `curve.dropouts()` | This lists the dropouts in time order. `curve.stretches` has the stretches, and `curve.samples` the good readings. `curve.logged` runs from the first reading to the last, lost or good, and is none if none is good. |
| `Tube.new(reference, tolerance, steps, joining_time)` | This builds a tube, and the last two may be left out. It fails for an empty reference, an allowance or a joining time that isn't from 0 to 1e300, or a step that's malformed or isn't within one stretch of the reference. |
| `tube.band_at(time)` | This returns the tube's `low` and `high` edges, each as the nearest F64, as for a plot. Any value that passes is in that band. |

### Rounding

A sample's time and value, plus or minus the allowances, are rounded to F64s. From there on, inside or outside is decided exactly, and only the reported times and depths are rounded. A depth of 1e-308 or more is right to at least five digits, however large the values around it are. Where a recording crosses an edge at a very faint angle, rounding can move the time by up to a millionth of the interval between its samples, and by more if the values differ by under 1e-308.

A step's levels and the edges of its settling band are rounded too. Whether the signal is past `to`, or outside that band, is then decided exactly, and only the last digits of an overshoot or a settling time are rounded. Where a step starts or ends between samples, the rise time goes by the nearest F64 to the signal's value. Rise and settling times don't depend on when the clock started, so you can use times since 1970.

### Speed

A million samples in each curve take about 0.2 seconds, however wide the tube is. They take about a second with half a million excursions or 100,000 dropouts, and 2 seconds if every reading is a lone one. Memory grows in step with the samples too.

Close calls need exact arithmetic, which is slower. A recording that cuts across a million notches in the tube takes about 10 seconds, and one that stays within rounding of a sloping edge takes about 40. Each step reads all of its own samples, so a thousand steps that each span the same million take over 10 seconds. `band_at` takes about 3 microseconds.
