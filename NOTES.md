# Notes

## Open questions
None.

## Rules that must always hold
1. My curve always passes against itself, dropouts and all, even with no allowance at all.
2. Widening an allowance never turns my pass into a failure, whatever dropouts either curve has.
3. Every stretch that my signal spends outside the tube is reported with its depth, even between samples. No other is, except the time back inside that my joining time takes in, and a joined excursion has its deepest part's depth.
4. Excursions come in time order, and never overlap. They're listed in the order in which my signal made them, even where readings share a time. Neither side is favored.
5. Every moment that the reference covers is either judged on what I really recorded, or reported as missing. Missing time never passes, and no step is measured across it.
6. A step's overshoot and settling time never make my signal look better than it was. Whether it's past the target or outside the settling band is decided exactly, even between readings, and only a reported number's last digits are rounded.
7. No excursion or step measure ever spans a dropout, in either curve, whatever my joining time is.
8. The work grows only with the number of readings, however many dropouts either curve has, and however many excursions join.
9. Joining never changes whether my recording passes.
10. Joining hides nothing. Each excursion that I'd get without it lies within one on the same side that's at least as deep.
11. A longer joining time never gives me more excursions.
12. Every moment from my reference's first reading to its last, lost or good, is judged, or is reported as missing or unjudged. No time that the reference covers is called unjudged, apart from a span's ends.

## Other rules
- Without a joining time, a recording that touches the tube's edge from outside has two excursions, one ending as the next starts.
- An excursion on the other side keeps two from joining, even if it lasts only an instant.
- A joining time that isn't from 0 to 1e300 is refused after the reference and the allowances are looked at, and before the steps are.
- A recording that jumps out and back at one time has an excursion whose start and end are the same.
- If an excursion is equally deep at several times, `deepest_at` is the first, unless rounding favors another.
- Where the reference jumps, the tube takes in every value on the way.
- An empty recording is missing wherever the reference covers. An empty curve can't be a reference, since anything would pass against it.
- A missing span includes its ends, though the recording may have a sample at one. It's a single instant where the recording misses a lone reading of the reference.
- The time allowance excuses no missing time, however short.
- A report lists all of the reference's unjudged time, even what the recording doesn't reach. Two spans that meet at a lone reading stay separate.
- Two curves with the same good readings aren't equal if they lost different time at either end, since they give different reports as references. A curve with no good reading equals the empty one.
- A longest pause that isn't from 0 to 1e300 is refused before any reading's numbers are looked at.
- A jump at a step's start belongs to that step, and one at its end doesn't.
- Steps may overlap, and are reported in the order they were marked.
- A signal that's in the settling band for the whole step has a settling time of 0.
- An overshoot is 0 only if the signal never passes `to`. One that's too small for an F64 is 5e-324, and one that's too large is infinite.
