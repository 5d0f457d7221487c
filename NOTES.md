# Notes

## Open questions
None.

## Rules that must always hold
1. My curve always passes against itself, dropouts and all, even with no allowance at all.
2. Widening an allowance never turns my pass into a failure, whatever dropouts either curve has.
3. Each time that my signal is outside the tube, even between samples, that's reported with its depth, or lies within a joined excursion on the same side, which has its deepest part's depth. No other time is in an excursion, except the time back inside that my joining time takes in.
4. Excursions come in time order, and never overlap. They're listed in the order in which my signal made them, even where readings share a time. Neither side is favored.
5. Every moment from my reference's first reading to its last, lost or good, is judged on what I really recorded, or is reported as missing or unjudged. No time that the reference covers is called unjudged, apart from a span's ends. Missing time never passes.
6. No excursion or step measure ever spans missing time or a dropout, in either curve, whatever my joining time is.
7. A step's overshoot and settling time never make my signal look better than it was. Whether it's past the target or outside the settling band is decided exactly, even between readings, and only a reported number's last digits are rounded.
8. Joining never changes whether my recording passes, and a longer joining time never gives me more excursions.
9. The work grows only with the number of readings, however many dropouts either curve has, and however many excursions join.

## Other rules
Curves:
- A longest pause that isn't from 0 to 1e300 is refused before any reading's numbers are looked at.
- Two curves with the same good readings aren't equal if they lost different time at either end, since they give different reports as references. A curve with no good reading equals the empty one.

Tubes:
- A tube is refused for the first fault that it has, in this order: the reference, the allowances, the joining time, and then each step in turn.
- Where the reference jumps, the tube takes in every value on the way.

Excursions:
- Without a joining time, a recording that touches the tube's edge from outside has two excursions, one ending as the next starts.
- A recording that jumps out and back at one time has an excursion whose start and end are the same. Even that keeps two on the other side from joining.
- If an excursion is equally deep at several times, `deepest_at` is the first, unless rounding favors another.

Missing and unjudged time:
- An empty recording is missing wherever the reference covers.
- A missing span includes its ends, though the recording may have a sample at one. It's a single instant where the recording misses a lone reading of the reference.
- A report lists all of the reference's unjudged time, even what the recording doesn't reach.

Steps:
- Steps may overlap. A jump at a step's start belongs to that step, and one at its end doesn't.
- An overshoot that's too small for an F64 is 5e-324, and one that's too large is infinite.
