# Notes

## Open questions
- **Should the time allowance excuse a recording that starts late or stops early?** For now it doesn't, so that nothing passes on time that wasn't recorded. The caller can look at how much is missing, and let it go. This fails even a simulator that adds 0.1 s a hundred times, and so stops 2e-14 s short of 10 s.
- **Is a long pause between two samples missing time?** For now it isn't, since the spec joins samples by straight lines however far apart they are. Only time before a recording's first sample or after its last is missing. So a recording of just two samples can pass against a steady reference. The alternative is an option for the longest pause.
- **Should a reading that's on a limit in decimal count as on it?** For now floats decide, with no slack. So 0.8 is outside 0.7 ± 0.1, and a fall from 1 to 0 that stops at 0.1 hasn't reached 90%. The alternative is to allow a few roundings, which would let a signal that's truly outside by that much pass.

## Rules that must always hold
1. My curve always passes against itself, even with no allowance at all.
2. Widening an allowance never turns my pass into a failure.
3. Every stretch that my signal spends outside the tube is reported with its depth, even between samples, and no other is.
4. Excursions come in time order, and never overlap.
5. Time that I didn't record is reported as missing. It never passes, and no step is measured across it.
6. A step's overshoot and settling time never make my signal look better than it was, beyond the rounding that README.md describes.

## Other rules
- A recording that touches the tube's edge from outside has two excursions, one ending as the next starts.
- A recording that jumps out and back at one time has an excursion whose start and end are the same. If one instant has several, those above the tube are listed first.
- If an excursion is equally deep at several times, `deepest_at` is the first, unless rounding favors another.
- Where the reference jumps, the tube takes in every value on the way.
- An empty recording is all missing. An empty curve can't be a reference, since anything would pass against it.
- A missing span includes its ends, though the recording may have a sample at one.
- A jump at a step's start belongs to that step, and one at its end doesn't.
- Steps may overlap, and are reported in the order they were marked.
- A signal that's in the settling band for the whole step has a settling time of 0.
- An overshoot is 0 only if the signal never passes `to`, once its values at the step's start and end are rounded. One that's too small for an F64 is 5e-324, and one that's too large is infinite.
