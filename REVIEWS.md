# Reviews

## 2027-01-07, at 84c9389: no bug found

**What I tried,** all through the public calls, from a separate project:
- 40,000 drawn cases against a new model in exact fractions, each with and without a joining time. They had jumps, ties, near misses, dropouts in both curves, steps between samples, clocks up to 2^60 and values up to 1e300. Verdicts, excursions, missing and unjudged time, bands and step measures all agreed, and nothing panicked.
- 20,000 more against themselves, and with wider allowances. No curve failed against itself, and no pass became a failure. In 9 of them, excursions on opposite sides weren't in their true order. The four that I read were all at one reported instant, as in question 1.
- The ticket's cases, bad joining times, and the README's three examples.
- Ten shapes at 100,000 and at a million readings, such as all readings at one instant, whole-number readings on the edge, 9.9e37 for bad readings, and 100,000 steps. The work grew about in step with the readings. The slowest took 10 s: a dense recording within 0.01 of one ramp that's 1e9 high.

**For the owner to decide.** Each of these follows the README, and each could hurt a user. Readings are (time, value). Unless it says otherwise, the reference is (0, 0) (10, 0), and the allowances are 0.5 in time and 1 in value.

1. **Should joining follow the order of readings that share a time?** This is the open question in NOTES.md. With a joining time of 2, the recording (0, 0) (1, -2) (2, 0) (3, 0) (3, -5) (3, 5) (3, 0) (10, 0) has three excursions: below from 0.5 to 1.5, above at 3, and below at 3. The signal was back inside for 1.5 and next left below, so the ticket's words would join the two below. The same recording upside down does have two. A logger with coarse timestamps can give such readings. The verdict is the same either way.
2. **Should a reference's lost readings at either end be listed as unjudged?** Take the reference (0, 0) (1, 0), with a lost reading at each time from 2 to 10. The recording (0, 0) (1, 0) (2, 99) (10, 99) passes, and `unjudged` is empty, so nothing in the report shows that nine tenths of the run wasn't judged. If the reference's reading at 10 is good, 1 to 10 is listed. The dropouts ticket asked both that a curve end at its last good reading, and that a thin reference can't go unnoticed.
3. **Should a recording pass if it leaves out a short pulse?** Against the reference (0, 0) (5, 0) (5, 100) (5.9, 100) (5.9, 0) (10, 0), the flat recording (0, 0) (10, 0) passes. The tube asks that the recording be near the reference, and not that the reference be near the recording. So a pulse of up to twice the time allowance can be absent, however tall it is. The README doesn't warn of this.
4. **Should one lost reading part an event?** Nothing joins across a dropout, which the ticket doesn't mention. Take a 1 kHz log that sits at 1.2 for half a second, and loses one reading in 50. It has 11 excursions, even with a joining time of 1.

I also tried the gaps that the owner has already settled, and they're as documented: a run that stops 2e-14 early fails, and 0.8 is outside 0.7 ± 0.1.

## 2027-01-07, at db4d600: no bug found

**What I tried,** from separate projects, looking where the review above didn't:
- Using the package as others would: its own release, a caller's release, a caller's test with 100,000 readings, eight tasks that share one tube, and the demo. 30,000 cases gave the same answers, bit for bit, from `stet run`, a build, a release, JavaScript and Wasm.
- 60,000 drawn cases against a new model in exact fractions, on numbers that round: decimals, clocks since 1970, neighboring floats, and 5e-324 beside 1e300 in one curve. Nothing panicked, and every count of excursions, depth, peak, overshoot and settling time agreed. Excursions' times, bands and rise times differed only where values are under 1e-300 apart, or, for a rise time, by under 1e-14 of the step's length. I count neither as a bug.
- 400 pairs of 1,500 readings, with many ties and some dropouts. The excursions were the same when I added readings along the lines, repeated readings, ran time backward, turned both curves upside down, or checked a recording in two halves. Wider allowances only shrank them, and joining matched the ticket's rule.
- 35 timings at a million readings, changing one allowance or the joining time, on a stepped noisy sensor, a pulse train, a decay to zero, and logs that each lose 30%. Those took 2 s at most. One ramp sampled at two sets of times took up to 28 s with no value allowance, which is within what the README says, and a reference that ends at time 1e300 took 6 s.

**For the owner to decide,** besides the four above, which are still open. Each follows the README. The allowances are 0.5 in time and 1 in value.

5. **Should a signal that's still ringing count as settled?** Against the reference (0, 0) (1, 8) (10, 8), mark a step from level 0 to 8, from time 0 to 10. The recording (0, 0) (1, 12) (3, 4) (5, 12) (7, 4) (9, 12) (10, 8) swings as widely at the end as at the start, but has a settling time of 9.96, since it's crossing the band just as the step ends. If the step ends at 9.9, it has none. A caller who only asks whether there's a settling time would accept it.
6. **Should the time allowance excuse a shift at the reference's ends?** Against the ramp (0, 0) (10, 100), the recording (-1, -7.5) (11, 112.5) is the same ramp 0.25 early, which is half the allowance. It fails, above from 9.85 to 10 with depth 1.5, since the reference has no later point to match it with. So a reference that's cut while the signal is moving fast can fail a good run. The README doesn't warn of this.
7. **Should one stray reading set the rise time?** Against the reference (0, 0) (4, 0) (5, 8) (10, 8), mark a step from level 0 to 8, from time 4 to 10. The recording (0, 0) (4, 0) (4.01, 8) (4.02, 0) (9, 8) (10, 8) has a rise time of 0.008, a hundred times as fast as the reference's. Without its stray reading at 4.01, it takes about 4. Its excursions and settling time do show that it's slow.

## 2027-01-07: the owner's answers

All seven questions above are settled. Excursions follow the order of the readings (1), and the time that a reference lost at either end is unjudged (2). Questions 3, 5 and 6 are the README's "Three limits". Nothing joins across a dropout, however short (4), and the rise time goes by first crossings (7).
