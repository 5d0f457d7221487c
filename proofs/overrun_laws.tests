import random
import ../curve { Sample }

// Draws numbers from a small grid, so that lines often touch. Most units make those round.
type Drawer { rng: random.Rng, second: F64, volt: F64 }

fn Drawer.new(seed: Int) -> Drawer {
  var rng = random.new(seed)
  units: List<F64> = [1, 0.1, 1.0 / 3.0, 5e-324, 1e-310, 1e-160, 1e299]
  second = units[rng.below(units.size)]
  volt = units[rng.below(units.size)]
  Drawer { rng, second, volt }
}

fn Drawer.time(edit self, from: Int, to: Int) -> F64 { F64(@rng.between(from, to)) * @second }

// Every line can be read from time 0 to time 6.
fn Drawer.span(edit self) -> Span {
  (a, b) = (@time(0, 6), @time(0, 6))
  Span { start: min(a, b), end: max(a, b) }
}

fn Drawer.time_in(edit self, span: Span) -> F64 {
  time = if @rng.chance(0.5) { @time(0, 6) } else { @rng.float() * 6 * @second }
  time.clamp(span.start, span.end)
}

// Most lines are aimed through one point, which they then miss by a rounding at most.
fn Drawer.line(edit self) -> Line {
  (start, end) = (@rng.between(-3, 0), @rng.between(6, 9))
  (slope, height) = (@rng.between(-2, 2), if @rng.chance(0.7) { 1 } else { @rng.between(-2, 2) })
  Line {
    start: Sample { time: F64(start) * @second, value: F64(height + slope * (start - 3)) * @volt },
    end: Sample { time: F64(end) * @second, value: F64(height + slope * (end - 3)) * @volt },
  }
}

fn Drawer.lines(edit self) -> Lines { [@line(), @line(), @line()] }

// Moves each end as a wider box would, by one float or not at all.
fn Drawer.raised(edit self, line: Line) -> Line {
  rises = line.start.value < line.end.value
  Line { start: @raised_end(line.start, rises), end: @raised_end(line.end, rises) }
}

fn Drawer.raised_end(edit self, end: Sample, rises: Bool) -> Sample {
  toward = if rises { -F64.infinity() } else { F64.infinity() }
  Sample {
    time: if @rng.chance(0.3) { end.time.nextafter(toward) } else { end.time },
    value: if @rng.chance(0.3) { end.value.nextafter(F64.infinity()) } else { end.value },
  }
}

test "a signal that's clear of some lines is clear of ones that are the least bit higher" (
  seed: Int,
) {
  var draw = Drawer(seed)
  for _ in 0..200 {
    (signal, lower, whole) = (draw.line(), draw.lines(), draw.span())
    higher = [draw.raised(lower[2]), draw.raised(lower[0]), draw.raised(lower[1])]
    (a, b) = (draw.time_in(whole), draw.time_in(whole))
    piece = Span { start: min(a, b), end: max(a, b) }
    expect can_compare(signal, lower, whole)
    expect raising_keeps_it_clear(signal, lower, whole, higher, whole)
    expect raising_keeps_it_clear(signal, lower, whole, higher, piece)
  }
}

test "a signal that's clear before and after some time is clear throughout" (seed: Int) {
  var draw = Drawer(seed)
  for _ in 0..200 {
    (signal, lines, span) = (draw.line(), draw.lines(), draw.span())
    expect can_compare(signal, lines, span)
    expect splicing_keeps_it_clear(signal, lines, span, draw.time_in(span))
  }
}

// Returns a number of any size that a tube can hold, or one at a limit.
fn any_number(edit rng: random.Rng) -> F64 {
  sizes: List<F64> = [0, 5e-324, 1, 2e300, rng.float().ldexp(rng.between(-1074, 997))]
  sizes[min(rng.below(8), 4)] * if rng.chance(0.5) { 1.0 } else { -1.0 }
}

fn any_line_over(edit rng: random.Rng, span: Span) -> Line {
  start = Sample { time: min(any_number(edit rng), span.start), value: any_number(edit rng) }
  end = Sample { time: max(any_number(edit rng), span.end), value: any_number(edit rng) }
  if start.time < end.time { Line { start, end } } else { Line.level(start.value) }
}

// If either law failed or panicked for any numbers at all, the proof would be about nothing.
test "both laws about overruns hold where huge and tiny numbers are mixed" (seed: Int) {
  var rng = random.new(seed)
  for _ in 0..50 {
    times = List.filled_by(3, _ => any_number(edit rng)).sorted()
    span = Span { start: times[0], end: times[2] }
    signal = any_line_over(edit rng, span)
    var lines = [signal; 3]
    for edit line in lines { line = any_line_over(edit rng, span) }
    expect can_compare(signal, lines, span)
    expect splicing_keeps_it_clear(signal, lines, span, times[1])
    expect raising_keeps_it_clear(signal, lines, span, lines, Span { ..span, end: times[1] })
    expect raising_keeps_it_clear(signal, lines, span, lines, Span { ..span, start: times[1] })
  }
}
