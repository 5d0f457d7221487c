import ./curve { Sample }

const span = Span { start: 0, end: 4 }

fn across(first: F64, last: F64) -> Line {
  Line { start: Sample { time: 0, value: first }, end: Sample { time: 4, value: last } }
}

// A ceiling that falls to 1 at time 1, and then rises.
fn notch() -> Lines { [Line.level(-5), across(2, -2), across(0, 4)] }

test "an overrun starts and ends where the signal crosses the ceiling" {
  lines = [Line.level(1); 3]
  rising = find_overrun(across(0, 4), lines, span)
  expect rising == Overrun { start: 1, end: 4, depth: 3, deepest_at: 4, crosses_out: true }
  falling = find_overrun(across(2, -2), lines, span)
  expect falling == Overrun { start: 0, end: 1, depth: 1, deepest_at: 0, crosses_out: false }
  expect find_overrun(across(1, 1), lines, span) is none
}

test "a signal can cut across a notch with both of its ends inside" {
  overrun = find_overrun(Line.level(1.5), notch(), span)
  expect overrun == Overrun { start: 0.5, end: 1.5, depth: 0.5, deepest_at: 1, crosses_out: true }
  expect find_overrun(Line.level(0.5), notch(), span) is none
}

test "touching the bottom of a notch is inside, and the least bit more isn't" {
  expect find_overrun(Line.level(1), notch(), span) is none
  expect find_overrun(Line.level(1 + F64.epsilon()), notch(), span) is some(overrun)
    and 0 < overrun.depth < 1e-15
}

test "an overrun with a flat bottom is deepest where that begins" {
  lines = [Line.level(1), across(2, -2), across(-2, 2)]
  expect find_overrun(Line.level(3), lines, span)?.deepest_at == 1
}

fn through_zero_at(time: F64, slope: F64) -> Line {
  Line {
    start: Sample { time: -1, value: (-1 - time) * slope },
    end: Sample { time: 5, value: (5 - time) * slope },
  }
}

// Rounding moves the notch's bottom to where the level line is above the signal.
test "an overrun in the faintest of notches has a depth, with a third line beside it" {
  (time, slope) =
    each((2.5502475403137703, -1.5894324867950336), (2.479397098648951, 1.3652698269550536))
  angle = F64(1).ldexp(-26)
  lines = [
    Line.level(0),
    through_zero_at(time, slope + angle),
    through_zero_at(time, slope - angle),
  ]
  expect find_overrun(through_zero_at(time, slope), lines, span) is some(overrun)
    and 0 < overrun.depth < 1e-15
}
