// The two facts about `find_overrun` that the proof about widening takes as given.
//
// Both hold if it's exact, that is, if it finds an overrun just when the signal is above all three
// lines at some time in the span. The prover can't follow that arithmetic, so they're only tested.
// They're ordinary functions so that the tests and the proof can use the same words.

import ../ceiling { Lines }
import ../crossing { find_overrun }
import ../line { Line }
import ../spans { Span }

// A signal that's clear of some lines is clear of higher ones, for any part of that time.
pub fn raising_keeps_it_clear(
  signal: Line,
  lower: Lines,
  whole: Span,
  higher: Lines,
  piece: Span,
) -> Bool {
  applies = can_compare(signal, lower, whole)
    and can_compare(signal, higher, piece)
    and whole.start <= piece.start
    and piece.end <= whole.end
    and lower.all(line => higher.any(other => line.is_plainly_under(other)))
    and find_overrun(signal, lower, whole) is none

  not applies or find_overrun(signal, higher, piece) is none
}

// A signal that's clear before and after some time is clear throughout.
pub fn splicing_keeps_it_clear(signal: Line, lines: Lines, span: Span, middle: F64) -> Bool {
  applies = can_compare(signal, lines, span)
    and span.start <= middle <= span.end
    and find_overrun(signal, lines, Span { start: span.start, end: middle }) is none
    and find_overrun(signal, lines, Span { start: middle, end: span.end }) is none

  not applies or find_overrun(signal, lines, span) is none
}

pub spec fn overruns_are_lawful() -> Bool {
  opaque

  (every signal: Line {
    every lower: Lines {
      every whole: Span {
        every higher: Lines {
          every piece: Span {
            raising_keeps_it_clear(signal, lower, whole, higher, piece) returns _
              and raising_keeps_it_clear(signal, lower, whole, higher, piece)
          }
        }
      }
    }
  })
    and every signal: Line {
      every lines: Lines {
        every span: Span {
          every middle: F64 {
            splicing_keeps_it_clear(signal, lines, span, middle) returns _
              and splicing_keeps_it_clear(signal, lines, span, middle)
          }
        }
      }
    }
}

pub fn can_compare(signal: Line, lines: Lines, span: Span) -> Bool {
  is_in_reach(span.start)
    and span.start <= span.end
    and is_in_reach(span.end)
    and can_read(signal, span)
    and lines.all(line => can_read(line, span))
}

pub fn can_read(line: Line, span: Span) -> Bool {
  is_in_reach(line.start.time)
    and is_in_reach(line.start.value)
    and is_in_reach(line.end.time)
    and is_in_reach(line.end.value)
    and (line.start.value == line.end.value
      or (line.start.time <= span.start and span.end <= line.end.time))
}

// This is as far as a sample and an allowance can add up to.
pub fn is_in_reach(number: F64) -> Bool { -2e300 <= number <= 2e300 }
