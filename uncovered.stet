// The time that a curve doesn't cover.

part of curve

// Returns the dropouts in time order. Each is the time strictly between its span's two ends.
pub fn Curve.dropouts(self) -> List<Span> {
  claim are_gaps_between(result, @stretches)

  if @stretches.is_empty() { return [] }
  List.filled_by(@stretches.size - 1, i => Span {
    start: @stretches[i].end,
    end: @stretches[i + 1].start,
  })
}

// Returns the dropouts, with any time that's lost before the first good reading or after the last.
internal fn Curve.lost_time(self) -> List<Span> {
  claim @has_lost_just(result)

  logged = @logged else return []
  @missing_from(logged)
}

// Says whether the spans are the time that's logged and not covered, with one for each dropout.
pub spec fn Curve.has_lost_just(self, spans: [Span]) -> Bool {
  logged = @logged else return spans.is_empty()
  are_in_sequence(spans)
    and (every span in spans { logged.start <= span.start < span.end <= logged.end })
    and has_gaps_between(spans, @stretches)
    and (every time: F64 {
      if logged.has(time) and not @covers(time) {
        any span in spans { span.has(time) }
      }
    })
    and every span in spans {
      every time: F64 {
        if span.start < time < span.end { not @covers(time) }
      }
    }
}

spec fn has_gaps_between(gaps: [Span], spans: [Span]) -> Bool {
  every i in 1..spans.size {
    any gap in gaps { gap.start == spans[i - 1].end and gap.end == spans[i].start }
  }
}

pub spec fn are_gaps_between(gaps: [Span], spans: [Span]) -> Bool {
  gaps.size == max(spans.size - 1, 0)
    and every i, gap in gaps { gap.start == spans[i].end and gap.end == spans[i + 1].start }
}

// Returns the parts of `wanted` that are before the first sample, in a dropout or after the last
// sample, in time order.
pub fn Curve.missing_from(self, wanted: Span) -> List<Span> {
  require wanted.start <= wanted.end

  claim result.is_empty() == @covers_all(wanted)
  claim every time: F64 {
    if wanted.has(time) and not @covers(time) {
      any span in result { span.has(time) }
    }
  }

  claim are_in_sequence(result)
  claim every span in result { wanted.start <= span.start <= span.end <= wanted.end }
  claim every span in result {
    every time: F64 {
      if span.start < time < span.end { not @covers(time) }
    }
  }

  claim has_gaps_between(result, @stretches_during(wanted))
  claim every span in result {
    span.start < span.end or @stretches_during(wanted).is_empty()
  }

  recorded = @stretches_during(wanted)
  if recorded.is_empty() { return [wanted] }

  var missing = List<Span>(), start = wanted.start
  for i, stretch in recorded {
    invariant start == if i == 0 { wanted.start } else { recorded[i - 1].end }
    invariant has_gaps_between(missing, recorded[..i])
    invariant if i == 0 {
      missing.is_empty()
    } else {
      missing.is_empty() == (i == 1 and recorded[0].start <= wanted.start)
    }

    invariant every time: F64 {
      if i > 0 and wanted.start <= time <= start and not @covers(time) {
        any span in missing { span.has(time) }
      }
    }

    if start < stretch.start { missing.push(Span { start, end: stretch.start }) }
    start = stretch.end
  }

  if start < wanted.end { missing.push(Span { start, end: wanted.end }) }
  missing
}
