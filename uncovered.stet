// The time that a curve doesn't cover. A report has two lists of it. What the recording doesn't
// cover of the reference's stretches is missing, and what the reference doesn't cover of its own
// logged time is unjudged. Both come from `missing_from`.

part of curve

// Returns the parts of `wanted` that are before the first sample, in a dropout or after the last
// sample, in time order.
pub fn Curve.missing_from(self, wanted: Span) -> List<Span> {
  require wanted.start <= wanted.end

  claim are_missing_from(result, [wanted], self)
  claim include_each_dropout(result, @stretches_during(wanted))
  claim every span in result {
    span.start < span.end or @stretches_during(wanted).is_empty()
  }

  recorded = @stretches_during(wanted)
  if recorded.is_empty() { return [wanted] }

  var missing = List<Span>(), start = wanted.start
  for i, stretch in recorded {
    invariant start == if i == 0 { wanted.start } else { recorded[i - 1].end }
    invariant include_each_dropout(missing, recorded[..i])
    invariant every span in missing { @covers_none_of(span) }

    invariant every time: F64 {
      if i > 0 and wanted.start <= time <= start and not @covers(time) {
        any span in missing { span.has(time) }
      }
    }

    if start < stretch.start { missing.push(Span { start, end: stretch.start }) }
    start = stretch.end
  }

  if start < wanted.end { missing.push(Span { start, end: wanted.end }) }
  missing
}

// Says whether the spans are just the wanted time that a curve doesn't cover, in time order.
pub spec fn are_missing_from(spans: [Span], wanted: [Span], curve: Curve) -> Bool {
  are_in_sequence(spans)
    and spans.is_empty() == (every whole in wanted { curve.covers_all(whole) })
    and (every time: F64 {
      if (any whole in wanted { whole.has(time) }) and not curve.covers(time) {
        any span in spans { span.has(time) }
      }
    })
    and every span in spans {
      (any whole in wanted { whole.start <= span.start <= span.end <= whole.end })
        and curve.covers_none_of(span)
    }
}

// This leaves out the span's ends. It says more than that no F64 between them is covered, since
// there may not be one.
spec fn Curve.covers_none_of(self, span: Span) -> Bool {
  every stretch in @stretches { span.end <= stretch.start or stretch.end <= span.start }
}

spec fn include_each_dropout(spans: [Span], stretches: [Span]) -> Bool {
  every i in 1..stretches.size {
    any span in spans {
      span.start == stretches[i - 1].end and span.end == stretches[i].start
    }
  }
}

// Returns the dropouts, with any logged time before the first good reading or after the last.
internal fn Curve.uncovered_time(self) -> List<Span> {
  claim is_uncovered_time_of(result, self)

  logged = @logged else return []
  @missing_from(logged)
}

pub spec fn is_uncovered_time_of(spans: [Span], curve: Curve) -> Bool {
  logged = curve.logged else return spans.is_empty()
  are_missing_from(spans, [logged], curve)
    and include_each_dropout(spans, curve.stretches)
    and every span in spans { span.start < span.end }
}

// This is only here because callers' claims may use the name.
pub spec fn Curve.has_lost_just(self, spans: [Span]) -> Bool { is_uncovered_time_of(spans, self) }

// Returns the dropouts in time order. Each is the time strictly between its span's two ends.
pub fn Curve.dropouts(self) -> List<Span> {
  claim result.size == max(@stretches.size - 1, 0)
  claim every i, span in result {
    span.start == @stretches[i].end and span.end == @stretches[i + 1].start
  }

  if @stretches.is_empty() { return [] }
  List.filled_by(@stretches.size - 1, i => Span {
    start: @stretches[i].end,
    end: @stretches[i + 1].start,
  })
}
