// How the verdicts on unbroken stretches add up.

part of section

proof fn a_section_holds_what_it_never_meets(section: Section, samples: [Sample], span: Span) {
  require is_valid(samples), span.is_span_of(samples), not span.meets(section.span)

  claim section.holds_stretch(samples)

  prove stays_under(section.upper, samples)
  prove stays_under(section.mirrored_lower, upside_down(samples))
}

pub proof fn a_section_holds_what_follows_it(section: Section, recording: Curve) {
  require section.is_followed_by(recording)

  claim section.holds(recording)

  prove every stretch in recording.stretches {
    section.holds_stretch(recording.samples_in(stretch))
  } by {
    spec samples = recording.samples_in(stretch)
    if stretch.meets(section.span) {
      samples_in_their_boxes_stay_under(section.upper, samples)
      samples_in_their_boxes_stay_under(section.mirrored_lower, upside_down(samples))
    } else {
      a_section_holds_what_it_never_meets(section, samples, stretch)
    }
  }
}
