// Why three corners are enough to find a step's peak and overshoot.

part of steps

spec fn Window.fits(self, step: Step) -> Bool {
  is_valid(@samples)
    and is_valid([@first.point, @last.point])
    and @first.point.time == step.start
    and every sample in @samples { @first.point.time <= sample.time <= @last.point.time }
}

spec fn are_candidates(corners: [Corner; 3], window: Window, step: Step) -> Bool {
  identical(corners[0], window.first)
    and identical(corners[2], window.last)
    and (identical(corners[1], window.last)
      or any sample in window.samples { identical(corners[1], Corner.at(sample)) })
    and every sample in window.samples {
      corners[1].slope is none and not step.is_past(sample.value, corners[1].point.value)
    }
}

proof fn a_window_has_its_corners_in_order(window: Window) {
  spec corners = window.corners()
  claim corners.size == window.samples.size + 2
  claim identical(corners[0], window.first) and identical(corners[corners.size - 1], window.last)
  claim every i, sample in window.samples { identical(corners[i + 1], Corner.at(sample)) }
}

// What's true of the candidates is true of all of the corners.
proof fn the_candidates_are_enough(candidates: [Corner; 3], window: Window, step: Step) {
  require step.is_valid(), window.fits(step), are_candidates(candidates, window, step)

  claim every corner in candidates { is_in_range(corner.point.value) }
  claim every peak: Sample {
    if is_peak(peak, candidates, step) { is_peak(peak, window.corners(), step) }
  }

  claim every overshoot: F64 {
    if is_overshoot(overshoot, candidates, step) { is_overshoot(overshoot, window.corners(), step) }
  }

  spec (corners, farthest) = (window.corners(), candidates[1])
  a_window_has_its_corners_in_order(window)
  prove every candidate in candidates {
    any corner in corners { identical(corner, candidate) }
  }

  differences_are_finite(step.from, step.to)
  differences_are_finite(step.to, farthest.point.value)
  prove every sample in window.samples {
    step.share_past(Corner.at(sample)) <= step.share_past(farthest)
  } by {
    differences_are_finite(step.to, sample.value)
  }

  prove every sample in window.samples {
    if step.is_overshot_at(Corner.at(sample)) { step.is_overshot_at(farthest) }
  }
}
