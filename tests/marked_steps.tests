import curvetube { Step, TubeError }
import ./helpers { curve_of, tube_of }

const up = Step { start: 0, end: 20, from: 0, to: 100 }
const down = Step { start: 20, end: 40, from: 100, to: 0 }
const up_and_down: List<(F64, F64)> = [(0, 0), (10, 100), (20, 100), (25, 0), (40, 0)]

test "each marked step is measured on both curves" {
  recording = curve_of([(0, 0), (5, 100), (20, 100), (32, -20), (36, 0), (40, 0)])
  report = tube_of(up_and_down, time: 6, value: 25, steps: [down, up]).check(recording)
  expect report.passes()
  expect report.steps.map(each => each.step) == [down, up]
  expect report.steps.map(each => each.reference.rise_time) == [4, 8]
  expect report.steps.map(each => each.recording?.rise_time) == [8, 4]
  expect report.steps.map(each => each.recording?.overshoot) == [0.2, 0]
}

test "a recording that stops early still has its earlier steps measured" {
  tube = tube_of(up_and_down, steps: [up, down])
  report = tube.check(curve_of([(0, 0), (10, 100), (20, 100), (25, 0)]))
  expect report.steps[0].recording == report.steps[0].reference
  expect report.steps[1].recording is none
}

test "a step that makes no sense is refused" {
  bad = each(
    Step { ..up, end: 0 },
    Step { ..up, start: F64.nan() },
    Step { ..up, to: 0 },
    Step { ..up, to: F64.infinity() },
    Step { ..up, from: F64.nan() },
    Step { ..up, rise_from: -0.1 },
    Step { ..up, rise_from: 0.9 },
    Step { ..up, rise_to: 90 },
    Step { ..up, settling_band: 2 },
    Step { ..up, settling_band: -0.02 },
  )

  expect tube_of(up_and_down, steps: [up, bad]) fails :invalid_step(1)
}

test "a step has to be within the reference" {
  outside = each(Step { ..up, start: -1 }, Step { ..down, end: F64.infinity() })
  expect tube_of(up_and_down, steps: [outside]) fails :step_outside_reference(0)
}

test "an error says which step is wrong" {
  expect "{TubeError.invalid_step(2)}".starts_with("the step at index 2 needs start < end")
  expect "{TubeError.step_outside_reference(1)}"
    == "the reference doesn't cover the step at index 1"
}
