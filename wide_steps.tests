fn steps_of(inputs: [Inputs]) -> List<WideStep> {
  inputs.map(slots => WideStep { inputs: slots, cost: 0 })
}

test "the check rejects a step that's too wide, or whose inputs are out of order" {
  expect fit_width(steps_of([[1, 2], [0, 1, 3]]), 3)
  expect not fit_width(steps_of([[1, 2], [0, 1, 3]]), 2)
  expect not fit_width(steps_of([[1, 2], [0, 3, 1]]), 3)
}
