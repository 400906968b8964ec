fn steps_of(pairs: [(Size, Size)]) -> List<Step> {
  pairs.map(((left, right)) => Step { left, right })
}

test "the check of order accepts both groupings of three pieces" {
  expect keeps_order(steps_of([(0, 1), (0, 2)]), 3)
  expect keeps_order(steps_of([(1, 2), (0, 1)]), 3)
}

test "the check of order rejects a piece that's moved, dropped, used twice or missing" {
  expect not keeps_order(steps_of([(0, 2), (0, 1)]), 3)
  expect not keeps_order(steps_of([(1, 0)]), 2)
  expect not keeps_order(steps_of([(0, 1)]), 3)
  expect not keeps_order(steps_of([(0, 1), (1, 2)]), 3)
  expect not keeps_order(steps_of([(0, 1), (0, 1)]), 2)
  expect not keeps_order(steps_of([(0, 1), (0, 2)]), 2)
}

test "the check for any order accepts pieces that aren't neighbors" {
  expect uses_each_once(steps_of([(0, 2), (0, 1)]), 3)
  expect uses_each_once(steps_of([(1, 3), (0, 2), (0, 1)]), 4)
  expect uses_each_once([], each(0, 1))
}

test "the check for any order rejects a piece that's dropped, used twice or missing" {
  expect not uses_each_once(steps_of([(0, 2)]), 3)
  expect not uses_each_once(steps_of([(0, 1), (1, 2)]), 3)
  expect not uses_each_once(steps_of([(0, 2), (1, 2), (0, 1)]), 3)
  expect not uses_each_once(steps_of([(1, 1)]), 2)
  expect not uses_each_once(steps_of([(1, 0)]), 2)
  expect not uses_each_once(steps_of([(0, 1), (0, 2)]), 2)
}
