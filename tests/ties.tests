// Which plan is chosen, and in which order its steps come, when several are as good.

import foldplan { plan, plan_in_any_order, plan_wide, plan_wide_in_any_order }
import ./models { add, slots_of }
import ./wide_models { inputs_of }

test "in any order, a piece is taken before a result of the same size" {
  pairs = plan_in_any_order([2, 1, 2, 1])
  expect "{pairs}" == "((0 2) (1 3)) costs 12 (exact)"
  expect slots_of(pairs.steps) == [[0, 2], [1, 3], [0, 1]] and pairs.most_held() == 3

  wide = plan_wide_in_any_order([2, 1, 2, 1], 2)
  expect "{wide}" == "((0 2) (1 3)) costs 12 (exact)"
  expect inputs_of(wide.steps) == [[0, 2], [1, 3], [0, 1]] and wide.most_held() == 3
}

test "a wide step in any order is filled with pieces before a result of the same size" {
  best = plan_wide_in_any_order([3, 1, 3, 1, 1, 3, 3], 3)
  expect "{best}" == "((0 2 5) (1 3 4) 6) costs 27 (exact)"
  expect inputs_of(best.steps) == [[0, 2, 5], [1, 3, 4], [0, 1, 6]]
  expect best.steps.map(step => step.cost) == [9, 3, 15]
}

test "of two inputs that are equally hard to make, the left one is made first" {
  slots: List<List<Size>> = [[0, 1], [2, 3], [0, 2], [4, 5], [6, 7], [4, 6], [0, 4]]

  pairs = plan(List.filled(8, 1), add, add)
  expect slots_of(pairs.steps) == slots and pairs.cost == 24 and pairs.most_held() == 4

  wide = plan_wide(List.filled(8, 1), 2)
  expect inputs_of(wide.steps) == slots and wide.cost == 24 and wide.most_held() == 4
}

test "of wide groupings that tie, the search takes the one that leans left" {
  expect "{plan_wide(List.filled(4, 1), 3)}" == "((0 1) 2 3) costs 6 (exact)"
  expect "{plan_wide(List.filled(6, 1), 4)}" == "((0 1 2) 3 4 5) costs 9 (exact)"
}

test "of stretches with the same total size, a short first pass takes the leftmost" {
  expect "{plan_wide([4, 2, 4, 1, 2, 4], 4, search_limit: 0)}"
    == "(0 (1 2 3) 4 5) costs 24 (shortcut)"
}
