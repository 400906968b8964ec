import foldplan { NegativeSize, WidthTooSmall, plan, plan_wide }
import random
import ./models { Sizes, add, fewest_held_by_any_order }
import ./wide_models {
  effort_of, expect_sound, inputs_of, least_by_textbook, least_in_order, mixed_sizes,
}

test "a greater width saves steps and cost" {
  expect "{plan_wide([8, 1, 2, 4], 2)}" == "(0 ((1 2) 3)) costs 25 (exact)"
  expect "{plan_wide([8, 1, 2, 4], each(4, 1_000_000_000))}" == "(0 1 2 3) costs 15 (exact)"

  best = plan_wide([8, 1, 2, 4], 3)
  expect "{best}" == "(0 (1 2) 3) costs 18 (exact)"
  expect best.steps.map(step => (step.inputs, step.cost)) == [([1, 2], 3), ([0, 1, 3], 15)]
  expect best.method == :full_search
}

test "only neighbors are joined" {
  expect "{plan_wide([5, 1, 9, 2, 7, 3], 3)}" == "((0 1) 2 (3 4 5)) costs 45 (exact)"
}

test "a lower cost comes before fewer steps" {
  expect "{plan_wide([1, 1, 100, 1, 1], 3)}" == "((0 1) 2 (3 4)) costs 108 (exact)"
  expect "{plan_wide([0, 0, 5, 0, 0], 3)}" == "((0 1) 2 (3 4)) costs 5 (exact)"
}

test "sizes of zero take no extra steps" {
  best = plan_wide([0, 0, 0, 0, 0], 3)
  expect best.is_exact() and effort_of(best) == (0, 2)
}

test "the harder input is made first" {
  best = plan_wide([20, 20, 200, 1, 1, 30, 1, 1], 3)
  expect "{best}" == "((0 1) 2 ((3 4) 5 (6 7))) costs 352 (exact)"
  expect best.most_held() == 3 and best.steps.size == 5 and best.steps[3].inputs == [0, 1]
}

test "pieces that fit in one step need no search" {
  at_once = plan_wide(List.filled(1000, 1), each(1000, Int.max_value()))
  expect at_once.is_exact() and effort_of(at_once) == (1000, 1)
}

test "no pieces, or one, need no steps" {
  best = plan_wide(List.filled(each(0, 1), 7), 2)
  expect best.is_exact() and effort_of(best) == (0, 0)
}

test "a width below two is refused, and then the first negative size" {
  width = each(Int.min_value(), -1, 0, 1)
  expect plan_wide([], width) fails WidthTooSmall { width }
  expect plan_wide([4, -1], width) fails WidthTooSmall { width }
  expect plan_wide([4, -1, -2], 3) fails NegativeSize { position: 1 }
}

test "sizes may add up to more than an Int" {
  sizes = List.filled(3, Int.max_value())
  expect plan_wide(sizes, 2).cost == 46_116_860_184_273_879_035

  at_once = plan_wide(sizes, 3)
  expect at_once.cost == 27_670_116_110_564_327_421
  expect at_once.steps.map(step => step.cost) == [at_once.cost]
}

test "no plan costs less, or as little in fewer steps" (sizes: Sizes<0, 7>) {
  width = each(2..=6)
  expect effort_of(plan_wide(sizes.map(Int), width)) == least_in_order(sizes.map(Int), width)
}

test "no wide plan in order is better when sizes tie or are zero" {
  sizes = List.filled_by(6, _ => each(0, 1, 3))
  width = each(3, 4)
  expect effort_of(plan_wide(sizes, width)) == least_in_order(sizes, width)
}

test "a longer list, at any width, costs what the textbook search gives" (seed: u32) {
  var rng = random.new(seed)
  count = rng.below(28)
  sizes = mixed_sizes(edit rng, count)
  width = 2 + rng.below(16)
  best = plan_wide(sizes, width)
  expect_sound(best, sizes, width)
  expect best.is_exact() and effort_of(best) == least_by_textbook(sizes, width)
}

test "a plan of width two costs what a plan of pairs does" (sizes: Sizes<0, 30>) {
  expect plan_wide(sizes.map(Int), 2).cost == plan(sizes.map(Int), add, add).cost
}

test "no other order of a plan's steps holds fewer results" (seed: u32) {
  var rng = random.new(seed)
  count = rng.below(20)
  best = plan_wide(mixed_sizes(edit rng, count), 2 + rng.below(3))
  expect best.most_held() == fewest_held_by_any_order(inputs_of(best.steps))
}
