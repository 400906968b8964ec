import foldplan { NegativeSize, WidthTooSmall, plan_in_any_order, plan_wide_in_any_order }
import random
import ./models { Sizes, fewest_held_by_any_order }
import ./wide_models { effort_of, expect_sound, inputs_of, least_in_any_order, mixed_sizes }

test "only the first step has room to spare" {
  best = plan_wide_in_any_order([5, 1, 9, 2, 7, 3], 3)
  expect "{best}" == "((0 (1 3) 5) 2 4) costs 41 (exact)"
  expect best.steps.map(step => step.cost) == [3, 11, 27]
  expect best.method == :smallest_first and best.most_held() == 2
}

test "sizes of zero take no extra steps" {
  middle = each(0, 5)
  best = plan_wide_in_any_order([0, 0, middle, 0, 0], 3)
  expect best.is_exact() and best.cost == middle and best.steps.size == 2
}

test "a thousand equal pieces take three passes, or one step if they fit" {
  sizes = List.filled(1000, 1)
  expect effort_of(plan_wide_in_any_order(sizes, 10)) == (3000, 111)
  expect plan_wide_in_any_order(sizes, 10).is_exact()

  at_once = plan_wide_in_any_order(sizes, each(1000, Int.max_value()))
  expect at_once.is_exact() and effort_of(at_once) == (1000, 1)
}

test "no pieces, or one, need no steps" {
  best = plan_wide_in_any_order(List.filled(each(0, 1), 7), 2)
  expect best.is_exact() and effort_of(best) == (0, 0)
}

test "a width below two is refused, whatever the sizes are" {
  width = each(Int.min_value(), -1, 0, 1)
  expect plan_wide_in_any_order([], width) fails WidthTooSmall { width }
  expect plan_wide_in_any_order([4, -1], width) fails WidthTooSmall { width }
  expect "{WidthTooSmall { width }}" == "the width is {width}, but has to be at least 2"
}

test "the first negative size is refused" {
  expect plan_wide_in_any_order([4, -1, -2], 3) fails NegativeSize { position: 1 }
}

test "sizes may add up to more than an Int" {
  sizes = List.filled(3, Int.max_value())
  expect plan_wide_in_any_order(sizes, 2).cost == 46_116_860_184_273_879_035

  at_once = plan_wide_in_any_order(sizes, 3)
  expect at_once.cost == 27_670_116_110_564_327_421
  expect at_once.steps.map(step => step.cost) == [at_once.cost]
}

test "no plan costs less, or as little in fewer steps" (sizes: Sizes<0, 6>) {
  width = each(2..=5)
  best = plan_wide_in_any_order(sizes.map(Int), width)
  expect effort_of(best) == least_in_any_order(sizes.map(Int), width)
}

test "no wide plan in any order is better when sizes tie or are zero" {
  sizes = [each(0..3), each(0..3), each(0..3), each(0..3), 0, 2]
  width = each(3, 4)
  expect effort_of(plan_wide_in_any_order(sizes, width)) == least_in_any_order(sizes, width)
}

test "a long plan's steps are allowed, and cost what they say" (seed: u32) {
  var rng = random.new(seed)
  count = rng.below(100)
  sizes = mixed_sizes(edit rng, count)
  width = 2 + rng.below(20)
  expect_sound(plan_wide_in_any_order(sizes, width), sizes, width)
  expect plan_wide_in_any_order(sizes, 2).cost == plan_in_any_order(sizes).cost
}

test "no other order of a plan's steps holds fewer results" (seed: u32) {
  var rng = random.new(seed)
  width = 2 + rng.below(3)
  count = rng.below(12 * (width - 1))
  best = plan_wide_in_any_order(mixed_sizes(edit rng, count), width)
  expect best.most_held() == fewest_held_by_any_order(inputs_of(best.steps))
}
