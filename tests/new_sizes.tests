import foldplan { NegativeSize, WidePlan, WrongPieceCount, plan_wide, plan_wide_in_any_order }
import random
import ./wide_models {
  effort_of, expect_run_follows_steps, expect_sound, inputs_of, least_by_textbook,
  least_in_any_order, mixed_sizes,
}

fn by_either_call(sizes: [Int], width: Int) -> WidePlan {
  if each(true, false) { plan_wide(sizes, width) } else { plan_wide_in_any_order(sizes, width) }
}

fn step_costs(plan: WidePlan) -> List<i128> { plan.steps.map(step => step.cost) }

test "new sizes give new costs, and the first plan is left as it was" {
  first = plan_wide([8, 1, 2, 4], 3)
  second = first.with_sizes([10, 2, 3, 5])
  expect "{second}" == "(0 (1 2) 3) costs 25 (exact)" and step_costs(second) == [5, 20]
  expect "{first}" == "(0 (1 2) 3) costs 18 (exact)"

  third = second.with_sizes([8, 1, 2, 4])
  expect "{third}" == "{first}" and step_costs(third) == [3, 15]
  expect third == first
}

test "a plan in any order gives the same answer with new sizes" {
  updated = plan_wide_in_any_order([5, 1, 9, 2, 7, 3], 3).with_sizes([6, 2, 12, 2, 10, 4])
  expect "{updated}" == "((0 (1 3) 5) 2 4) costs 54 (exact)"
  expect step_costs(updated) == [4, 14, 36] and updated.most_held() == 2

  lists: List<List<Int>> = [[50], [10], [90], [20], [70], [30]]
  merged = updated.run(lists, inputs => inputs.flat_map(list => list).sorted())
  expect (merged else []) == [10, 20, 30, 50, 70, 90]
}

test "the steps keep the order that holds the fewest results" {
  first = plan_wide([20, 20, 200, 1, 1, 30, 1, 1], 3)
  updated = first.with_sizes([25, 20, 300, 2, 1, 40, 1, 3])
  expect "{updated}" == "((0 1) 2 ((3 4) 5 (6 7))) costs 491 (exact)"
  expect step_costs(updated) == [3, 4, 47, 45, 392] and updated.most_held() == 3

  var calls = 0
  joined = updated.run<Text>(["a", "b", "c", "d", "e", "f", "g", "h"], inputs => {
    calls += 1
    inputs.join("")
  })

  expect joined == "abcdefgh" and calls == 5
}

test "a shortcut stays a shortcut" {
  var sizes = List.filled(1000, 1)
  first = plan_wide(sizes, 10)
  expect first.with_sizes(sizes) == first

  sizes[0] = 101
  updated = first.with_sizes(sizes)
  expect updated.method == :shortcut_for_many_pieces and not updated.is_exact()
  expect effort_of(updated) == (3300, 111)
}

test "the wrong number of sizes is refused, and otherwise the first negative one" {
  first = plan_wide([8, 1, 2, 4], 3)
  expect first.with_sizes([8, each(1, -1), 2]) fails WrongPieceCount { planned: 4, given: 3 }
  expect first.with_sizes([8, 1, 2, 4, 1]) fails WrongPieceCount { planned: 4, given: 5 }
  expect first.with_sizes([8, -1, 2, -4]) fails NegativeSize { position: 1 }
}

test "no pieces, or one, still need no steps" {
  count = each(0, 1)
  updated = by_either_call(List.filled(count, 7), 2).with_sizes(List.filled(count, 9))
  expect updated.is_exact() and effort_of(updated) == (0, 0)
}

test "a plan for no pieces takes no sizes" {
  expect by_either_call([], 2).with_sizes([9]) fails WrongPieceCount { planned: 0, given: 1 }
}

test "new sizes may be zero, or add up to more than an Int" {
  huge = by_either_call([1, 1, 1], 3).with_sizes(List.filled(3, Int.max_value()))
  expect huge.cost == 27_670_116_110_564_327_421 and step_costs(huge) == [huge.cost]
  expect "{huge.with_sizes([0, 0, 0])}" == "(0 1 2) costs 0 (exact)"
}

test "a plan isn't called exact while another is cheaper" {
  first = by_either_call([8, 1, 2, 4], 3)
  beaten = first.with_sizes([1, 8, 1, 1])
  expect plan_wide([1, 8, 1, 1], 3).cost == 13
  expect "{beaten}" == "(0 (1 2) 3) costs 20 (shortcut)"
  expect not beaten.is_exact() and beaten.is_no_longer_exact and beaten.method == first.method
  expect beaten.with_sizes([1, 8, 1, 1]) == beaten and beaten.with_sizes([8, 1, 2, 4]) == first
}

test "a plan isn't called exact while another costs the same in fewer steps" {
  tied = plan_wide([1, 1, 100, 1, 1], 3).with_sizes([0, 0, 0, 0, 0])
  expect effort_of(tied) == (0, 3) and not tied.is_exact()
}

test "a beaten plan still says how its steps were chosen" {
  beaten = plan_wide([8, 1, 2, 4], 3).with_sizes([1, 8, 1, 1])
  expect beaten.method == :full_search and beaten.method.name == "full_search"
  expect "{beaten.with_sizes([8, 1, 2, 4])}" == "(0 (1 2) 3) costs 18 (exact)"
}

test "a plan that only ties with a new one is still exact" {
  tied = by_either_call([9, 1, 1], 2).with_sizes([1, 1, 1])
  expect plan_wide([1, 1, 1], 2).grouping() == "((0 1) 2)"
  expect "{tied}" == "(0 (1 2)) costs 5 (exact)"
}

test "a plan is only compared with those that its call allows" {
  expect plan_wide([1, 1, 9], 2).with_sizes([1, 9, 2]).is_exact()
  expect not plan_wide_in_any_order([1, 1, 9], 2).with_sizes([1, 9, 2]).is_exact()
}

test "a plan that was searched past the default limit can stay exact" {
  first = plan_wide(List.filled(501, 1), 2, search_limit: 501)
  expect first.with_sizes(List.filled(501, 3)).is_exact()
}

// Sizes near the estimates, so that some plans stay the best and some don't.
fn drifted(estimates: [Int], edit rng: random.Rng) -> List<Int> {
  estimates.map(size => max(0, size + rng.below(3) - 1))
}

test "a plan in order is exact just when no other is better" (seed: u32) {
  var rng = random.new(seed)
  count = rng.below(14)
  width = 2 + rng.below(4)
  estimates = mixed_sizes(edit rng, count)
  sizes = drifted(estimates, edit rng)
  updated = plan_wide(estimates, width).with_sizes(sizes)
  expect updated.is_exact() == (effort_of(updated) == least_by_textbook(sizes, width))
}

test "a plan in any order is exact just when no other is better" (seed: u32) {
  var rng = random.new(seed)
  count = rng.below(7)
  width = 2 + rng.below(3)
  estimates = List.filled_by(count, _ => rng.below(6))
  sizes = drifted(estimates, edit rng)
  updated = plan_wide_in_any_order(estimates, width).with_sizes(sizes)
  expect updated.is_exact() == (effort_of(updated) == least_in_any_order(sizes, width))
}

test "any plan keeps its steps, and they cost what the new sizes add up to" (seed: u32) {
  var rng = random.new(seed)
  count = rng.below(60)
  width = 2 + rng.below(8)
  estimates = mixed_sizes(edit rng, count)
  first = if each(true, false) {
    plan_wide(estimates, width, search_limit: 30)
  } else {
    plan_wide_in_any_order(estimates, width)
  }

  sizes = mixed_sizes(edit rng, count)
  updated = first.with_sizes(sizes)
  expect inputs_of(updated.steps) == inputs_of(first.steps)
  expect updated.grouping() == first.grouping() and updated.most_held() == first.most_held()
  expect updated.method == first.method
  expect_sound(updated, sizes, width)
  expect_run_follows_steps(updated)
  expect updated.with_sizes(estimates) == first
}
