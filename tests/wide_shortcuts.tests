import foldplan { plan, plan_wide }
import random
import ./models { add, fewest_held_by_any_order }
import ./wide_models {
  Effort, cost_in_passes, effort_after_short_pass, effort_of, expect_run_follows_steps,
  expect_sound, inputs_of, mixed_sizes, total_of,
}

test "a list gets a shortcut only if it's over both the limit and the width" {
  sizes = [8, 1, 2, 4]
  expect plan_wide(sizes, 3, search_limit: 4).method == :full_search
  expect "{plan_wide(sizes, each(4, 1_000_000_000), search_limit: 0)}"
    == "(0 1 2 3) costs 15 (exact)"
  expect plan_wide(List.filled(each(0, 1), 7), 2, search_limit: 0).is_exact()

  quick = plan_wide(sizes, 3, search_limit: 3)
  expect quick.method == :shortcut_for_many_pieces
  expect "{quick}" == "(0 (1 2) 3) costs 18 (shortcut)"
  expect not plan_wide(List.filled(501, 1), 2).is_exact()
}

test "the largest Size as the limit gives a long list an exact wide plan" {
  best = plan_wide(List.filled(501, 1), 16, search_limit: Size.largest())
  expect best.is_exact() and effort_of(best) == (1264, 34)
}

test "a thousand equal pieces are combined in passes" {
  quick = plan_wide(List.filled(1000, 1), 10)
  expect quick.method == :shortcut_for_many_pieces and quick.cost == 3000
}

test "a step takes over the inputs of its largest input" {
  sizes = [3, 3, 9, 4, 5, 12]
  expect plan(sizes, add, add, search_limit: 0).grouping() == "(((0 1) 2) ((3 4) 5))"
  expect "{plan_wide(sizes, 3, search_limit: 0)}" == "((0 1 2) (3 4) 5) costs 60 (shortcut)"
}

fn expect_no_dearer(sizes: [Int], width: Int) {
  quick = plan_wide(sizes, width, search_limit: 0)
  expect_sound(quick, sizes, width)
  expect quick.is_exact() == (sizes.size <= width)
  expect quick.cost <= cost_in_passes(sizes, width)
  if sizes.size > width {
    expect effort_of(quick) <= effort_after_short_pass(sizes, width)
  }

  // The sum can't be a prediction if it overflows.
  if total_of(sizes) <= Int.max_value() {
    expect quick.cost <= plan(sizes, add, add, search_limit: 0).cost
  }
}

test "a shortcut costs no more than either kind of passes, or a plan of pairs" (seed: u32) {
  var rng = random.new(seed)
  count = rng.below(200)
  sizes = mixed_sizes(edit rng, count)
  expect_no_dearer(sizes, 2 + rng.below(1 << rng.below(6)))
  expect_no_dearer(sizes.sorted(), 2 + rng.below(3))
  expect_no_dearer(sizes.sorted().reversed(), 2 + rng.below(3))
}

test "a shortcut costs no more than passes or pairs when sizes tie or are zero" {
  expect_no_dearer(List.filled_by(6, _ => each(0, 2, 3)), each(2, 3))
}

// Equal pieces, and empty ones, show any step that's wasted.
test "a shortcut for equal pieces is as good as an exact plan" {
  sizes = List.filled(each(3..=40), each(0, 1))
  width = each(2..=6)
  expect effort_of(plan_wide(sizes, width, search_limit: 0)) == effort_of(plan_wide(sizes, width))
}

test "sizes that add up to more than an Int get the same grouping as small ones" (seed: u32) {
  var rng = random.new(seed)
  sizes = List.filled_by(50, _ => rng.below(1 << rng.below(8)))
  width = 2 + rng.below(5)
  small = plan_wide(sizes, width, search_limit: 0)
  huge = plan_wide(sizes.map(size => size << 56), width, search_limit: 0)
  expect huge.grouping() == small.grouping() and huge.cost == small.cost << 56
}

test "a shortcut keeps a list of any length in order" (texts: List<Text>) {
  quick = plan_wide(texts.map(text => Int(text.size)), each(2, 3, 7), search_limit: 0)
  expect_run_follows_steps(quick)
  expect (quick.run(texts, inputs => inputs.join("")) else "") == texts.join("")
}

test "no other order of a shortcut's steps holds fewer results" (seed: u32) {
  var rng = random.new(seed)
  count = rng.below(20)
  quick = plan_wide(mixed_sizes(edit rng, count), 2 + rng.below(3), search_limit: 0)
  expect quick.most_held() == fewest_held_by_any_order(inputs_of(quick.steps))
}

test "a shortcut may combine just the smallest stretch before its full passes" {
  expect "{plan_wide([5, 3, 3, 5, 2, 5], 4, search_limit: 0)}"
    == "(0 1 (2 3 4) 5) costs 33 (shortcut)"

  // Here that would cost 30.
  expect "{plan_wide([5, 5, 1, 1, 1, 1, 1, 5], 4, search_limit: 0)}"
    == "(0 1 ((2 3) 4 5 6) 7) costs 27 (shortcut)"
}

fn shortcut_effort(sizes: [Int], width: Int) -> Effort {
  quick = plan_wide(sizes, width)
  expect quick.method == :shortcut_for_many_pieces and not quick.is_exact()
  effort_of(quick)
}

test "an ordinary merge of 501 pieces takes few steps" {
  expect shortcut_effort(List.filled(501, 1), 16) == (1264, 34)
  expect shortcut_effort(List.filled(501, 1), 250) == (754, 3)

  rising = List.filled_by(501, at => at + 1)
  expect shortcut_effort(rising, 250) <= (157_882, 3)
  expect shortcut_effort(rising.reversed(), 250) <= (157_882, 3)
}

test "a short first pass is only chosen if it's better" {
  // ((0 1) 2 3) costs the same, in as many steps.
  expect "{plan_wide([0, 0, 0, 1], 3, search_limit: 0)}" == "((0 1 2) 3) costs 1 (shortcut)"
}
