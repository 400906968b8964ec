import foldplan { default_search_limit, plan, plan_inexact }
import ./models { FewSizes, Sizes, add, all_groupings, erratic, expect_honest, left_fold, lossy }

fn sets_of(keys: [Int]) -> List<Set<Int>> { keys.map(key => Set.of([key])) }

// Every grouping gives the same keys, but their order varies.
fn smaller_into_larger(a: Set<Int>, b: Set<Int>) -> Set<Int> {
  if a.size >= b.size { a.union(b) } else { b.union(a) }
}

fn first_key_distance(a: Set<Int>, b: Set<Int>) -> Int { (a.keys()[0] - b.keys()[0]).abs() }
fn total_keys(a: Set<Int>, b: Set<Int>) -> Int { a.size + b.size }

test "a plan isn't called exact when the order of a Set makes another grouping cheaper" {
  sets = sets_of([0, 3, 1, 2])
  best = plan_inexact(sets, first_key_distance, smaller_into_larger)
  expect_honest(best, all_groupings(sets, first_key_distance, smaller_into_larger))
  expect "{best}" == "((0 1) (2 3)) costs 5 (shortcut)"
  expect best.method == :shortcut_for_unreliable_equality
}

test "a plan for Sets isn't called exact even if the predictions ignore their order" {
  best = plan_inexact(sets_of([0, 3, 1, 2]), total_keys, smaller_into_larger)
  expect "{best}" == "((0 1) (2 3)) costs 8 (shortcut)"
  expect best.method == :shortcut_for_unreliable_equality

  texts: List<Text> = ["a", "b", "c", "d"]
  expect best.run(texts, (a, b) => a + b) == "abcd"
}

test "over the limit, the reason is that there are many pieces" {
  quick = plan_inexact(sets_of([0, 3, 1, 2]), total_keys, smaller_into_larger, search_limit: 3)
  expect "{quick}" == "((0 1) (2 3)) costs 8 (shortcut)"
  expect quick.method == :shortcut_for_many_pieces

  long = List.filled(default_search_limit + 1, 1)
  expect plan_inexact(long, add, add).method == :shortcut_for_many_pieces
}

fn whole_sum(a: F64, b: F64) -> Int { (a + b).to_int() else panic("the estimates are small") }

test "float estimates get a full search" {
  best = plan_inexact([8.0, 1.0, 2.0, 4.0], whole_sum, (a, b) => a + b)
  expect "{best}" == "(0 ((1 2) 3)) costs 25 (shortcut)"
  expect best.method == :shortcut_for_unreliable_equality
}

test "a NaN counts as a description that varies" {
  best = plan_inexact([1.0, 0.0 / 0.0, 2.0, 4.0], (_, _) => 1, (a, b) => a + b)
  expect best.method == :shortcut_for_varying_descriptions
}

test "plan_inexact calls its plan a shortcut even for Ints" {
  expect "{plan([8, 1, 2, 4], add, add)}" == "(0 ((1 2) 3)) costs 25 (exact)"
  expect "{plan_inexact([8, 1, 2, 4], add, add)}" == "(0 ((1 2) 3)) costs 25 (shortcut)"
}

test "no Sets, or one, take no steps, and still aren't exact" {
  count = each(0, 1)
  best = plan_inexact(sets_of(List.filled(count, 7)), first_key_distance, smaller_into_larger)
  expect best.steps.is_empty() and best.cost == 0 and not best.is_exact()
  expect best.method == :shortcut_for_unreliable_equality
  expect best.run(List.filled(count, 9), add) == if count == 0 { none } else { 9 }
}

test "where `plan` would do, the steps, the cost and any reason are its own" (sizes: Sizes<0, 12>) {
  describe = each(add, lossy)
  limit = each(0, 4, 12)
  usual = plan(sizes.map(Int), erratic, describe, limit)
  inexact = plan_inexact(sizes.map(Int), erratic, describe, limit)
  expect inexact.steps == usual.steps and inexact.cost == usual.cost
  expect inexact.method
    == if usual.is_exact() { :shortcut_for_unreliable_equality } else { usual.method }
}

test "the fold from the left is used if the order of a Set misleads the search" {
  // The search finds (((0 (1 2)) 3) 4), which costs 10.
  best = plan_inexact(sets_of([1, 4, 5, 0, 2]), first_key_distance, smaller_into_larger)
  expect "{best}" == "((((0 1) 2) 3) 4) costs 9 (shortcut)"
  expect best.method == :shortcut_for_unreliable_equality
}

test "what the search found is kept if the fold from the left costs the same" {
  best = plan_inexact(sets_of([5, 2, 1, 8]), first_key_distance, smaller_into_larger)
  expect "{best}" == "((0 (1 2)) 3) costs 10 (shortcut)"
}

fn erratic_by_order(a: Set<Int>, b: Set<Int>) -> Int { erratic(a.keys()[0], b.keys()[0]) }

test "a plan for Sets is a grouping, at its cost, and no dearer than the fold" (keys: FewSizes) {
  sets = sets_of(keys.map(Int))
  best = plan_inexact(sets, erratic_by_order, smaller_into_larger, search_limit: each(0, 8))
  expect not best.is_exact()
  expect_honest(best, all_groupings(sets, erratic_by_order, smaller_into_larger))

  names = List.filled_by(sets.size, piece => "{piece}")
  expect best.run(names, (a, b) => "({a} {b})") == best.grouping()
  expect best.cost <= left_fold(sets, erratic_by_order, smaller_into_larger).cost
}
