import foldplan { plan, plan_inexact }
import ./models {
  FewSizes, Shape, add, all_groupings, chain, erratic, expect_honest, left_fold, lossy,
  multiplications, product_shape,
}

test "the textbook chain of six matrices gets its known best plan" {
  best = plan(chain([30, 35, 15, 5, 10, 20, 25]), multiplications, product_shape)
  expect "{best}" == "((0 (1 2)) ((3 4) 5)) costs 15125 (exact)"
  expect best.method == :full_search
}

test "no pieces, or one, take no steps" (size: Int) {
  best = plan(List.filled(each(0, 1), size), add, add)
  expect best.steps.is_empty() and best.cost == 0 and best.is_exact()
  expect best.grouping() == if best.piece_count == 0 { "" } else { "0" }
}

test "a tie keeps the fold from the left" {
  expect plan([1, 1, 1, 1], (_, _) => 7, add).grouping() == "(((0 1) 2) 3)"
}

// Costs of 0 or 1 tie often.
fn coin(a: Int, b: Int) -> Int { erratic(a, b).floor_mod(2) }

test "the fold from the left is kept whenever nothing beats it" (sizes: FewSizes) {
  fold = left_fold(sizes.map(Int), coin, add)
  best = plan(sizes.map(Int), coin, add)
  expect (best.grouping() == fold.text) == (best.cost == fold.cost)
}

fn capped_multiplications(a: Shape, b: Shape) -> Int {
  (a.rows * a.columns).checked_mul(b.columns) else Int.max_value()
}

test "a cost that's too large for an Int can be capped, and the plan avoids that step" {
  // Joining (1 2) to (3 4) would take 27 * 10^18 multiplications.
  long = 3_000_000
  best = plan(chain([1, long, 1, long, 1, long, 1]), capped_multiplications, product_shape)
  expect "{best}" == "(((0 1) (2 3)) (4 5)) costs 9000002 (exact)"
}

test "a total may be too large for an Int" {
  best = plan([1, 1, 1, 1], (_, _) => Int.max_value(), add)
  expect best.cost == i128(Int.max_value()) * 3
}

test "no grouping of matrices beats the plan" (first: u8, sides: FewSizes) {
  shapes = chain([Int(first)] + sides.map(Int))
  best = plan(shapes, multiplications, product_shape)
  expect best.is_exact()
  expect_honest(best, all_groupings(shapes, multiplications, product_shape))
}

test "no grouping beats the plan under an erratic cost" (sizes: FewSizes) {
  best = plan(sizes.map(Int), erratic, add)
  expect best.is_exact()
  expect_honest(best, all_groupings(sizes.map(Int), erratic, add))
}

test "a plan is honest when descriptions depend on the grouping" (sizes: FewSizes) {
  expect_honest(plan(sizes.map(Int), erratic, lossy), all_groupings(sizes.map(Int), erratic, lossy))
}

test "descriptions that depend on the grouping make a shortcut" {
  best = plan([40, 20, 10, 5], add, lossy)
  expect best.method == :shortcut_for_varying_descriptions
  expect "{best}".ends_with("(shortcut)")
}

test "the description of the whole may vary, since no step reads it" {
  expect plan([40, 20, 10], add, lossy).is_exact()
}

fn longer_first(a: List<Int>, b: List<Int>) -> List<Int> {
  if a.size >= b.size { a + b } else { b + a }
}

fn first_item_distance(a: List<Int>, b: List<Int>) -> Int { (a[0] - b[0]).abs() }

// Sets would hide the difference from `==`.
test "lists whose order depends on the grouping make a shortcut" {
  lists = [0, 3, 1, 2].map(key => List.filled(1, key))
  best = each(
    plan(lists, first_item_distance, longer_first),
    plan_inexact(lists, first_item_distance, longer_first),
  )
  expect "{best}" == "(0 (1 (2 3))) costs 4 (shortcut)"
  expect best.method == :shortcut_for_varying_descriptions
}

test "sorted lists get an exact plan" {
  lists = [0, 3, 1, 2].map(key => List.filled(1, key))
  best = plan(lists, (a, b) => a.size + b.size, (a, b) => (a + b).sorted())
  expect "{best}" == "((0 1) (2 3)) costs 8 (exact)"
}
