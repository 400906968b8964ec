import foldplan { plan }
import ./models {
  FewSizes, add, all_groupings, chain, erratic, expect_honest, lossy, multiplications,
  product_shape,
}

test "the textbook chain of six matrices" {
  best = plan(chain([30, 35, 15, 5, 10, 20, 25]), multiplications, product_shape)
  expect "{best}" == "((0 (1 2)) ((3 4) 5)) costs 15125 (exact)"
  expect best.method == :full_search
}

test "no pieces, or one, take no steps" (size: Int) {
  best = plan(List.filled(each(0, 1), size), add, add)
  expect best.steps.is_empty() and best.cost == 0 and best.is_exact()
  expect best.grouping() == if best.piece_count == 0 { "" } else { "0" }
}

test "a tie keeps the fold from the left" {
  expect plan([1, 1, 1, 1], (_, _) => 7, add).grouping() == "(((0 1) 2) 3)"
}

test "a total may be too large for an Int" {
  best = plan([1, 1, 1, 1], (_, _) => Int.max_value(), add)
  expect best.cost == i128(Int.max_value()) * 3
}

test "no grouping of matrices beats the plan" (first: u8, sides: FewSizes) {
  shapes = chain([Int(first)] + sides.map(Int))
  best = plan(shapes, multiplications, product_shape)
  expect best.is_exact()
  expect_honest(best, all_groupings(shapes, multiplications, product_shape))
}

test "no grouping beats the plan under an erratic cost" (sizes: FewSizes) {
  best = plan(sizes.map(Int), erratic, add)
  expect best.is_exact()
  expect_honest(best, all_groupings(sizes.map(Int), erratic, add))
}

test "a plan is honest when descriptions depend on the grouping" (sizes: FewSizes) {
  expect_honest(plan(sizes.map(Int), erratic, lossy), all_groupings(sizes.map(Int), erratic, lossy))
}

test "descriptions that depend on the grouping make a shortcut" {
  best = plan([40, 20, 10, 5], add, lossy)
  expect best.method == :shortcut_for_varying_descriptions
  expect "{best}".ends_with("(shortcut)")
}

test "the description of the whole may vary, since no step reads it" {
  expect plan([40, 20, 10], add, lossy).is_exact()
}
