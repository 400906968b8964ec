import foldplan { default_search_limit, plan }
import random
import ./models {
  FewSizes, add, all_groupings, chain, erratic, expect_honest, left_fold, lossy, multiplications,
  product_shape,
}

test "a list gets a shortcut only if it's over the limit" {
  expect plan([1, 2, 3, 4], add, add, search_limit: 4).method == :full_search

  quick = plan([1, 2, 3, 4], add, add, search_limit: 3)
  expect quick.method == :shortcut_for_many_pieces
  expect "{quick}" == "(((0 1) 2) 3) costs 19 (shortcut)"
  expect not plan(List.filled(default_search_limit + 1, 1), add, add).is_exact()
}

test "the limit is 500 pieces unless the caller says otherwise" {
  expect default_search_limit == 500
}

test "the largest Size as the limit gives a long list an exact plan" {
  best = plan(List.filled(501, 1), add, add, search_limit: Size.largest())
  expect best.is_exact() and best.cost == 4498
}

test "a limit of 0 makes a shortcut of one piece, but not of none" {
  expect "{plan([7], add, add, search_limit: 0)}" == "0 costs 0 (shortcut)"
  expect plan(List<Int>(), add, add, search_limit: 0).is_exact()
}

test "a shortcut is a real grouping, at its real cost" (sizes: FewSizes) {
  quick = plan(sizes.map(Int), erratic, lossy, search_limit: 0)
  expect not quick.is_exact()
  expect_honest(quick, all_groupings(sizes.map(Int), erratic, lossy))
}

test "a shortcut keeps a list of any length in order" (texts: List<Text>) {
  quick = plan(texts.map(text => Int(text.size)), erratic, add, search_limit: 0)
  expect quick.run(texts, (a, b) => a + b) == if texts.is_empty() { none } else { texts.join("") }
}

test "no plan costs more than a fold from the left" (sizes: FewSizes) {
  fold = left_fold(sizes.map(Int), erratic, lossy)
  expect plan(sizes.map(Int), erratic, lossy, search_limit: each(0, 8)).cost <= fold.cost
}

test "a shortcut for matrices costs at most twice the least" (seed: u32) {
  var rng = random.new(seed)
  shapes = chain(List.filled_by(3 + rng.below(25), _ => 1 + rng.below(1 << rng.below(10))))
  quick = plan(shapes, multiplications, product_shape, search_limit: 0)
  expect quick.cost <= 2 * plan(shapes, multiplications, product_shape).cost
}

test "a shortcut folds matrices outward from the shortest side" {
  quick = plan(chain([9, 8, 9, 7, 1, 9, 8, 9]), multiplications, product_shape, search_limit: 0)
  expect quick.grouping() == "((0 (1 (2 3))) ((4 5) 6))"
}

test "a shortcut joins equal files in a balanced tree" {
  quick = plan(List.filled(1024, 1), add, add)
  expect quick.cost == 1024 * 10 and quick.most_held() == 11
}

test "a shortcut finds the matrices' shortest side at either end" {
  last = plan(chain([30, 3, 100, 100, 1]), multiplications, product_shape, search_limit: 0)
  expect "{last}" == "(0 (1 (2 3))) costs 10390 (shortcut)"

  first = plan(chain([1, 100, 100, 3, 30]), multiplications, product_shape, search_limit: 0)
  expect "{first}" == "(((0 1) 2) 3) costs 10390 (shortcut)"
}

// Random sides seldom come near the bound. Sides that differ this widely do.
test "every short chain of very different matrices gets at most twice the least" {
  choices = [1, 3, 10, 100]
  side_count = each(3..7)
  for code in 0..1 << (2 * side_count) {
    shapes = chain(List.filled_by(side_count, at => choices[(code >> (2 * at)) & 3]))
    quick = plan(shapes, multiplications, product_shape, search_limit: 0)
    expect quick.cost <= 2 * plan(shapes, multiplications, product_shape).cost
  }
}

test "a search never does worse than the shortcut, even if descriptions vary" (sizes: FewSizes) {
  quick = plan(sizes.map(Int), erratic, lossy, search_limit: 0)
  expect plan(sizes.map(Int), erratic, lossy).cost <= quick.cost
}

// The cost ignores `depth`, so the search finds the cheapest grouping, though it can't know that.
data Nested { size: Int, depth: Int }

fn nested(a: Nested, b: Nested) -> Nested {
  Nested { size: a.size + b.size, depth: 2 * a.depth + b.depth + 1 }
}

test "when descriptions vary, what the search found is kept if it's cheaper" (sizes: FewSizes) {
  pieces = sizes.map(size => Nested { size, depth: 0 })
  best = plan(pieces, (a, b) => erratic(a.size, b.size), nested)
  expect best.is_exact() == (sizes.size <= 3)
  expect all_groupings(sizes.map(Int), erratic, add).map(other => other.cost).min() == best.cost
}

test "when descriptions vary, either the search or the shortcut may win" {
  // The shortcut costs 53 for the first list, and the search finds 59 for the second.
  expect "{plan([1, 2, 2, 10], erratic, lossy)}" == "((0 (1 2)) 3) costs 28 (shortcut)"
  expect "{plan([1, 2, 2, 2], erratic, lossy)}" == "(0 (1 (2 3))) costs 54 (shortcut)"
}
