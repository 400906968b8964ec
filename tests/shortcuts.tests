import foldplan { default_search_limit, plan }
import random
import ./models {
  FewSizes, add, all_groupings, chain, erratic, expect_honest, lossy, multiplications,
  product_shape,
}

test "a list gets a shortcut only if it's over the limit" {
  expect plan([1, 2, 3, 4], add, add, search_limit: 4).method == :full_search

  quick = plan([1, 2, 3, 4], add, add, search_limit: 3)
  expect quick.method == :shortcut_for_many_pieces
  expect "{quick}" == "(((0 1) 2) 3) costs 19 (shortcut)"
  expect not plan(List.filled(default_search_limit + 1, 1), add, add).is_exact()
}

test "a shortcut is a real grouping, at its real cost" (sizes: FewSizes) {
  quick = plan(sizes.map(Int), erratic, lossy, search_limit: 0)
  expect not quick.is_exact()
  expect_honest(quick, all_groupings(sizes.map(Int), erratic, lossy))
}

test "a shortcut keeps a list of any length in order" (texts: List<Text>) {
  quick = plan(texts.map(text => Int(text.size)), erratic, add, search_limit: 0)
  expect quick.run(texts, (a, b) => a + b) == if texts.is_empty() { none } else { texts.join("") }
}

test "no plan costs more than a fold from the left" (sizes: FewSizes) {
  var folded = Int(sizes[0]), spent = 0
  for size in sizes[1..] {
    spent += erratic(folded, size)
    folded = lossy(folded, size)
  }

  expect plan(sizes.map(Int), erratic, lossy, search_limit: each(0, 8)).cost <= spent
}

test "a shortcut for matrices costs at most twice the least" (seed: u32) {
  var rng = random.new(seed)
  shapes = chain(List.filled_by(3 + rng.below(25), _ => 1 + rng.below(1 << rng.below(10))))
  quick = plan(shapes, multiplications, product_shape, search_limit: 0)
  expect quick.cost <= 2 * plan(shapes, multiplications, product_shape).cost
}

test "a shortcut folds matrices outward from the shortest side" {
  quick = plan(chain([9, 8, 9, 7, 1, 9, 8, 9]), multiplications, product_shape, search_limit: 0)
  expect quick.grouping() == "((0 (1 (2 3))) ((4 5) 6))"
}

test "a shortcut joins equal files in a balanced tree" {
  quick = plan(List.filled(1024, 1), add, add)
  expect quick.cost == 1024 * 10 and quick.most_held() == 11
}
