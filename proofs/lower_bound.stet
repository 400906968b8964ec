// Why no tree beats a list of results that starts with the smallest sums that it could.
//
// The first step has room for `spare` more inputs and the rest are full, so the first k results use
// up k * width - spare inputs. The proof goes down a tree a level at a time: trees that get rid of
// as many values as those k results do cost at least as much.

part of smallest_first

spec fn is_rising(xs: [Int]) -> Bool {
  every j in 0..xs.size {
    every i in 0..j { xs[i] <= xs[j] }
  }
}

// The first `count` results add up to no more than any other choice of as many inputs, if those are
// taken from the front of the pieces and the front of the results.
spec fn is_least_sum(rising: [Int], made: [Int], count: Int, width: Int, spare: Int) -> Bool {
  require 0 <= count <= made.size

  every results in 0..count {
    pieces = count * width - spare - results
    if 0 <= pieces <= rising.size {
      made[..count].sum() <= rising[..pieces].sum() + made[..results].sum()
    }
  }
}

spec fn has_least_sums(rising: [Int], made: [Int], width: Int, spare: Int) -> Bool {
  every count in 0..=made.size { is_least_sum(rising, made, count, width, spare) }
}

// How much these sizes fall short of `level`, in all. It doesn't depend on their order.
spec fn shortfall(sizes: [Int], level: Int) -> Int { sizes.sum(size => max(level - size, 0)) }

proof fn shortfall_bounds_sum(sizes: [Int], level: Int) {
  claim sizes.sum() + shortfall(sizes, level) >= sizes.size * level
  claim if every size in sizes { size <= level } {
    sizes.sum() + shortfall(sizes, level) == sizes.size * level
  }

  if sizes.size > 0 { shortfall_bounds_sum(sizes[..sizes.size - 1], level) }
}

// The inputs of the trees' last steps, and the number of those steps.
spec data Level { trees: List<Tree> = [], steps: Int = 0 }

spec fn level_below(trees: [Tree]) -> Level {
  last = trees.last() else return Level {}
  level = level_below(trees[..trees.size - 1])
  :step(inputs) = last else return level
  Level { trees: level.trees + inputs, steps: level.steps + 1 }
}

proof fn steps_use_level_below(trees: [Tree], width: Int, level: Int) {
  require all_fit(trees, width)

  spec below = level_below(trees)
  spec sizes = all_sizes(below.trees)

  claim all_fit(below.trees, width), 0 <= below.steps <= trees.size
  claim below.trees.size <= below.steps * width, below.steps > 0 or sizes.is_empty()
  claim sizes.size == all_sizes(trees).size - trees.size + below.steps
  claim all_cost(trees) == all_cost(below.trees) + sizes.sum()
  claim shortfall(sizes, level) <= shortfall(all_sizes(trees), level)
  claim if none_is_negative(all_sizes(trees)) { none_is_negative(sizes) }

  if trees.last() is some(last) {
    earlier = trees[..trees.size - 1]
    steps_use_level_below(earlier, width, level)
    prove trees == earlier + [last]
    lists_join(earlier, [last], width)
    list_of_one(last, width)
    if last is :step(inputs) { lists_join(level_below(earlier).trees, inputs, width) }
  }
}

// What's needed of the fact that `sizes` are some of those in `rising`.
spec fn is_drawn_from(sizes: [Int], rising: [Int]) -> Bool {
  sizes.size <= rising.size
    and none_is_negative(sizes)
    and every level in rising { shortfall(sizes, level) <= shortfall(rising, level) }
}

proof fn drawn_sizes_are_no_smaller(sizes: [Int], rising: [Int], count: Int) {
  require is_rising(rising),
    none_is_negative(rising),
    is_drawn_from(sizes, rising),
    0 <= count <= sizes.size
  claim rising[..count].sum() <= sizes.sum()

  if sizes.is_empty() { return }
  level = rising[sizes.size - 1]
  prove shortfall(rising[sizes.size..], level) == 0
  shortfall_bounds_sum(sizes, level)
  shortfall_bounds_sum(rising[..sizes.size], level)
}

// Trees that get rid of as many values as the first `count` results do cost at least as much.
proof fn trees_cost_no_less(
  trees: [Tree],
  count: Int,
  rising: [Int],
  made: [Int],
  width: Int,
  spare: Int,
) {
  require is_rising(rising), none_is_negative(rising), has_least_sums(rising, made, width, spare)
  require all_fit(trees, width), is_drawn_from(all_sizes(trees), rising)
  require 0 <= count <= made.size, 0 <= spare <= width - 2
  require count == 0 or all_sizes(trees).size - trees.size >= count * (width - 1) - spare
  decreases count
  claim made[..count].sum() <= all_cost(trees)

  if count == 0 {
    steps_match_pieces(trees, width)
    return
  }

  below = level_below(trees)
  sizes = all_sizes(below.trees)
  steps_use_level_below(trees, width, 0)
  prove every level in rising { shortfall(sizes, level) <= shortfall(rising, level) } by {
    steps_use_level_below(trees, width, level)
  }

  results = max(count - below.steps, 0)
  trees_cost_no_less(below.trees, results, rising, made, width, spare)
  drawn_sizes_are_no_smaller(sizes, rising, count * width - spare - results)
  prove is_least_sum(rising, made, count, width, spare)
}

proof fn least_sums_bound_every_tree(
  sizes: [Int],
  rising: [Int],
  made: [Int],
  width: Int,
  spare: Int,
) {
  require is_rising(rising),
    none_is_negative(sizes),
    is_permutation(sizes, rising),
    sizes.size == rising.size
  require has_least_sums(rising, made, width, spare), 0 <= spare <= width - 2
  require made.is_empty() or sizes.size - 1 >= made.size * (width - 1) - spare
  claim none_is_better(made.sum(), made.size, sizes, width, :any_order)

  prove every tree: Tree {
    if is_allowed(tree, sizes, width, :any_order) {
      made.sum() <= cost_of(tree) and made.size <= step_count(tree)
    }
  } by {
    tree_steps_match_pieces(tree, width)
    pieces = sizes_of(tree)
    prove none_is_negative(pieces)

    trees_cost_no_less([tree], made.size, rising, made, width, spare)
  }
}

// A merging is a tree whose steps have two inputs, so a bound on trees is one on mergings too.
spec fn tree_of(merging: Merging) -> Tree {
  match merging {
    :sized(size) => :piece(size)
    :merge(left, right) => :step([tree_of(left), tree_of(right)])
  }
}

proof fn merging_is_a_tree(merging: Merging) {
  spec tree = tree_of(merging)

  claim fits(tree, 2), sizes_of(tree) == laws.sizes_of(merging)
  claim cost_of(tree) == size_cost_of(merging)

  if merging is :merge(left, right) {
    merging_is_a_tree(left)
    merging_is_a_tree(right)
    lists_join([tree_of(left)], [tree_of(right)], 2)
    list_of_one(tree_of(left), 2)
    list_of_one(tree_of(right), 2)
  }
}

proof fn best_tree_bounds_every_merging(cost: Int, steps: Int, sizes: [Int]) {
  require none_is_better(cost, steps, sizes, 2, :any_order)
  claim no_merging_is_cheaper(cost, sizes)

  prove every merging: Merging {
    if is_permutation(laws.sizes_of(merging), sizes) { cost <= size_cost_of(merging) }
  } by {
    merging_is_a_tree(merging)
  }
}
