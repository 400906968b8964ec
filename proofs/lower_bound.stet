// Why no merging beats a list of results that starts with the smallest sums that it could.
//
// The k steps that lie at some depth or below use up 2k inputs, which are the pieces and the steps
// one level further down. So by induction from the bottom, those steps cost at least as much as the
// first k results in the list. At depth 0 that's the whole merging.

part of smallest_first

spec fn is_rising(xs: [Int]) -> Bool {
  every j in 0..xs.size {
    every i in 0..j { xs[i] <= xs[j] }
  }
}

// The first `count` results add up to no more than any other 2 * `count` inputs, if those are
// taken from the front of the pieces and the front of the results.
spec fn is_least_sum(rising: [Int], made: [Int], count: Int) -> Bool {
  require 0 <= count <= made.size

  every results in 0..count {
    if 2 * count - results <= rising.size {
      made[..count].sum() <= rising[..2 * count - results].sum() + made[..results].sum()
    }
  }
}

spec fn has_least_sums(rising: [Int], made: [Int]) -> Bool {
  every count in 0..=made.size { is_least_sum(rising, made, count) }
}

// The pieces and the steps that lie at some depth or below, and what those steps cost.
spec data Deep { sizes: List<Int>, steps: Int, cost: Int }

spec fn deep(merging: Merging, depth: Int) -> Deep {
  claim 0 <= result.steps < sizes_of(merging).size, result.sizes.size <= sizes_of(merging).size
  claim if result.steps == 0 { result.cost == 0 }

  :merge(left, right) = merging
    else return Deep { sizes: if depth <= 0 { sizes_of(merging) } else { [] }, steps: 0, cost: 0 }

  a = deep(left, depth - 1)
  b = deep(right, depth - 1)
  Deep {
    sizes: a.sizes + b.sizes,
    steps: a.steps + b.steps + Int(depth <= 0),
    cost: a.cost + b.cost + if depth <= 0 { sizes_of(merging).sum() } else { 0 },
  }
}

proof fn top_is_whole(merging: Merging, depth: Int) {
  require depth <= 0

  spec top = deep(merging, depth)

  claim top.sizes == sizes_of(merging), top.steps == top.sizes.size - 1
  claim top.cost == size_cost_of(merging)

  if merging is :merge(left, right) {
    top_is_whole(left, depth - 1)
    top_is_whole(right, depth - 1)
  }
}

proof fn steps_use_next_level(merging: Merging, depth: Int) {
  require depth >= 0

  spec here = deep(merging, depth)
  spec below = deep(merging, depth + 1)

  claim 2 * here.steps == below.sizes.size + below.steps
  claim here.cost == below.sizes.sum() + below.cost
  claim below.steps < here.steps or below.steps == here.steps == 0

  if merging is :merge(left, right) {
    if depth == 0 {
      top_is_whole(left, 0)
      top_is_whole(right, 0)
      top_is_whole(left, -1)
      top_is_whole(right, -1)
    } else {
      steps_use_next_level(left, depth - 1)
      steps_use_next_level(right, depth - 1)
    }
  }
}

// How much these sizes fall short of `level`, in all. It doesn't depend on their order.
spec fn shortfall(sizes: [Int], level: Int) -> Int { sizes.sum(size => max(level - size, 0)) }

proof fn shortfall_bounds_sum(sizes: [Int], level: Int) {
  claim sizes.sum() + shortfall(sizes, level) >= sizes.size * level
  claim if every size in sizes { size <= level } {
    sizes.sum() + shortfall(sizes, level) == sizes.size * level
  }

  if sizes.size > 0 { shortfall_bounds_sum(sizes[..sizes.size - 1], level) }
}

proof fn deep_shortfall_is_less(merging: Merging, depth: Int, level: Int) {
  claim shortfall(deep(merging, depth).sizes, level) <= shortfall(sizes_of(merging), level)

  if merging is :merge(left, right) {
    deep_shortfall_is_less(left, depth - 1, level)
    deep_shortfall_is_less(right, depth - 1, level)
  }
}

// The deep pieces add up to at least as much as that many of the smallest do.
proof fn deep_sizes_are_no_smaller(merging: Merging, depth: Int, rising: [Int]) {
  require is_rising(rising), is_permutation(sizes_of(merging), rising)
  require sizes_of(merging).size == rising.size

  spec sizes = deep(merging, depth).sizes

  claim rising[..sizes.size].sum() <= sizes.sum()

  if sizes.is_empty() { return }
  level = rising[sizes.size - 1]
  deep_shortfall_is_less(merging, depth, level)

  // The merging has the same sizes as `rising`, so it has the same shortfall.
  permutation_sum(sizes_of(merging), rising, size => max(level - size, 0))
  prove shortfall(rising[sizes.size..], level) == 0
  prove shortfall(rising, level) == shortfall(rising[..sizes.size], level)
  shortfall_bounds_sum(sizes, level)
  shortfall_bounds_sum(rising[..sizes.size], level)
}

proof fn deep_steps_cost_no_less(merging: Merging, depth: Int, rising: [Int], made: [Int]) {
  require is_rising(rising), is_permutation(sizes_of(merging), rising), depth >= 0
  require sizes_of(merging).size == rising.size == made.size + 1, has_least_sums(rising, made)

  spec here = deep(merging, depth)

  decreases here.steps

  claim made[..here.steps].sum() <= here.cost

  if here.steps == 0 { return }
  steps_use_next_level(merging, depth)
  deep_steps_cost_no_less(merging, depth + 1, rising, made)
  deep_sizes_are_no_smaller(merging, depth + 1, rising)
  prove is_least_sum(rising, made, here.steps)
}

proof fn least_sums_bound_every_merging(sizes: [Int], rising: [Int], made: [Int]) {
  require is_rising(rising), is_permutation(sizes, rising)
  require made.size == max(rising.size - 1, 0), has_least_sums(rising, made)
  claim no_merging_is_cheaper(made.sum(), sizes)

  prove every merging: Merging {
    if is_permutation(sizes_of(merging), sizes) { made.sum() <= size_cost_of(merging) }
  } by {
    top_is_whole(merging, 0)
    deep_steps_cost_no_less(merging, 0, rising, made)
  }
}
