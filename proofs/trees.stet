// Facts about lists of trees, such as a step's inputs.

part of wide_laws

pub spec fn all_sizes(trees: [Tree]) -> [Int] { trees.flat_map(tree => sizes_of(tree)) }
pub spec fn all_cost(trees: [Tree]) -> Int { trees.sum(tree => cost_of(tree)) }
pub spec fn all_steps(trees: [Tree]) -> Int { trees.sum(tree => step_count(tree)) }

pub spec fn all_fit(trees: [Tree], width: Int) -> Bool {
  every tree in trees { fits(tree, width) }
}

pub proof fn lists_join(left: [Tree], right: [Tree], width: Int) {
  claim all_sizes(left + right) == all_sizes(left) + all_sizes(right)
  claim all_cost(left + right) == all_cost(left) + all_cost(right)
  claim all_steps(left + right) == all_steps(left) + all_steps(right)
  claim all_fit(left + right, width) == (all_fit(left, width) and all_fit(right, width))
}

pub proof fn list_of_one(tree: Tree, width: Int) {
  claim all_sizes([tree]) == sizes_of(tree), all_cost([tree]) == cost_of(tree)
  claim all_steps([tree]) == step_count(tree), all_fit([tree], width) == fits(tree, width)
}

pub spec fn none_is_negative(sizes: [Int]) -> Bool {
  every size in sizes { size >= 0 }
}

// Each step leaves at least one value fewer, and at most `width` - 1 fewer.
pub proof fn steps_match_pieces(trees: [Tree], width: Int) {
  require all_fit(trees, width)

  spec fewer = all_sizes(trees).size - trees.size

  claim 0 <= all_steps(trees) <= fewer <= all_steps(trees) * (width - 1)
  claim if none_is_negative(all_sizes(trees)) { all_cost(trees) >= 0 }

  if trees.last() is some(last) {
    earlier = trees[..trees.size - 1]
    steps_match_pieces(earlier, width)
    tree_steps_match_pieces(last, width)
  }
}

pub proof fn tree_steps_match_pieces(tree: Tree, width: Int) {
  require fits(tree, width)
  claim 0 <= step_count(tree) <= sizes_of(tree).size - 1 <= step_count(tree) * (width - 1)
  claim if none_is_negative(sizes_of(tree)) { cost_of(tree) >= 0 }

  if tree is :step(inputs) { steps_match_pieces(inputs, width) }
}
