// Facts about lists of trees, such as a step's inputs.

part of wide_laws

pub spec fn all_sizes(trees: [Tree]) -> [Int] { trees.flat_map(tree => sizes_of(tree)) }
pub spec fn all_cost(trees: [Tree]) -> Int { trees.sum(tree => cost_of(tree)) }
pub spec fn all_steps(trees: [Tree]) -> Int { trees.sum(tree => step_count(tree)) }

pub spec fn all_fit(trees: [Tree], width: Int) -> Bool {
  every tree in trees { fits(tree, width) }
}

pub proof fn lists_join(left: [Tree], right: [Tree], width: Int) {
  claim all_sizes(left + right) == all_sizes(left) + all_sizes(right)
  claim all_cost(left + right) == all_cost(left) + all_cost(right)
  claim all_steps(left + right) == all_steps(left) + all_steps(right)
  claim all_fit(left + right, width) == (all_fit(left, width) and all_fit(right, width))
}

pub proof fn list_of_one(tree: Tree, width: Int) {
  claim all_sizes([tree]) == sizes_of(tree), all_cost([tree]) == cost_of(tree)
  claim all_steps([tree]) == step_count(tree), all_fit([tree], width) == fits(tree, width)
}
