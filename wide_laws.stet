// The words in which the claims about wide plans are stated. None of this is compiled.

import ./laws { folded, is_associative, is_commutative }

part proofs/trees

pub spec fn of_two<T>(a: T, b: T, combine: fn(take List<T>) -> T) -> T {
  opaque

  combine([a, b])
}

// What `combine` does to a long list is to fold it with what it does to a list of two.
pub spec fn folds_its_list<T>(combine: fn(take List<T>) -> T) -> Bool {
  every values: List<T> {
    if values.size >= 2 {
      identical(combine(values), folded(values, 0, values.size, (a, b) => of_two(a, b, combine)))
    }
  }
}

pub spec fn is_associative_fold<T>(combine: fn(take List<T>) -> T) -> Bool {
  folds_its_list(combine) and is_associative<T>((a, b) => of_two(a, b, combine))
}

pub spec fn commutes<T>(combine: fn(take List<T>) -> T) -> Bool {
  is_commutative<T>((a, b) => of_two(a, b, combine))
}

// Folds all the pieces from the left, two at a time.
pub spec fn folded_by_twos<T>(pieces: [T], combine: fn(take List<T>) -> T) -> T? {
  if pieces.is_empty() {
    none
  } else {
    some(folded(pieces, 0, pieces.size, (a, b) => of_two(a, b, combine)))
  }
}

// Any way to combine pieces, with any number of inputs to a step. Each piece is known by its size.
pub spec type Tree = piece(Int) | step(List<Tree>)

// The pieces' sizes, from left to right.
pub spec fn sizes_of(tree: Tree) -> [Int] {
  match tree {
    :piece(size) => [size]
    :step(inputs) => inputs.flat_map(input => sizes_of(input))
  }
}

// Each step costs the total size of the pieces in it.
pub spec fn cost_of(tree: Tree) -> Int {
  :step(inputs) = tree else return 0
  inputs.sum(input => cost_of(input)) + sizes_of(tree).sum()
}

pub spec fn step_count(tree: Tree) -> Int {
  :step(inputs) = tree else return 0
  inputs.sum(input => step_count(input)) + 1
}

// Every step has from two to `width` inputs.
pub spec fn fits(tree: Tree, width: Int) -> Bool {
  :step(inputs) = tree else return true
  2 <= inputs.size <= width and every input in inputs { fits(input, width) }
}

pub spec type Order = in_order | any_order

pub spec fn is_allowed(tree: Tree, sizes: [Int], width: Int, order: Order) -> Bool {
  fits(tree, width) and match order {
    :in_order => sizes_of(tree) == sizes
    :any_order => is_permutation(sizes_of(tree), sizes)
  }
}

// Some allowed way to combine all the pieces has just this cost and this many steps.
pub spec fn is_possible(cost: Int, steps: Int, sizes: [Int], width: Int, order: Order) -> Bool {
  any tree: Tree {
    is_allowed(tree, sizes, width, order) and cost == cost_of(tree) and steps == step_count(tree)
  }
}

// No allowed way to combine all the pieces costs less, or costs the same in fewer steps.
pub spec fn none_is_better(cost: Int, steps: Int, sizes: [Int], width: Int, order: Order) -> Bool {
  every tree: Tree {
    if is_allowed(tree, sizes, width, order) {
      cost < cost_of(tree) or (cost == cost_of(tree) and steps <= step_count(tree))
    }
  }
}
