// Why a wide plan's steps cost what the tree that they make does. Each slot is taken to hold a list
// of trees. A step moves its inputs' lists to its first slot a pair at a time, and makes them one.

part of wide_costs

spec fn are_sizes_after(slots: [i128], pairs: [Step], sizes: [Int]) -> Bool {
  slots.size == sizes.size
    and fit_in(pairs, sizes.size)
    and every slot in 0..sizes.size { slots[slot] == size_in(pairs, slot, sizes) }
}

// The slots once the trees of a step's first `count` inputs are all in its first slot.
spec fn trees_moved(slots: [List<Tree>], inputs: [Size], count: Int) -> [List<Tree>] {
  require 1 <= count <= inputs.size
  claim result.size == slots.size

  if count == 1 { return slots }
  before = trees_moved(slots, inputs, count - 1)
  (left, right) = (inputs[0], inputs[count - 1])
  if not left < right < slots.size { return before }
  before.with_item_at(left, before[left] + before[right]).with_item_at(right, [])
}

spec fn trees_after(steps: [WideStep], sizes: [Int]) -> [List<Tree>] {
  claim result.size == sizes.size

  last = steps.last() else return sizes.map(size => [Tree.piece(size)])
  slots = trees_moved(trees_after(steps[..steps.size - 1], sizes), last.inputs, last.inputs.size)
  if last.inputs[0] >= sizes.size { return slots }
  slots.with_item_at(last.inputs[0], [Tree.step(slots[last.inputs[0]])])
}

// Whether these trees have the pieces that the pairs leave in a slot.
spec fn is_slot_after(trees: [Tree], slot: Int, pairs: [Step], sizes: [Int]) -> Bool {
  if not (0 <= slot < sizes.size and fit_in(pairs, sizes.size)) { return false }
  if is_emptied(pairs, slot) { return trees.is_empty() }

  trees.size > 0
    and all_sizes(trees).sum() == size_in(pairs, slot, sizes)
    and if all_join_neighbors(pairs, sizes.size) {
      slot <= end_of(pairs, slot) <= sizes.size
        and all_sizes(trees) == sizes[slot..end_of(pairs, slot)]
    }
}

spec fn are_trees_after(slots: [List<Tree>], pairs: [Step], sizes: [Int], width: Int) -> Bool {
  slots.size == sizes.size
    and (every slot, trees in slots { is_slot_after(trees, slot, pairs, sizes) })
    and every trees in slots { all_fit(trees, width) }
}

proof fn pair_moves_trees(slots: [List<Tree>], pairs: [Step], sizes: [Int], width: Int) {
  require pairs.size > 0, all_join_full_slots(pairs, sizes.size)
  require are_trees_after(slots, pairs[..pairs.size - 1], sizes, width)

  spec last = pairs[pairs.size - 1]
  spec after =
    slots.with_item_at(last.left, slots[last.left] + slots[last.right]).with_item_at(last.right, [])

  claim last.left < last.right < slots.size
  claim slots[last.left].size > 0 and slots[last.right].size > 0
  claim are_trees_after(after, pairs, sizes, width)
}

proof fn step_moves_trees(
  slots: [List<Tree>],
  earlier: [WideStep],
  inputs: [Size],
  count: Int,
  sizes: [Int],
  width: Int,
) {
  require 1 <= count <= inputs.size

  spec pairs = pairs_of(earlier) + pairs_in(inputs[..count])
  spec after = trees_moved(slots, inputs, count)

  require all_join_full_slots(pairs, sizes.size),
    are_trees_after(slots, pairs_of(earlier), sizes, width)
  require every trees in slots { trees.size <= 1 }

  claim are_trees_after(after, pairs, sizes, width)
  claim every slot, trees in after {
    trees.size <= if slot == inputs[0] { count } else { 1 }
  }

  claim count == 1 or (inputs[0] < sizes.size and after[inputs[0]].size >= 2)

  if count > 1 {
    step_moves_trees(slots, earlier, inputs, count - 1, sizes, width)
    pair_moves_trees(trees_moved(slots, inputs, count - 1), pairs, sizes, width)
  }
}

// What the slots' trees cost, their steps, and how many of their pieces have this size.
spec fn totals(slots: [List<Tree>], size: Int) -> (Int, Int, Int) {
  (
    slots.sum(trees => all_cost(trees)),
    slots.sum(trees => all_steps(trees)),
    slots.sum(trees => all_sizes(trees).count_of(size)),
  )
}

proof fn moving_keeps_totals(slots: [List<Tree>], inputs: [Size], count: Int, size: Int) {
  require 1 <= count <= inputs.size
  claim totals(trees_moved(slots, inputs, count), size) == totals(slots, size)

  if count > 1 {
    moving_keeps_totals(slots, inputs, count - 1, size)
    before = trees_moved(slots, inputs, count - 1)
    if inputs[0] < inputs[count - 1] < slots.size {
      lists_join(before[inputs[0]], before[inputs[count - 1]], 2)
    }
  }
}

proof fn slots_hold_trees(steps: [WideStep], sizes: [Int], width: Int, size: Int) {
  require all_join_full_slots(pairs_of(steps), sizes.size)
  require are_within(steps, width), is_priced(steps, sizes)

  spec slots = trees_after(steps, sizes)

  claim are_trees_after(slots, pairs_of(steps), sizes, width),
    every trees in slots { trees.size <= 1 }
  claim totals(slots, size) == (steps.sum(step => step.cost), steps.size, sizes.count_of(size))

  if steps.last() is some(last) {
    earlier = steps[..steps.size - 1]
    slots_hold_trees(earlier, sizes, width, size)
    before = trees_after(earlier, sizes)
    step_moves_trees(before, earlier, last.inputs, last.inputs.size, sizes, width)
    moving_keeps_totals(before, last.inputs, last.inputs.size, size)
    step_joins_trees(
      trees_moved(before, last.inputs, last.inputs.size),
      last.inputs[0],
      pairs_of(steps),
      sizes,
      width,
      size,
    )
  } else {
    pieces_start_as_trees(sizes, width, size)
  }
}

proof fn pieces_start_as_trees(sizes: [Int], width: Int, size: Int) {
  spec slots = trees_after([], sizes)

  claim are_trees_after(slots, [], sizes, width), every trees in slots { trees.size <= 1 }
  claim totals(slots, size) == (0, 0, sizes.count_of(size))

  prove every slot in 0..sizes.size {
    all_sizes(slots[slot]) == [sizes[slot]]
      and all_cost(slots[slot]) == 0
      and all_steps(slots[slot]) == 0
  }
}

proof fn step_joins_trees(
  slots: [List<Tree>],
  slot: Int,
  pairs: [Step],
  sizes: [Int],
  width: Int,
  size: Int,
) {
  require are_trees_after(slots, pairs, sizes, width),
    0 <= slot < slots.size,
    2 <= slots[slot].size <= width
  require fit_in(pairs, sizes.size)

  spec after = slots.with_item_at(slot, [Tree.step(slots[slot])])
  spec before = totals(slots, size)

  claim are_trees_after(after, pairs, sizes, width)
  claim totals(after, size) == (before.0 + size_in(pairs, slot, sizes), before.1 + 1, before.2)

  prove all_sizes(after[slot]) == all_sizes(slots[slot])
}

pub proof fn steps_make_a_tree(steps: [WideStep], sizes: [Int], width: Int) {
  require is_complete(pairs_of(steps), sizes.size),
    are_within(steps, width),
    is_priced(steps, sizes)
  require sizes.size > 0

  spec cost = steps.sum(step => step.cost)

  claim is_possible(cost, steps.size, sizes, width, :any_order)
  claim if is_in_order(pairs_of(steps), sizes.size) {
    is_possible(cost, steps.size, sizes, width, :in_order)
  }

  slots = trees_after(steps, sizes)
  slots_hold_trees(steps, sizes, width, 0)
  prove is_slot_after(slots[0], 0, pairs_of(steps), sizes)

  whole = slots[0][0]
  first_slot_has_all(slots, whole, 0)
  prove every size in sizes_of(whole) + sizes {
    sizes_of(whole).count_of(size) == sizes.count_of(size)
  } by {
    slots_hold_trees(steps, sizes, width, size)
    first_slot_has_all(slots, whole, size)
  }

  // So this is the tree that the claims ask for.
  prove is_allowed(whole, sizes, width, :any_order)
}

proof fn first_slot_has_all(slots: [List<Tree>], whole: Tree, size: Int) {
  require slots.size > 0,
    slots[0] == [whole],
    every slot in 1..slots.size { slots[slot].is_empty() }
  claim totals(slots, size) == (cost_of(whole), step_count(whole), sizes_of(whole).count_of(size))

  list_of_one(whole, 2)
  if slots.size > 1 { first_slot_has_all(slots[..slots.size - 1], whole, size) }
}
