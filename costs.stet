// What a list of steps is predicted to cost.

import ./laws {
  Grouping, Merging, cost_of, description_of, from_the_left, is_cost_of_a_grouping,
  is_cost_of_a_merging, piece_count, size_cost_of, sizes_of,
}
import ./steps {
  Step, all_join_full_slots, all_join_neighbors, end_of, is_complete, is_emptied, is_in_order,
}

part proofs/costs, proofs/size_costs

// Whether the steps name only slots that exist.
pub spec fn fit_in(steps: [Step], slot_count: Int) -> Bool {
  every step in steps { step.left < slot_count and step.right < slot_count }
}

// The predicted description of what's in a slot after these steps.
pub spec fn description_in<D: Copy>(
  steps: [Step],
  slot: Int,
  descriptions: [D],
  describe: fn(D, D) -> D,
) -> D {
  require 0 <= slot < descriptions.size, fit_in(steps, descriptions.size)

  last = steps.last() else return descriptions[slot]
  earlier = steps[..steps.size - 1]
  here = description_in(earlier, slot, descriptions, describe)
  if slot != last.left { return here }
  describe(here, description_in(earlier, last.right, descriptions, describe))
}

// What the predictions add up to over these steps.
pub spec fn predicted_cost<D: Copy>(
  steps: [Step],
  descriptions: [D],
  cost: fn(D, D) -> Int,
  describe: fn(D, D) -> D,
) -> Int {
  require fit_in(steps, descriptions.size)

  last = steps.last() else return 0
  earlier = steps[..steps.size - 1]
  predicted_cost(earlier, descriptions, cost, describe) + cost(
    description_in(earlier, last.left, descriptions, describe),
    description_in(earlier, last.right, descriptions, describe),
  )
}

// Adds up the predicted cost of each step.
pub fn total_cost<D: Owned + Copy>(
  steps: [Step],
  descriptions: [D],
  cost: pure fn(D, D) -> Int,
  describe: pure fn(D, D) -> D,
) -> i128 {
  claim fit_in(steps, descriptions.size)
    and result == predicted_cost(steps, descriptions, cost, describe)

  var slots = descriptions.map(description => some(description)), total: i128 = 0
  for at, step in steps {
    invariant every slot in 0..descriptions.size {
      slots[slot] is none
        or identical(slots[slot], some(description_in(steps[..at], slot, descriptions, describe)))
    }

    // Descriptions may grow, so keeping those that are used up could take quadratic memory.
    left = slots[step.left].take() else panic("a step's left slot is empty")
    right = slots[step.right].take() else panic("a step's right slot is empty")
    total += cost(left, right)
    slots[step.left] = describe(left, right)
  }

  total
}

// The size of what's in a slot after these steps, when each result is as large as its two inputs.
pub spec fn size_in(steps: [Step], slot: Int, sizes: [Int]) -> Int {
  require 0 <= slot < sizes.size, fit_in(steps, sizes.size)

  last = steps.last() else return sizes[slot]
  earlier = steps[..steps.size - 1]
  here = size_in(earlier, slot, sizes)
  if slot == last.left { here + size_in(earlier, last.right, sizes) } else { here }
}

// What these steps cost, when each costs the sum of its two sizes.
pub spec fn size_cost(steps: [Step], sizes: [Int]) -> Int {
  require fit_in(steps, sizes.size)

  last = steps.last() else return 0
  earlier = steps[..steps.size - 1]
  size_cost(earlier, sizes)
    + size_in(earlier, last.left, sizes)
    + size_in(earlier, last.right, sizes)
}

// Adds up the size of each step's result. `total_cost` can't, since a size may outgrow an Int.
pub fn total_size(steps: [Step], sizes: [Int]) -> i128 {
  claim fit_in(steps, sizes.size) and result == size_cost(steps, sizes)

  var slots = sizes.map(size => i128(size)), total: i128 = 0
  for at, step in steps {
    invariant fit_in(steps[..at], sizes.size) and slots.size == sizes.size
    invariant every slot in 0..sizes.size { slots[slot] == size_in(steps[..at], slot, sizes) }

    slots[step.left] += slots[step.right]
    total += slots[step.left]
  }

  total
}
