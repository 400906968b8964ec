// What a list of steps is predicted to cost.

import ./laws { Grouping, cost_of, description_of, is_cost_of_a_grouping, piece_count }
import ./steps { Step, end_of, is_in_order, joins_neighbors }

part proofs/costs

// Whether the steps name only slots that exist.
pub spec fn fit_in(steps: [Step], slot_count: Int) -> Bool {
  every step in steps { step.left < slot_count and step.right < slot_count }
}

// The predicted description of what's in a slot after these steps.
pub spec fn description_in<D: Copy>(
  steps: [Step],
  slot: Int,
  descriptions: [D],
  describe: fn(D, D) -> D,
) -> D {
  require 0 <= slot < descriptions.size, fit_in(steps, descriptions.size)

  last = steps.last() else return descriptions[slot]
  earlier = steps[..steps.size - 1]
  here = description_in(earlier, slot, descriptions, describe)
  if slot != last.left { return here }
  describe(here, description_in(earlier, last.right, descriptions, describe))
}

// What the predictions add up to over these steps.
pub spec fn predicted_cost<D: Copy>(
  steps: [Step],
  descriptions: [D],
  cost: fn(D, D) -> Int,
  describe: fn(D, D) -> D,
) -> Int {
  require fit_in(steps, descriptions.size)

  last = steps.last() else return 0
  earlier = steps[..steps.size - 1]
  predicted_cost(earlier, descriptions, cost, describe) + cost(
    description_in(earlier, last.left, descriptions, describe),
    description_in(earlier, last.right, descriptions, describe),
  )
}

// Adds up the predicted cost of each step.
pub fn total_cost<D: Owned + Copy>(
  steps: [Step],
  descriptions: [D],
  cost: pure fn(D, D) -> Int,
  describe: pure fn(D, D) -> D,
) -> i128 {
  claim fit_in(steps, descriptions.size)
    and result == predicted_cost(steps, descriptions, cost, describe)

  var slots = copy descriptions, total: i128 = 0
  for at, step in steps {
    invariant fit_in(steps[..at], descriptions.size) and slots.size == descriptions.size
    invariant total == predicted_cost(steps[..at], descriptions, cost, describe)
    invariant every slot in 0..descriptions.size {
      identical(slots[slot], description_in(steps[..at], slot, descriptions, describe))
    }

    total += cost(slots[step.left], slots[step.right])
    slots[step.left] = describe(slots[step.left], slots[step.right])
  }

  total
}
