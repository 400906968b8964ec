// Why steps that only join neighbors cost what the grouping that they make does, and which steps
// make the fold from the left.

part of costs

// How the pieces in a slot are grouped after these steps.
spec fn grouping_in(steps: [Step], slot: Int) -> Grouping {
  last = steps.last() else return :piece
  earlier = steps[..steps.size - 1]
  here = grouping_in(earlier, slot)
  if slot == last.left { :pair(here, grouping_in(earlier, last.right)) } else { here }
}

// What it cost to make the value in each slot, or 0 for one that's empty.
spec fn spent_by_slot<D: Copy>(
  steps: [Step],
  descriptions: [D],
  cost: fn(D, D) -> Int,
  describe: fn(D, D) -> D,
) -> [Int] {
  require fit_in(steps, descriptions.size)
  claim result.size == descriptions.size

  last = steps.last() else return descriptions.map(_ => 0)
  earlier = steps[..steps.size - 1]
  spent = spent_by_slot(earlier, descriptions, cost, describe)
  step_cost = cost(
    description_in(earlier, last.left, descriptions, describe),
    description_in(earlier, last.right, descriptions, describe),
  )
  spent
    .with_item_at(last.left, spent[last.left] + spent[last.right] + step_cost)
    .with_item_at(last.right, 0)
}

proof fn runs_are_apart(steps: [Step], count: Int, slot: Int, other: Int) {
  require all_join_neighbors(steps, count), 0 <= slot < count
  claim slot <= end_of(steps, slot) <= count
  claim if slot < other < end_of(steps, slot) { end_of(steps, other) == other }

  if steps.last() is some(last) {
    runs_are_apart(steps[..steps.size - 1], count, slot, other)
    runs_are_apart(steps[..steps.size - 1], count, last.right, other)
    runs_are_apart(steps[..steps.size - 1], count, slot, last.left)
  }
}

proof fn slot_holds_its_grouping<D: Copy>(
  steps: [Step],
  slot: Int,
  descriptions: [D],
  cost: fn(D, D) -> Int,
  describe: fn(D, D) -> D,
) {
  require all_join_neighbors(steps, descriptions.size), fit_in(steps, descriptions.size)
  require 0 <= slot < descriptions.size

  spec grouping = grouping_in(steps, slot)
  spec spent = spent_by_slot(steps, descriptions, cost, describe)

  claim if end_of(steps, slot) == slot {
    spent[slot] == 0
  } else {
    slot + piece_count(grouping) == end_of(steps, slot) <= descriptions.size
      and identical(
        description_in(steps, slot, descriptions, describe),
        description_of(grouping, slot, descriptions, describe),
      )
      and spent[slot] == cost_of(grouping, slot, descriptions, cost, describe)
  }

  if steps.last() is some(last) {
    slot_holds_its_grouping(steps[..steps.size - 1], slot, descriptions, cost, describe)
    slot_holds_its_grouping(steps[..steps.size - 1], last.right, descriptions, cost, describe)
  }
}

proof fn slots_add_up<D: Copy>(
  steps: [Step],
  descriptions: [D],
  cost: fn(D, D) -> Int,
  describe: fn(D, D) -> D,
) {
  require fit_in(steps, descriptions.size), every step in steps { step.left != step.right }
  claim spent_by_slot(steps, descriptions, cost, describe).sum()
    == predicted_cost(steps, descriptions, cost, describe)

  if steps.size > 0 {
    slots_add_up(steps[..steps.size - 1], descriptions, cost, describe)
  }
}

pub proof fn steps_cost_as_a_grouping<D: Copy>(
  steps: [Step],
  descriptions: [D],
  cost: fn(D, D) -> Int,
  describe: fn(D, D) -> D,
) {
  require is_in_order(steps, descriptions.size), fit_in(steps, descriptions.size)
  claim descriptions.is_empty()
    or is_cost_of_a_grouping(
      predicted_cost(steps, descriptions, cost, describe),
      descriptions,
      cost,
      describe,
    )

  if descriptions.size > 0 {
    spent = spent_by_slot(steps, descriptions, cost, describe)
    prove every slot in 1..descriptions.size { spent[slot] == 0 } by {
      runs_are_apart(steps, descriptions.size, 0, slot)
      slot_holds_its_grouping(steps, slot, descriptions, cost, describe)
    }

    slots_add_up(steps, descriptions, cost, describe)
    slot_holds_its_grouping(steps, 0, descriptions, cost, describe)
  }
}

// Whether the steps add one piece after another to slot 0.
pub spec fn is_left_fold(steps: [Step]) -> Bool {
  every at, step in steps { step.left == 0 and step.right == at + 1 }
}

pub proof fn left_fold_is_unplanned<D: Copy>(
  steps: [Step],
  descriptions: [D],
  cost: fn(D, D) -> Int,
  describe: fn(D, D) -> D,
) {
  require is_left_fold(steps), steps.size < descriptions.size

  spec grouping = from_the_left(steps.size + 1)

  claim every slot in steps.size + 1..descriptions.size {
    identical(description_in(steps, slot, descriptions, describe), descriptions[slot])
  }

  claim identical(
    description_in(steps, 0, descriptions, describe),
    description_of(grouping, 0, descriptions, describe),
  )
  claim predicted_cost(steps, descriptions, cost, describe)
    == cost_of(grouping, 0, descriptions, cost, describe)

  if steps.size > 0 {
    left_fold_is_unplanned(steps[..steps.size - 1], descriptions, cost, describe)
  }
}
