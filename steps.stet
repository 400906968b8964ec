// The steps of a plan, and what can be worked out by following them.

import ./laws { folded, folds_join, is_associative, is_commutative }

part proofs/steps

// Think of a row of slots, in which slot i starts out holding piece i. A step combines the values
// in two slots, puts the result in `left` and leaves `right` empty. The answer ends up in slot 0.
pub data Step { left: Size, right: Size }

// After these steps, a slot holds the pieces slot..end_of(steps, slot), which may be none.
pub spec fn end_of(steps: [Step], slot: Int) -> Int {
  last = steps.last() else return slot + 1
  if slot == last.right { return slot }
  end_of(steps[..steps.size - 1], if slot == last.left { last.right } else { slot })
}

// Whether the step at this position joins a run of pieces to the run that follows it.
spec fn joins_neighbors(steps: [Step], at: Int, piece_count: Int) -> Bool {
  require 0 <= at < steps.size

  step = steps[at]
  step.left < step.right < end_of(steps[..at], step.right) <= piece_count
    and end_of(steps[..at], step.left) == step.right
}

pub spec fn all_join_neighbors(steps: [Step], piece_count: Int) -> Bool {
  every at in 0..steps.size { joins_neighbors(steps, at, piece_count) }
}

// Whether the steps combine all the pieces into one, and only ever join neighbors.
pub spec fn is_in_order(steps: [Step], piece_count: Int) -> Bool {
  all_join_neighbors(steps, piece_count) and (piece_count == 0 or end_of(steps, 0) == piece_count)
}

pub fn keeps_order(steps: [Step], piece_count: Size) -> Bool {
  claim result == is_in_order(steps, piece_count)

  var ends = List.filled_by(piece_count, piece => piece + 1)
  for at, step in steps {
    invariant every slot in 0..piece_count {
      ends[slot] == end_of(steps[..at], slot) and slot <= ends[slot] <= piece_count
    }

    invariant all_join_neighbors(steps[..at], piece_count)

    if not step.left < step.right < piece_count { return false }
    if ends[step.left] != step.right or ends[step.right] == step.right { return false }
    ends[step.left] = ends[step.right]
    ends[step.right] = step.right
  }

  piece_count == 0 or ends[0] == piece_count
}

// Whether one of these steps has used up what was in a slot.
pub spec fn is_emptied(steps: [Step], slot: Int) -> Bool {
  any step in steps { step.right == slot }
}

// Whether the step at this position combines two different slots that both still hold a value.
spec fn joins_full_slots(steps: [Step], at: Int, piece_count: Int) -> Bool {
  require 0 <= at < steps.size

  step = steps[at]
  step.left < step.right < piece_count
    and not is_emptied(steps[..at], step.left)
    and not is_emptied(steps[..at], step.right)
}

pub spec fn all_join_full_slots(steps: [Step], piece_count: Int) -> Bool {
  every at in 0..steps.size { joins_full_slots(steps, at, piece_count) }
}

// Whether the steps combine all the pieces into slot 0, in any order, and use nothing twice.
pub spec fn is_complete(steps: [Step], piece_count: Int) -> Bool {
  all_join_full_slots(steps, piece_count)
    and every slot in 1..piece_count { is_emptied(steps, slot) }
}

pub fn uses_each_once(steps: [Step], piece_count: Size) -> Bool {
  claim result == is_complete(steps, piece_count)

  var is_empty = List.filled(piece_count, false)
  for at, step in steps {
    invariant every slot in 0..piece_count { is_empty[slot] == is_emptied(steps[..at], slot) }

    if not step.left < step.right < piece_count { return false }
    if is_empty[step.left] or is_empty[step.right] { return false }
    is_empty[step.right] = true
  }

  every slot in 1..piece_count { is_empty[slot] }
}

// Moves each value into the step that needs it, so nothing is copied or kept past its last use.
pub fn run<T, E>(
  steps: [Step],
  take pieces: List<T>,
  combine: fn(take T, take T) -> T fails E,
) -> T? fails E {
  spec count = old pieces.size
  spec is_a_fold = is_associative(combine)
    and (is_in_order(steps, count) or (is_complete(steps, count) and is_commutative(combine)))
  claim if succeeds and is_a_fold {
    if count == 0 {
      result is none
    } else {
      identical(result, some(folded(old pieces, 0, count, combine)))
    }
  }

  var slots = slots_holding(pieces)
  for at, step in steps {
    invariant if is_a_fold {
      identical(slots, slots_after(steps[..at], old pieces, combine))
    }

    left = slots[step.left].take() else panic("a step's left slot is empty")
    right = slots[step.right].take() else panic("a step's right slot is empty")
    slots[step.left] = combine(left, right)
  }

  proof if is_a_fold and count > 0 { pairs_give_fold(steps, old pieces, combine) }
  if slots.is_empty() { none } else { slots[0].take() }
}

// The row of slots before the first step.
pub fn slots_holding<T>(take pieces: List<T>) -> List<T?> {
  var slots = List<T?>()
  for at, piece in take pieces {
    invariant slots.size == at
    invariant every slot in 0..at { identical(slots[slot], some((old pieces)[slot])) }

    slots.push(piece)
  }

  slots
}

// Writes the pieces' positions with a pair of parentheses for each step, as in "((0 1) 2)".
pub fn grouping_text(steps: [Step], piece_count: Size) -> Text {
  text_with_parentheses(steps, piece_count, _ => true)
}

// Writes the pieces' positions, with parentheses around the results of just some of the steps.
pub fn text_with_parentheses(
  steps: [Step],
  piece_count: Size,
  has_parentheses: fn(Step) -> Bool,
) -> Text {
  // Joining texts at each step would take quadratic time, so this links the pieces in the order
  // they're written, and counts the parentheses beside each.
  var next = List.filled(piece_count, 0), last = List.filled_by(piece_count, piece => piece)
  var opened = List.filled(piece_count, 0), closed = List.filled(piece_count, 0)
  for step in steps {
    next[last[step.left]] = step.right
    last[step.left] = last[step.right]
    if has_parentheses(step) {
      opened[step.left] += 1
      closed[last[step.left]] += 1
    }
  }

  var text = "", piece = 0
  for position in 0..piece_count {
    if position > 0 { text.add(" ") }
    text.add("{"(".repeat(opened[piece])}{piece}{")".repeat(closed[piece])}")
    piece = next[piece]
  }

  text
}
