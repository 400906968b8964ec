// The steps of a plan, and what can be worked out by following them.

// Think of a row of slots, in which slot i starts out holding piece i. A step combines the values
// in two slots, puts the result in `left` and leaves `right` empty. The answer ends up in slot 0.
pub data Step { left: Size, right: Size }

// Whether the steps combine all the pieces into one, and only ever join a run of pieces to the run
// that follows it.
pub fn keeps_order(steps: [Step], piece_count: Size) -> Bool {
  // Slot i holds the pieces i..ends[i], so it's empty if ends[i] is i.
  var ends = List.filled_by(piece_count, piece => piece + 1)
  for step in steps {
    if not step.left < step.right < piece_count { return false }
    if ends[step.left] != step.right or ends[step.right] == step.right { return false }
    ends[step.left] = ends[step.right]
    ends[step.right] = step.right
  }

  piece_count == 0 or ends[0] == piece_count
}

// Moves each value into the step that needs it, so nothing is copied or kept past its last use.
pub fn run<T, E>(
  steps: [Step],
  take pieces: List<T>,
  combine: fn(take T, take T) -> T fails E,
) -> T? fails E {
  var slots = List<T?>()
  for piece in take pieces { slots.push(piece) }
  for step in steps {
    left = slots[step.left].take() else panic("a step's left slot is empty")
    right = slots[step.right].take() else panic("a step's right slot is empty")
    slots[step.left] = combine(left, right)
  }

  if slots.is_empty() { none } else { slots[0].take() }
}

// Adds up the predicted cost of each step.
pub fn total_cost<D: Owned + Copy>(
  steps: [Step],
  descriptions: [D],
  cost: pure fn(D, D) -> Int,
  describe: pure fn(D, D) -> D,
) -> i128 {
  var slots = copy descriptions, total: i128 = 0
  for step in steps {
    total += cost(slots[step.left], slots[step.right])
    slots[step.left] = describe(slots[step.left], slots[step.right])
  }

  total
}

// Writes the pieces' positions with a pair of parentheses for each step, as in "((0 1) 2)".
pub fn grouping_text(steps: [Step], piece_count: Size) -> Text {
  // Joining texts at each step would take quadratic time, so this links the pieces in the order
  // they're written, and counts the parentheses beside each.
  var next = List.filled(piece_count, 0), last = List.filled_by(piece_count, piece => piece)
  var opened = List.filled(piece_count, 0), closed = List.filled(piece_count, 0)
  for step in steps {
    next[last[step.left]] = step.right
    last[step.left] = last[step.right]
    opened[step.left] += 1
    closed[last[step.left]] += 1
  }

  var text = "", piece = 0
  for position in 0..piece_count {
    if position > 0 { text.add(" ") }
    text.add("{"(".repeat(opened[piece])}{piece}{")".repeat(closed[piece])}")
    piece = next[piece]
  }

  text
}
