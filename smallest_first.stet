// Finds the cheapest way to combine pieces in any order when a step costs the size of its result.
// That's Huffman's method: always combine the two smallest.

import ./steps { Step }

type Pile { size: i128, slot: Size }

pub data Found { steps: List<Step>, cost: i128 }

// No size may be negative.
pub fn cheapest(sizes: [Int]) -> Found {
  var sorted = List.filled_by(sizes.size, slot => slot)
  sorted.sort_by_int(slot => sizes[slot])

  // Each result is at least as large as the one before, so both queues stay sorted with no heap.
  var pieces = Deque<Pile>(), results = Deque<Pile>()
  for slot in sorted { pieces.push_back(Pile { size: sizes[slot], slot }) }

  var found = Found { steps: [], cost: 0 }
  for _ in 1..sizes.size {
    a = pop_smallest(edit pieces, edit results)
    b = pop_smallest(edit pieces, edit results)
    step = Step { left: min(a.slot, b.slot), right: max(a.slot, b.slot) }
    results.push_back(Pile { size: a.size + b.size, slot: step.left })
    found.steps.push(step)
    found.cost += a.size + b.size
  }

  found
}

fn pop_smallest(edit pieces: Deque<Pile>, edit results: Deque<Pile>) -> Pile {
  is_piece =
    pieces.first() is some(piece) and not (results.first() is some(made) and made.size < piece.size)
  smallest = if is_piece { pieces.pop_front() } else { results.pop_front() }
  smallest else panic("each step has two piles to combine")
}
