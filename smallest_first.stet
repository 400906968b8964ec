// Finds the cheapest way to combine pieces in any order when a step costs the size of its result.
// That's Huffman's method: always combine the two smallest.

import ./laws { Merging, no_merging_is_cheaper, size_cost_of, sizes_of }
import ./steps { Step }
import ./wide_steps { Inputs }

part proofs/lower_bound, proofs/smallest_first

type Pile { size: i128, slot: Size }

pub data Found { steps: List<Step>, cost: i128 }

pub fn cheapest(sizes: [Int]) -> Found {
  require every size in sizes { size >= 0 }
  claim no_merging_is_cheaper(result.cost, sizes)

  var sorted = List.filled_by(sizes.size, slot => slot)
  sorted.sort_by_int(slot => sizes[slot])
  spec rising = sorted.map(slot => sizes[slot])
  proof sorted_slots_give_rising_sizes(sorted, sizes)

  // Each result is at least as large as the one before, so both queues stay sorted with no heap.
  var pieces = Deque<Pile>(), results = Deque<Pile>()
  pieces.reserve(sizes.size)
  for at, slot in sorted {
    invariant is_queue_of(pieces.items(), rising[..at])

    pieces.push_back(Pile { size: sizes[slot], slot })
  }

  var found = Found { steps: [], cost: 0 }
  spec var progress = Progress {}
  for done in 1..sizes.size {
    invariant progress.made.size == done - 1 and found.cost == progress.made.sum()
    invariant is_queue_of(pieces.items(), rising[progress.pieces_used..])
    invariant is_queue_of(results.items(), progress.made[progress.results_used..])

    // This is the heart of the proof: what has been combined so far is the smallest there was.
    invariant is_between_steps(progress, rising)

    a = pop_smallest(edit pieces, edit results)
    spec halfway = progress.after_pop(rising)
    prove a.size == halfway.last
    prove is_queue_of(pieces.items(), rising[halfway.pieces_used..])
    prove is_queue_of(results.items(), halfway.made[halfway.results_used..])
    b = pop_smallest(edit pieces, edit results)
    proof step_keeps_progress(progress, rising)
    spec progress = progress.after_step(rising)
    step = Step { left: min(a.slot, b.slot), right: max(a.slot, b.slot) }
    results.push_back(Pile { size: a.size + b.size, slot: step.left })
    found.steps.push(step)
    found.cost += a.size + b.size
  }

  proof least_sums_bound_every_merging(sizes, rising, progress.made)
  found
}

pub data WideFound { steps: List<Inputs>, cost: i128 }

// Does the same with steps of up to `width` inputs, and makes as few steps as any plan can.
pub fn cheapest_wide(sizes: [Int], width: Int) -> WideFound {
  require width >= 2, every size in sizes { size >= 0 }

  var pieces = rising_piles(sizes), results = Deque<Pile>()
  var found = WideFound { steps: [], cost: 0 }
  if sizes.size < 2 { return found }

  // Only the first step may have room to spare, since room is worth least among the smallest.
  var input_count = 2 + (sizes.size - 2) % (width - 1)
  while pieces.size + results.size > 1 {
    var inputs = List<Size>(), size: i128 = 0
    for _ in 0..input_count {
      pile = pop_smallest(edit pieces, edit results)
      inputs.push(pile.slot)
      size += pile.size
    }

    inputs.sort()
    results.push_back(Pile { size, slot: inputs[0] })
    found.steps.push(inputs)
    found.cost += size
    input_count = width
  }

  found
}

fn rising_piles(sizes: [Int]) -> Deque<Pile> {
  var sorted = List.filled_by(sizes.size, slot => slot)
  sorted.sort_by_int(slot => sizes[slot])

  var piles = Deque<Pile>()
  piles.reserve(sizes.size)
  for slot in sorted { piles.push_back(Pile { size: sizes[slot], slot }) }
  piles
}

fn pop_smallest(edit pieces: Deque<Pile>, edit results: Deque<Pile>) -> Pile {
  is_piece =
    pieces.first() is some(piece) and not (results.first() is some(made) and made.size < piece.size)
  smallest = if is_piece { pieces.pop_front() } else { results.pop_front() }
  smallest else panic("each step has enough piles to combine")
}
