// Finds the cheapest way to combine pieces in any order when a step costs the size of its result.
// That's Huffman's method: always combine the two smallest.

import ./laws { Merging, no_merging_is_cheaper, size_cost_of, sizes_of }
import ./proposals { Proposal }
import ./steps { Step }
import ./wide_laws {
  Tree, all_cost, all_fit, all_sizes, is_allowed, list_of_one, lists_join, none_is_better,
  none_is_negative, step_count, steps_match_pieces, tree_steps_match_pieces,
}
import ./wide_steps { Inputs }

part proofs/lower_bound, proofs/smallest_first, proofs/wide_lower_bound, proofs/wide_smallest_first

type Pile { size: i128, slot: Size }

pub fn cheapest(sizes: [Int]) -> Proposal<Step> {
  require every size in sizes { size >= 0 }
  claim no_merging_is_cheaper(result.cost, sizes)

  // Each result is at least as large as the one before, so both queues stay sorted with no heap.
  var pieces = rising_piles(sizes), results = Deque<Pile>()
  spec rising = sizes_in(pieces.items())

  var found = Proposal<Step> { steps: [], cost: 0 }
  spec var progress = Progress {}
  for done in 1..sizes.size {
    invariant progress.made.size == done - 1 and found.cost == progress.made.sum()
    invariant is_queue_of(pieces.items(), rising[progress.pieces_used..])
    invariant is_queue_of(results.items(), progress.made[progress.results_used..])

    // This is the heart of the proof: what has been combined so far is the smallest there was.
    invariant is_between_steps(progress, rising)

    a = pop_smallest(edit pieces, edit results)
    spec halfway = progress.after_pop(rising)
    prove a.size == halfway.last
    prove is_queue_of(pieces.items(), rising[halfway.pieces_used..])
    prove is_queue_of(results.items(), halfway.made[halfway.results_used..])
    b = pop_smallest(edit pieces, edit results)
    proof step_keeps_progress(progress, rising)
    spec progress = progress.after_step(rising)
    step = Step { left: min(a.slot, b.slot), right: max(a.slot, b.slot) }
    results.push_back(Pile { size: a.size + b.size, slot: step.left })
    found.steps.push(step)
    found.cost += a.size + b.size
  }

  proof least_sums_bound_every_merging(sizes, rising, progress.made)
  found
}

// Does the same with steps of up to `width` inputs, and makes as few steps as any plan can.
pub fn cheapest_wide(sizes: [Int], width: Int) -> Proposal<Inputs> {
  require width >= 2, every size in sizes { size >= 0 }
  claim none_is_better(result.cost, result.steps.size, sizes, width, :any_order)

  var pieces = rising_piles(sizes), results = Deque<Pile>()
  spec rising = sizes_in(pieces.items())

  // Only the first step may have room to spare, since room is worth least among the smallest.
  spare = (1 - sizes.size).floor_mod(width - 1)
  var found = Proposal<Inputs> { steps: [], cost: 0 }
  spec var progress = Progress {}
  while pieces.size + results.size > 1 {
    invariant progress.made.size == found.steps.size and found.cost == progress.made.sum()

    // The first queue has the pieces that no step has used yet.
    invariant is_queue_of(pieces.items(), rising[progress.pieces_used..])

    // The second queue has the results that no step has used yet.
    invariant is_queue_of(results.items(), progress.made[progress.results_used..])

    // As with pairs, what has been combined so far is the smallest there was.
    invariant is_between_wide_steps(progress, rising, width, spare)

    var inputs = List<Size>(), size: i128 = 0
    spec before = progress
    for count in 0..if found.steps.is_empty() { width - spare } else { width } {
      invariant is_queue_of(pieces.items(), rising[progress.pieces_used..])
      invariant is_queue_of(results.items(), progress.made[progress.results_used..])

      pile = pop_smallest(edit pieces, edit results)
      proof pop_fills_step(progress, before, count, size, rising)
      spec progress = progress.after_pop(rising)
      inputs.push(pile.slot)
      size += pile.size
    }

    proof wide_step_keeps_progress(progress, before, size, rising, width, spare)
    spec progress = Progress { ..progress, made: progress.made + [size] }
    inputs.sort()
    results.push_back(Pile { size, slot: inputs[0] })
    found.steps.push(inputs)
    found.cost += size
  }

  proof least_wide_sums_bound_every_tree(sizes, rising, progress.made, width, spare)
  found
}

fn rising_piles(sizes: [Int]) -> Deque<Pile> {
  spec rising = sizes_in(result.items())

  claim is_rising(rising) and is_permutation(sizes, rising) and rising.size == sizes.size

  var sorted = List.filled_by(sizes.size, slot => slot)
  sorted.sort_by_int(slot => sizes[slot])
  spec sorted_sizes = sorted.map(slot => sizes[slot])
  proof sorted_slots_give_rising_sizes(sorted, sizes)

  var piles = Deque<Pile>()
  piles.reserve(sizes.size)
  for at, slot in sorted {
    invariant is_queue_of(piles.items(), sorted_sizes[..at])

    piles.push_back(Pile { size: sizes[slot], slot })
  }

  prove sizes_in(piles.items()) == sorted_sizes
  piles
}

fn pop_smallest(edit pieces: Deque<Pile>, edit results: Deque<Pile>) -> Pile {
  is_piece =
    pieces.first() is some(piece) and not (results.first() is some(made) and made.size < piece.size)
  smallest = if is_piece { pieces.pop_front() } else { results.pop_front() }
  smallest else panic("each step has enough piles to combine")
}
