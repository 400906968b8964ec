// Finds the cheapest way to combine pieces in any order when a step costs the size of its result.
// That's Huffman's method: each step combines the smallest that are left, two or `width` at a time.

import ./laws { Merging, no_merging_is_cheaper, size_cost_of }
import ./proposals { Proposal }
import ./steps { Step }
import ./wide_laws {
  Tree, all_cost, all_fit, all_sizes, cost_of, fits, is_allowed, sizes_of, list_of_one, lists_join,
  none_is_better, none_is_negative, step_count, steps_match_pieces, tree_steps_match_pieces,
}
import ./wide_steps { Inputs }

part proofs/lower_bound, proofs/smallest_first

type Pile { size: i128, slot: Size }

// Its steps each combine a pair.
pub fn cheapest(sizes: [Int]) -> Proposal<Step> {
  require every size in sizes { size >= 0 }
  claim no_merging_is_cheaper(result.cost, sizes)

  best = combine_smallest(sizes, 2, slots => {
    Step { left: min(slots[0], slots[1]), right: max(slots[0], slots[1]) }
  })

  proof best_tree_bounds_every_merging(best.cost, best.steps.size, sizes)
  best
}

// Its steps have up to `width` inputs, and there are as few of them as any plan can have.
pub fn cheapest_wide(sizes: [Int], width: Int) -> Proposal<Inputs> {
  require width >= 2, every size in sizes { size >= 0 }
  claim none_is_better(result.cost, result.steps.size, sizes, width, :any_order)

  combine_smallest<Inputs>(sizes, width, slots => slots.sorted())
}

// `step_of` makes a step from the slots that it combines, which come in the order of their sizes.
// It's inline so that pairs get code for a width of two, which is as quick as a loop of their own.
inline fn combine_smallest<S: Owned>(
  sizes: [Int],
  width: Int,
  step_of: pure fn([Size]) -> S,
) -> Proposal<S> {
  require width >= 2, every size in sizes { size >= 0 }
  claim none_is_better(result.cost, result.steps.size, sizes, width, :any_order)

  // Each result is at least as large as the one before, so both queues stay sorted with no heap.
  pieces = rising_piles(sizes)
  var pieces_used: Size = 0, results = Deque<Pile>()
  spec rising = sizes_in(pieces)

  // Only the first step may have room to spare, since room is worth least among the smallest.
  steps_needed = max(sizes.size - 1, 0).ceil_div(width - 1)
  spare = (1 - sizes.size).floor_mod(width - 1)

  var found = Proposal<S> { steps: [], cost: 0 }
  found.steps.reserve(steps_needed)
  var slots = List.filled(min(width, sizes.size), Size(0))
  spec var progress = Progress {}
  for done in 0..steps_needed {
    invariant progress.made.size == found.steps.size == done and found.cost == progress.made.sum()

    // The queues have the pieces and the results that no step has used yet.
    invariant pieces_used == progress.pieces_used
    invariant is_queue_of(results.items(), progress.made[progress.results_used..])

    // This is the heart of the proof: what has been combined so far is the smallest there was.
    invariant is_between_steps(progress, rising, width, spare)

    input_count = if done == 0 { width - spare } else { width }
    var size: i128 = 0, lowest = Size.largest()
    spec before = progress
    for count in 0..input_count {
      invariant pieces_used == progress.pieces_used
      invariant is_queue_of(results.items(), progress.made[progress.results_used..])

      pile = pop_smallest(pieces, edit pieces_used, edit results)
      proof pop_fills_step(progress, before, count, size, rising)
      spec progress = progress.after_pop(rising)
      slots[count] = pile.slot
      lowest = min(lowest, pile.slot)
      size += pile.size
    }

    proof step_keeps_progress(progress, before, size, rising, width, spare)
    spec progress = Progress { ..progress, made: progress.made + [size] }
    results.push_back(Pile { size, slot: lowest })
    found.steps.push(step_of(slots[..input_count]))
    found.cost += size
  }

  proof least_sums_bound_every_tree(sizes, rising, progress.made, width, spare)
  found
}

fn rising_piles(sizes: [Int]) -> List<Pile> {
  spec rising = sizes_in(result)

  claim is_rising(rising) and is_permutation(sizes, rising) and rising.size == sizes.size

  var sorted = List.filled_by(sizes.size, slot => slot)
  sorted.sort_by_int(slot => sizes[slot])
  sorted.map(slot => Pile { size: sizes[slot], slot })
}

// Takes the first piece that isn't used yet or the first result. A tie goes to the piece.
fn pop_smallest(pieces: [Pile], edit pieces_used: Size, edit results: Deque<Pile>) -> Pile {
  if pieces.get(pieces_used) is some(piece)
      and not (results.first() is some(made) and made.size < piece.size) {
    pieces_used += 1
    return piece
  }

  results.pop_front() else panic("each step has enough piles to combine")
}
