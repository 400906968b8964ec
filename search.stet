// Finds the cheapest grouping of neighbors by dynamic programming, in cubic time.

import ./laws {
  Grouping, cost_of, description_of, descriptions_agree, equality_is_reliable, from_the_left,
  none_is_cheaper, piece_count,
}
import ./proposals { Proposal }
import ./steps { Step }

part proofs/search

// The cheapest way found to combine one run of neighbors. Its last step has `split` + 1 pieces on
// the left. `is_consistent` says that every grouping of the run gives the same description.
type Best<D: Owned> { cost: i128, description: D, split: Size, is_consistent: Bool }

// `is_consistent` is false if `==` shows that the descriptions depend on the grouping. A dearer way
// to combine a run might then have made a later step cheaper, and the search doesn't try those.
pub data Outcome { proposal: Proposal<Step>, is_consistent: Bool }

// If `==` can miss a difference, the steps are still a grouping, but any other might be cheaper.
pub fn cheapest<D: Owned + Copy + Equal>(
  descriptions: [D],
  cost: pure fn(D, D) -> Int,
  describe: pure fn(D, D) -> D,
) -> Outcome {
  spec is_reliable = equality_is_reliable<D>()

  claim if is_reliable and result.is_consistent {
    none_is_cheaper(result.proposal.cost, descriptions, cost, describe)
  }

  claim if is_reliable {
    result.is_consistent == descriptions_agree(descriptions, describe)
  }

  count = descriptions.size
  if count == 0 {
    return Outcome { proposal: Proposal { steps: [], cost: 0 }, is_consistent: true }
  }

  // rows[extra][start] is for the run of extra + 1 pieces that begins at `start`.
  var rows = List<List<Best<D>>>()
  rows.push(descriptions.map(description => Best {
    cost: 0,
    description,
    split: 0,
    is_consistent: true,
  }))

  for extra in 1..count {
    invariant if is_reliable {
      rows.size == extra and is_table(rows, descriptions, cost, describe)
    }

    // A run is only marked as inconsistent if some descriptions really disagree.
    invariant if is_reliable {
      every done in 0..extra { has_no_false_alarm(rows[done], done, descriptions, describe) }
    }

    var row = List<Best<D>>()
    for start in 0..count - extra {
      // This is the heart of the proof: no split of a run beats the one that's kept for it.
      invariant if is_reliable {
        every done in 0..start { beats_all(row[done], rows, extra, done, cost, describe) }
      }

      proof if is_reliable {
        agreement_reaches_splits(start, rows, descriptions, cost, describe)
      }

      row.push(best_of_run(rows, start, cost, describe))
    }

    proof if is_reliable { table_grows(rows, row, descriptions, cost, describe) }
    rows.push(row)
  }

  // No step reads the description of the whole, so only the shorter runs have to be consistent.
  is_consistent = count == 1 or rows[count - 2].all(best => best.is_consistent)
  proof if is_reliable and is_consistent {
    whole_is_cheapest(rows, descriptions, cost, describe)
    consistent_runs_agree(rows, descriptions, cost, describe)
  }

  proposal = Proposal { steps: chosen_steps(rows), cost: rows[count - 1][0].cost }
  Outcome { proposal, is_consistent }
}

// Tries each last step for the run at `start` that is one piece longer than those in the last row.
fn best_of_run<D: Owned + Copy + Equal>(
  rows: [List<Best<D>>],
  start: Size,
  cost: pure fn(D, D) -> Int,
  describe: pure fn(D, D) -> D,
) -> Best<D> {
  spec is_reliable = equality_is_reliable<D>()

  claim if is_reliable { beats_all(result, rows, rows.size, start, cost, describe) }
  claim if is_reliable {
    result.is_consistent or not splits_agree(rows, rows.size, start, describe)
  }

  var best = joined(rows, start, 0, cost, describe)
  var is_consistent = best.is_consistent
  for split in 1..rows.size {
    invariant if is_reliable {
      every tried in 0..split {
        beats(Best { ..best, is_consistent }, rows, rows.size, start, tried, cost, describe)
      }
    }

    other = joined(rows, start, split, cost, describe)
    if not other.is_consistent or other.description != best.description { is_consistent = false }

    // A tie goes to the later split, so that a fold from the left is kept if nothing beats it.
    if other.cost <= best.cost { best = other }
  }

  best.is_consistent = is_consistent
  best
}

fn joined<D: Owned>(
  rows: [List<Best<D>>],
  start: Size,
  split: Size,
  cost: pure fn(D, D) -> Int,
  describe: pure fn(D, D) -> D,
) -> Best<D> {
  left = rows[split][start]
  right = rows[rows.size - 1 - split][start + split + 1]
  Best {
    cost: left.cost + right.cost + cost(left.description, right.description),
    description: describe(left.description, right.description),
    split,
    is_consistent: left.is_consistent and right.is_consistent,
  }
}

// Follows the splits down from the whole list, and returns each step after those that it needs.
fn chosen_steps<D: Owned>(rows: [List<Best<D>>]) -> List<Step> {
  var steps = List<Step>(), runs: List<(Int, Int)> = [(0, rows.size - 1)]
  while runs.pop() is some((start, extra)) {
    if extra == 0 { continue }
    split = rows[extra][start].split
    steps.push(Step { left: start, right: start + split + 1 })
    runs.push((start, split))
    runs.push((start + split + 1, extra - 1 - split))
  }

  steps.reverse()
  steps
}
