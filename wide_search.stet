// Finds the cheapest grouping of neighbors whose steps have at most `width` inputs, by dynamic
// programming, in O(n^3 log width) time.
//
// A step's inputs are a run of pieces that has been cut down to at most `width` values. Adding
// those values one at a time would take a table for each count up to the width. But a run of at
// most a + b values is one of at most a beside one of at most b, so the counts can double instead.
// Each count that gets a table is a tier.

import ./proposals { Proposal }
import ./wide_laws {
  Tree, all_cost, all_fit, all_sizes, all_steps, cost_of, is_allowed, list_of_one, lists_join,
  none_is_better, none_is_negative, step_count, steps_match_pieces, tree_steps_match_pieces,
}
import ./wide_steps { Inputs }

part proofs/wide_search

// A score is a cost times the number of pieces, plus a number of steps. There are fewer steps than
// pieces, so a lower score is a lower cost, or the same cost in fewer steps.
type Score = i128

// layer[tier][start] is the least score for cutting the run at `start` down to that tier's count.
// The runs in layers[extra] have extra + 1 pieces.
type Layer = List<List<Score>>

// Of the groupings that cost the least, it returns one with the fewest steps.
pub fn cheapest(sizes: [Int], width: Int) -> Proposal<Inputs> {
  require width >= 2, every size in sizes { size >= 0 }
  claim none_is_better(result.cost, result.steps.size, sizes, width, :in_order)

  count = sizes.size
  proof last_step_is_needed(sizes, width)
  if count < 2 { return Proposal { steps: [], cost: 0 } }

  // Every plan ends with a step that costs this much.
  var totals = sizes.map(size => i128(size))
  if count <= width {
    return Proposal { steps: [List.filled_by(count, slot => Size(slot))], cost: totals.sum() }
  }

  tiers = tiers_up_to(width)
  var layers = List<Layer>()
  layers.push(List.filled(tiers.size, List.filled(count, Score(0))))
  proof first_layer_is_sound(layers[0], tiers, sizes, width)
  for extra in 1..count {
    invariant layers.size == extra and is_table(layers, tiers, sizes, width)
    invariant are_totals(totals, extra - 1, sizes)

    totals = List.filled_by(count - extra, start => totals[start] + sizes[start + extra])
    layer = next_layer(layers, tiers, totals, count)
    proof layer_is_sound(layer, layers, tiers, totals, sizes, width)
    layers.push(layer)
  }

  least = layers[count - 1][0][0]
  found = Proposal { steps: chosen_steps(layers, tiers), cost: least / count }
  if found.steps.size != least % count { panic("the steps aren't as few as the search found") }

  proof whole_is_best(found.cost, found.steps.size, layers, tiers, sizes, width)
  found
}

// Returns counts from 1 to `width`, each of which is one more than the last or twice as much.
fn tiers_up_to(width: Int) -> List<Int> {
  require width >= 1
  claim are_tiers(result, 1, width)

  var tiers: List<Int> = [width], count = width
  while count > 1 {
    count = if count % 2 == 0 { count / 2 } else { count - 1 }
    tiers.insert(0, count)
  }

  tiers
}

// A tier's count is that of the tier before it plus that of this one.
fn right_tier(tiers: [Int], tier: Size) -> Size {
  if tiers[tier] % 2 == 0 { tier - 1 } else { 0 }
}

// Scores the runs that are one piece longer than those in the last layer. `totals` has their sizes.
fn next_layer(layers: [Layer], tiers: [Int], totals: [i128], piece_count: Size) -> Layer {
  require tiers.size >= 2
  claim follows(result, layers, tiers, totals, piece_count)

  var layer: Layer = [[]]
  for tier in 1..tiers.size { layer.push(best_splits(layers, tiers, tier, totals.size)) }

  // One more step takes a run from the top tier down to a single value.
  layer[0] = List.filled_by(totals.size, start => {
    layer[tiers.size - 1][start] + totals[start] * piece_count + 1
  })

  layer
}

// Tries each split of each run. The runs are in the inner loop so that it reads memory in order.
fn best_splits(layers: [Layer], tiers: [Int], tier: Size, run_count: Size) -> List<Score> {
  require 0 < tier < tiers.size
  claim is_best_row(result, run_count, layers, tiers, tier)

  var best = List.filled(run_count, Score.max_value())
  for split in 0..layers.size {
    // No split that has been tried beats the score that's kept for its run.
    invariant every at in 0..run_count { beats_splits(best[at], split, layers, tiers, tier, at) }

    lefts = layers[split][tier - 1]
    rights = layers[layers.size - 1 - split][right_tier(tiers, tier)]
    for start in 0..run_count {
      best[start] = min(best[start], lefts[start] + rights[start + split + 1])
    }
  }

  best
}

// The pieces start..=start + extra, cut down to a tier's count.
type Run { start: Size, extra: Size, tier: Size }

fn Run.score(self, layers: [Layer]) -> Score { layers[@extra][@tier][@start] }

// Finds the split that gave a run its score. A tie goes to the later split.
fn Run.sides(self, layers: [Layer], tiers: [Int]) -> (Run, Run) {
  for split in reverse 0..@extra {
    left = Run { start: @start, extra: split, tier: @tier - 1 }
    right = Run {
      start: @start + split + 1,
      extra: @extra - 1 - split,
      tier: right_tier(tiers, @tier),
    }

    if left.score(layers) + right.score(layers) == @score(layers) { return (left, right) }
  }

  panic("some split gave the run its score")
}

// Follows the splits down from the whole list, and returns each step after those that it needs.
fn chosen_steps(layers: [Layer], tiers: [Int]) -> List<Inputs> {
  var steps = List<Inputs>()
  var results: List<Run> = [Run { start: 0, extra: layers.size - 1, tier: 0 }]
  while results.pop() is some(made) {
    var inputs = List<Size>(), runs: List<Run> = [Run { ..made, tier: tiers.size - 1 }]
    while runs.pop() is some(run) {
      if run.extra > 0 and run.tier > 0 {
        (left, right) = run.sides(layers, tiers)
        runs.push(right)
        runs.push(left)
      } else {
        inputs.push(run.start)
        if run.extra > 0 { results.push(run) }
      }
    }

    steps.push(inputs)
  }

  steps.reverse()
  steps
}
