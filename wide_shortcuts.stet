// Wide groupings that take O(n log n) time to make, for when there are too many pieces to search.

import ./costs { total_size }
import ./shortcuts { all_guesses }
import ./steps { Step }
import ./wide_costs { priced, total_cost }
import ./wide_steps { Inputs }

pub data Guess { steps: List<Inputs>, cost: i128 }

// Returns the cheaper of working in passes, which suits pieces of about the same size, and the
// shortcut that `plan` takes, with its steps widened.
pub fn best_guess(sizes: [Int], width: Int) -> Guess {
  require sizes.size > width >= 2

  passes = guess_of(in_passes(sizes.size, width), sizes)
  wide = guess_of(widened(best_pairs(sizes), sizes, width), sizes)
  if wide.cost < passes.cost { wide } else { passes }
}

fn guess_of(take steps: List<Inputs>, sizes: [Int]) -> Guess {
  cost = total_cost(priced(steps, sizes))
  Guess { steps, cost }
}

// Each pass combines batches of `width` from the left, and carries over a batch of one.
fn in_passes(count: Size, width: Int) -> List<Inputs> {
  var slots = List.filled_by(count, slot => Size(slot)), steps = List<Inputs>()
  while slots.size > 1 {
    var results = List<Size>()
    for batch in slots.chunks(width) {
      if batch.size > 1 { steps.push(copy batch) }
      results.push(batch[0])
    }

    slots = results
  }

  steps
}

// The grouping that `plan` gives a long list, with the sum as both predictions.
fn best_pairs(sizes: [Int]) -> List<Step> {
  var guesses = all_guesses(sizes.map(size => i128(size)), (a, b) => a + b, (a, b) => a + b)
  best = guesses.find_min_by(guess => total_size(guess, sizes)) else panic("there are four guesses")
  guesses.swap_remove(best)
}

// The result of the step at position `at`.
type Made { size: i128, at: Size }

fn is_larger(a: Made, b: Made) -> Bool { (a.size, a.at) > (b.size, b.at) }

// Working down from the last step, each takes over the inputs of its largest input until it's full.
// That input is then never made, and nothing else changes, so the cost can only go down.
fn widened(pairs: [Step], sizes: [Int], width: Int) -> List<Inputs> {
  var results = List<Made?>.filled(sizes.size, none), sides = List<[Made?; 2]>()
  var slots = sizes.map(size => i128(size))
  for at, pair in pairs {
    sides.push([results[pair.left], results[pair.right]])
    slots[pair.left] += slots[pair.right]
    results[pair.left] = Made { size: slots[pair.left], at }
  }

  var steps = List<Inputs>(), pending: List<Made> = [results[0] else panic("there are two pieces")]
  while pending.pop() is some(made) {
    var inputs: List<Size> = [pairs[made.at].left], unopened = Heap<Made>()
    unopened.push(made, is_larger)
    while inputs.size < width and unopened.pop(is_larger) is some(largest) {
      inputs.push(pairs[largest.at].right)
      for side in sides[largest.at] {
        if side is some(input) { unopened.push(input, is_larger) }
      }
    }

    inputs.sort()
    steps.push(inputs)
    pending.extend(unopened.unordered())
  }

  steps.reverse()
  steps
}
