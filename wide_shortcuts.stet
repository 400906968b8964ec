// Wide groupings that take O(n log n) time to make, for when there are too many pieces to search.

import ./proposals { Proposal }
import ./shortcuts { best_guess_for_sizes }
import ./wide_costs { priced, total_cost }
import ./wide_steps { Inputs }

// Returns the best of two ways to work in passes, which suit pieces of about the same size, and the
// shortcut that `plan` takes, with its steps widened.
pub fn best_guess(sizes: [Int], width: Int) -> Proposal<Inputs> {
  require sizes.size > width >= 2

  var best = proposal_of(in_passes(slots_in(0, sizes.size), width), sizes)
  best = better_of(best, proposal_of(widened_pairs(sizes, width), sizes))
  better_of(best, proposal_of(short_pass_first(sizes, width), sizes))
}

fn better_of(take first: Proposal<Inputs>, take second: Proposal<Inputs>) -> Proposal<Inputs> {
  if (second.cost, second.steps.size) < (first.cost, first.steps.size) { second } else { first }
}

fn proposal_of(take steps: List<Inputs>, sizes: [Int]) -> Proposal<Inputs> {
  cost = total_cost(priced(steps, sizes))
  Proposal { steps, cost }
}

fn slots_in(start: Size, end: Size) -> List<Size> {
  List.filled_by(end - start, at => Size(start + at))
}

// Adds steps that combine batches of `width` from the left, and returns the slots that are still
// full. A batch of one is carried over.
fn make_pass(slots: [Size], width: Int, edit steps: List<Inputs>) -> List<Size> {
  var results = List<Size>()
  for batch in slots.chunks(width) {
    if batch.size > 1 { steps.push(copy batch) }
    results.push(batch[0])
  }

  results
}

fn in_passes(take slots: List<Size>, width: Int) -> List<Inputs> {
  var steps = List<Inputs>()
  while slots.size > 1 { slots = make_pass(slots, width, edit steps) }
  steps
}

// A first pass combines just enough pieces to leave a power of the width, so that every later step
// is full. Those pieces are copied once more than the rest, so it takes the smallest stretch.
fn short_pass_first(sizes: [Int], width: Int) -> List<Inputs> {
  count = sizes.size
  var power = 1
  while power < count.ceil_div(width) { power *= width }

  // A step leaves one result in place of up to `width` pieces.
  excess = count - power
  length = excess + excess.ceil_div(width - 1)
  start = smallest_stretch(sizes, length)

  var steps = List<Inputs>()
  results = make_pass(slots_in(start, start + length), width, edit steps)
  steps + in_passes(slots_in(0, start) + results + slots_in(start + length, count), width)
}

// Returns where the first stretch of this many pieces with the smallest total size starts.
fn smallest_stretch(sizes: [Int], length: Size) -> Size {
  var total = sizes[..length].sum(size => i128(size))
  var best = 0, least = total
  for start in 1..=sizes.size - length {
    total += i128(sizes[start + length - 1]) - sizes[start - 1]
    if total < least { (best, least) = (start, total) }
  }

  best
}

// The result of the step at position `at`.
type Made { size: i128, at: Size }

fn is_larger(a: Made, b: Made) -> Bool { (a.size, a.at) > (b.size, b.at) }

// Widens the shortcut that `plan` takes. Working down from the last step, each takes over the
// inputs of its largest input until it's full. That input is then never made, and nothing else
// changes, so the cost can only go down.
fn widened_pairs(sizes: [Int], width: Int) -> List<Inputs> {
  pairs = best_guess_for_sizes(sizes).steps
  var results = List<Made?>.filled(sizes.size, none), sides = List<[Made?; 2]>()
  var slots = sizes.map(size => i128(size))
  for at, pair in pairs {
    sides.push([results[pair.left], results[pair.right]])
    slots[pair.left] += slots[pair.right]
    results[pair.left] = Made { size: slots[pair.left], at }
  }

  var steps = List<Inputs>(), pending: List<Made> = [results[0] else panic("there are two pieces")]
  while pending.pop() is some(made) {
    var inputs: List<Size> = [pairs[made.at].left], unopened = Heap<Made>()
    unopened.push(made, is_larger)
    while inputs.size < width and unopened.pop(is_larger) is some(largest) {
      inputs.push(pairs[largest.at].right)
      for side in sides[largest.at] {
        if side is some(input) { unopened.push(input, is_larger) }
      }
    }

    inputs.sort()
    steps.push(inputs)
    pending.extend(unopened.unordered())
  }

  steps.reverse()
  steps
}
