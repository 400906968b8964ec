// Groupings that take O(n log n) time to make, for when a full search can't promise the cheapest.

import ./costs { is_left_fold, left_fold_is_unplanned, total_cost, total_size }
import ./laws { unplanned_cost }
import ./proposals { Proposal }
import ./steps { Step }

// Returns the cheapest of a few groupings. One is the fold from the left, so it never costs more.
pub fn best_guess<D: Owned + Copy>(
  descriptions: [D],
  cost: pure fn(D, D) -> Int,
  describe: pure fn(D, D) -> D,
) -> Proposal<Step> {
  claim result.cost <= unplanned_cost(descriptions, cost, describe)

  if descriptions.size < 2 { return Proposal { steps: [], cost: 0 } }

  guesses = all_guesses(descriptions, cost, describe)
  proof left_fold_is_unplanned(guesses[0], descriptions, cost, describe)
  cheapest_of(guesses, guess => total_cost(guess, descriptions, cost, describe))
}

// What `best_guess` gives with the sum as both predictions, even if a sum is too large for an Int.
pub fn best_guess_for_sizes(sizes: [Int]) -> Proposal<Step> {
  guesses = all_guesses(sizes.map(size => i128(size)), (a, b) => a + b, (a, b) => a + b)
  cheapest_of(guesses, guess => total_size(guess, sizes))
}

// A tie goes to the earlier guess.
fn cheapest_of(
  take guesses: List<List<Step>>,
  total_of: pure fn([Step]) -> i128,
) -> Proposal<Step> {
  totals = guesses.map(guess => total_of(guess))
  best = totals.find_min_by(total => total) else panic("there's a guess")
  Proposal { steps: guesses.swap_remove(best), cost: totals[best] }
}

// Returns the groupings to choose from. It only compares costs, so they can be of a type that's
// larger than an Int.
fn all_guesses<D: Owned + Copy, C: Plain + Ordered>(
  descriptions: [D],
  cost: pure fn(D, D) -> C,
  describe: pure fn(D, D) -> D,
) -> List<List<Step>> {
  require descriptions.size >= 2

  // Folding outward from a matrix chain's shortest side costs at most twice the least (Chandra,
  // 1975), and that side is at one of these cuts. Cheapest pairs first suits costs such as size.
  count = descriptions.size
  cuts: List<Size> = [0, cheapest_cut(descriptions, cost, describe), count]
  var guesses = cuts.map(cut => fold_outward(cut, count))
  guesses.push(cheapest_pairs_first(descriptions, cost, describe))
  guesses
}

// The grouping that a caller would use with no plan at all.
pub fn left_fold<D: Owned + Copy>(
  descriptions: [D],
  cost: pure fn(D, D) -> Int,
  describe: pure fn(D, D) -> D,
) -> Proposal<Step> {
  claim result.cost == unplanned_cost(descriptions, cost, describe)

  steps = fold_outward(0, descriptions.size)
  total = total_cost(steps, descriptions, cost, describe)
  proof if not descriptions.is_empty() {
    left_fold_is_unplanned(steps, descriptions, cost, describe)
  }

  Proposal { steps, cost: total }
}

// Folds the pieces before the cut from the right and the rest from the left, and joins the two.
fn fold_outward(cut: Size, count: Size) -> List<Step> {
  claim if cut == 0 < count { result.size == count - 1 and is_left_fold(result) }

  var steps = List<Step>()
  for right in reverse 1..cut { steps.push(Step { left: right - 1, right }) }
  for right in cut + 1..count { steps.push(Step { left: cut, right }) }
  if 0 < cut < count { steps.push(Step { left: 0, right: cut }) }
  steps
}

// Returns the cut at which joining all the pieces before it to all the rest costs least.
fn cheapest_cut<D: Owned + Copy, C: Plain + Ordered>(
  descriptions: [D],
  cost: pure fn(D, D) -> C,
  describe: pure fn(D, D) -> D,
) -> Size {
  require descriptions.size >= 2

  last = descriptions.size - 1
  var kept: List<Suffix<D>> = [Suffix { start: last, description: descriptions[last] }]
  var prefix = descriptions[0], best = 1
  var least = cost(prefix, take_suffix(edit kept, 1, descriptions, describe))
  for cut in 2..descriptions.size {
    prefix = describe(prefix, descriptions[cut - 1])
    here = cost(prefix, take_suffix(edit kept, cut, descriptions, describe))
    if here < least { (best, least) = (cut, here) }
  }

  best
}

// The description of all the pieces from `start` on, folded from the right.
type Suffix<D: Owned> { start: Size, description: D }

// More would save calls of `describe`, and take more memory.
const suffixes_per_walk = 32

// Returns the description of the suffix at `start`, which has to go up with each call. `kept` has
// some of the suffixes that are still to come, shortest first.
//
// Suffixes are made from the right but needed from the left, and keeping them all takes quadratic
// memory if descriptions grow. So a walk from the nearest one keeps just a few, evenly spaced, and
// later walks fill the gaps. Of a million, at most 128 are kept, and each is made up to 4 times.
fn take_suffix<D: Owned + Copy>(
  edit kept: List<Suffix<D>>,
  start: Size,
  descriptions: [D],
  describe: pure fn(D, D) -> D,
) -> D {
  var suffix = kept.pop() else panic("the last piece is kept until it's asked for")
  nearest = suffix.start
  gap = (nearest - start).ceil_div(suffixes_per_walk)
  for at in reverse start..nearest {
    longer = Suffix { start: at, description: describe(descriptions[at], suffix.description) }
    if (nearest - suffix.start) % gap == 0 { kept.push(suffix) }
    suffix = longer
  }

  suffix.description
}

// An offer to join the neighbors left..right and right..end. It's stale once either has changed.
type Offer<C: Plain> { cost: C, left: Size, right: Size, end: Size }

fn is_cheaper<C: Plain + Ordered>(a: Offer<C>, b: Offer<C>) -> Bool {
  (a.cost, a.left) < (b.cost, b.left)
}

// Joins whichever two neighbors are cheapest to join, until one run is left.
fn cheapest_pairs_first<D: Owned + Copy, C: Plain + Ordered>(
  descriptions: [D],
  cost: pure fn(D, D) -> C,
  describe: pure fn(D, D) -> D,
) -> List<Step> {
  count = descriptions.size

  // Slot i holds the pieces i..ends[i], and the run before it is in slot previous[i]. A slot
  // is emptied once it's used up, for the same reason as in `total_cost`.
  var slots = descriptions.map(description => some(description))
  var ends = List.filled_by(count, slot => slot + 1)
  var previous = List.filled_by(count, slot => slot - 1)
  var offers = Heap<Offer<C>>(), steps = List<Step>()
  for left in 0..count - 1 { offers.push(offer_at(left, slots, ends, cost), is_cheaper) }
  while offers.pop(is_cheaper) is some(Offer { left, right, end, .. }) {
    if ends[left] != right or ends[right] != end { continue }

    steps.push(Step { left, right })
    slots[left] = describe(held_in(slots, left), held_in(slots, right))
    slots[right] = none
    ends[left] = end
    ends[right] = right
    if left > 0 {
      offers.push(offer_at(previous[left], slots, ends, cost), is_cheaper)
    }

    if end < count {
      previous[end] = left
      offers.push(offer_at(left, slots, ends, cost), is_cheaper)
    }
  }

  steps
}

fn offer_at<D, C: Plain>(
  left: Size,
  slots: [D?],
  ends: [Int],
  cost: pure fn(D, D) -> C,
) -> Offer<C> {
  right = ends[left]
  Offer { cost: cost(held_in(slots, left), held_in(slots, right)), left, right, end: ends[right] }
}

fn held_in<D>(slots: [D?], slot: Int) -> read D { slots[slot] else panic("the slot is empty") }
