import random
import ./wide_costs { priced }
import ./wide_steps { grouping_text }
import ./tests/models { fewest_held_by_any_order }

fn unpriced(take steps: List<Inputs>, piece_count: Size) -> List<WideStep> {
  priced(steps, List.filled(piece_count, 0))
}

// Adds the steps of a random grouping, whose pieces start at `next`, and returns its slot.
fn add_grouping(
  edit steps: List<Inputs>,
  edit next: Size,
  count: Int,
  edit rng: random.Rng,
) -> Size {
  if count == 0 {
    next += 1
    return next - 1
  }

  var shares = List.filled(2 + rng.below(3), 0)
  for _ in 1..count { shares[rng.below(shares.size)] += 1 }
  inputs = shares.map(share => add_grouping(edit steps, edit next, share, edit rng))
  steps.push(inputs)
  inputs[0]
}

test "no order of the same steps holds fewer results" (seed: u32) {
  var rng = random.new(seed), steps = List<Inputs>(), count: Size = 0
  step_count = rng.below(15)
  _ = add_grouping(edit steps, edit count, step_count, edit rng)
  given = unpriced(steps, count)
  ordered = unpriced(fewest_held(steps, count), count)
  expect most_held(ordered, count) == fewest_held_by_any_order(steps)
  expect grouping_text(ordered, count) == grouping_text(given, count)
}

// Adds a step whose inputs are `count` results, each made from two pieces.
fn add_fan(edit steps: List<Inputs>, start: Size, count: Size) {
  slots = List.filled_by(count, at => Size(start + 2 * at))
  for slot in slots { steps.push([slot, slot + 1]) }
  steps.push(slots)
}

test "the harder side goes first, however many results it holds" {
  var steps = List<Inputs>()
  add_fan(edit steps, 0, 300)
  add_fan(edit steps, 600, 301)
  steps.push([0, 600])
  expect most_held(unpriced(steps, 1202), 1202) == 303
  expect most_held(unpriced(fewest_held(steps, 1202), 1202), 1202) == 302
}

test "a side is harder if two of its inputs tie for the hardest" {
  // Each fan of three needs 4, so the right side needs 5, and would need 6 after the left.
  var steps = List<Inputs>()
  for start in [0, 6, 12] { add_fan(edit steps, start, 3) }
  steps.push([6, 12])
  steps.push([0, 6])
  expect most_held(unpriced(fewest_held(steps, 18), 18), 18) == 5
}
