// Slow models of what the wide calls promise, which share no code with the package.

import foldplan { WidePlan, WideStep }
import random

// A plan's cost and then its number of steps, so that a better plan's is less.
pub type Effort = (i128, Int)

pub fn effort_of(plan: WidePlan) -> Effort { (plan.cost, plan.steps.size) }

pub fn inputs_of(steps: [WideStep]) -> List<List<Size>> { steps.map(step => step.inputs) }

pub fn total_of(sizes: [Int]) -> i128 { sizes.sum(size => i128(size)) }

// Each list has its own scale, from all ties and zeros up to totals that outgrow an Int.
pub fn mixed_sizes(edit rng: random.Rng, count: Size) -> List<Int> {
  bits = [1, 2, 4, 10, 30, 62][rng.below(6)]
  is_skewed = rng.below(2) == 0
  List.filled_by(count, _ => rng.below(1 << if is_skewed { rng.below(bits + 1) } else { bits }))
}

// Follows the steps by hand, and expects each to be allowed and to cost what it says.
pub fn expect_sound(plan: WidePlan, sizes: [Int], width: Int) {
  var slots = List.filled_by(sizes.size, piece => some(("{piece}", i128(sizes[piece]))))
  var spent: i128 = 0
  for step in plan.steps {
    expect 2 <= step.inputs.size <= width and step.inputs.is_sorted()
    inputs = step.inputs.map(slot => slots[slot].take() else panic("an input is missing"))
    size = inputs.sum(input => input.1)
    expect step.cost == size
    spent += size
    slots[step.inputs[0]] = ("({inputs.map(input => input.0).join(" ")})", size)
  }

  expect plan.cost == spent and plan.piece_count == sizes.size and plan.width == width
  expect every slot in 1..sizes.size { slots[slot] is none }
  expect sizes.is_empty() or slots[0] == (plan.grouping(), total_of(sizes))
}

// Expects a run to make one call for each step, in the plan's order, with that step's inputs.
pub fn expect_run_follows_steps(plan: WidePlan) {
  var slots = List.filled_by(plan.piece_count, piece => "{piece}"), calls = 0
  answer = plan.run(copy slots, values => {
    inputs = plan.steps[calls].inputs
    expect values == inputs.map(slot => slots[slot]) and 2 <= values.size <= plan.width
    calls += 1
    slots[inputs[0]] = "({values.join(" ")})"
    slots[inputs[0]]
  })

  expect calls == plan.steps.size
  expect answer == if plan.piece_count == 0 { none } else { plan.grouping() }
}

// Tries every set of inputs at every step.
pub fn least_in_any_order(sizes: [Int], width: Int) -> Effort {
  var efforts = List<Effort>()
  for chosen in 0..1 << sizes.size {
    var size = 0, rest = List<Int>()
    for at in 0..sizes.size {
      if (chosen >> at) & 1 == 1 { size += sizes[at] } else { rest.push(sizes[at]) }
    }

    if not 2 <= sizes.size - rest.size <= width { continue }
    (cost, steps) = least_in_any_order(rest + [size], width)
    efforts.push((cost + size, steps + 1))
  }

  efforts.min() else (0, 0)
}

// Tries every run of neighbors at every step.
pub fn least_in_order(sizes: [Int], width: Int) -> Effort {
  var efforts = List<Effort>()
  for start in 0..sizes.size {
    for end in start + 2..=min(start + width, sizes.size) {
      size = sizes[start..end].sum()
      (cost, steps) = least_in_order(sizes[..start].list() + [size] + sizes[end..].list(), width)
      efforts.push((cost + size, steps + 1))
    }
  }

  efforts.min() else (0, 0)
}

// The textbook search, for longer lists. It adds a step's inputs one at a time.
pub fn least_by_textbook(sizes: [Int], width: Int) -> Effort {
  // least[(start, end, count)] is for making exactly `count` values of the pieces start..end.
  var least = Map<(Int, Int, Int), Effort>()
  for start in reverse 0..sizes.size {
    least[(start, start + 1, 1)] = (0, 0)
    for end in start + 2..=sizes.size {
      var wholes = List<Effort>()
      for count in 2..=min(width, end - start) {
        var efforts = List<Effort>()
        for cut in start + count - 1..end {
          (first, last) = (least[(start, cut, count - 1)], least[(cut, end, 1)])
          efforts.push((first.0 + last.0, first.1 + last.1))
        }

        (cost, steps) = efforts.min() else panic("there's a cut")
        least[(start, end, count)] = (cost, steps)
        wholes.push((cost + total_of(sizes[start..end]), steps + 1))
      }

      least[(start, end, 1)] = wholes.min() else panic("there's a count")
    }
  }

  if sizes.is_empty() { (0, 0) } else { least[(0, sizes.size, 1)] }
}

// Each pass combines batches of `width` from the left, and a batch of one is free.
pub fn cost_in_passes(sizes: [Int], width: Int) -> i128 {
  var piles = sizes.map(size => i128(size)), cost: i128 = 0
  while piles.size > 1 {
    cost += piles.sum()
    if piles.size % width == 1 { cost -= piles[piles.size - 1] }
    piles = piles.chunks(width).map(batch => batch.sum())
  }

  cost
}

// A short first pass, over any one stretch, leaves a power of the width. Full passes do the rest.
pub fn effort_after_short_pass(sizes: [Int], width: Int) -> Effort {
  require sizes.size > width

  var power = 1
  while power * width < sizes.size { power *= width }

  // The shortest stretch whose batches leave that many has the fewest steps.
  var length = 2
  while sizes.size - length + length.ceil_div(width) > power { length += 1 }

  efforts = List.filled_by(sizes.size - length + 1, start => {
    batches = sizes[start..start + length].chunks(width).map(batch => batch.map(i128).sum())
    var piles = sizes[..start].map(i128) + batches + sizes[start + length..].map(i128)
    expect piles.size == power

    var cost = batches.sum(), steps = Int(batches.size)
    while piles.size > 1 {
      piles = piles.chunks(width).map(batch => batch.sum())
      cost += piles.sum()
      steps += piles.size
    }

    (cost, steps)
  })

  efforts.min() else panic("there's a stretch")
}
