// Makes and runs wide plans for the largest lists that they're meant for, gives them new sizes, and
// prints how long each took.
import foldplan { WidePlan }
import random
import ./large_helpers { check_whole, joined, spans_for, timed }

fn random_sizes(count: Size) -> List<Int> {
  var rng = random.new(1)
  List.filled_by(count, _ => 1 + rng.below(1 << rng.below(20)))
}

fn checked(title: Str, is_exact: Bool, make: fn() -> WidePlan) -> WidePlan {
  plan = timed(title, make)
  if plan.is_exact() != is_exact { panic("the plan has the wrong label") }
  if plan.grouping().count("(") != plan.steps.size { panic("the grouping is incomplete") }
  plan
}

fn in_order(title: Str, is_exact: Bool, sizes: [Int], width: Int) -> WidePlan {
  plan = checked("{title} in order, width {width}", is_exact, () => {
    foldplan.plan_wide(sizes, width) catch _ { panic("the input is valid") }
  })

  whole = plan.run(spans_for(sizes.size), spans => {
    if not 2 <= spans.size <= width { panic("a step has the wrong number of inputs") }
    joined(spans)
  })

  check_whole(whole, sizes.size)
  plan
}

fn in_any_order(title: Str, sizes: [Int], width: Int) -> WidePlan {
  plan = checked("{title} in any order, width {width}", true, () => {
    foldplan.plan_wide_in_any_order(sizes, width) catch _ { panic("the input is valid") }
  })

  pieces = sizes.map(size => i128(size))
  var spent: i128 = 0
  total = plan.run(pieces, inputs => {
    spent += inputs.sum()
    inputs.sum()
  })

  if total != pieces.sum() or spent != plan.cost { panic("the run didn't go as planned") }
  plan
}

// Gives a plan new sizes, and expects a run to spend what each of its steps then costs.
fn updated(plan: WidePlan, sizes: [Int]) -> WidePlan {
  fresh = timed("  with new sizes", () => plan.with_sizes(sizes))

  var done = 0
  _ = fresh.run(sizes.map(size => i128(size)), inputs => {
    step = fresh.steps[done]
    if step.inputs != plan.steps[done].inputs { panic("a step changed") }
    if step.cost != inputs.sum() { panic("a step has the wrong cost") }
    done += 1
    step.cost
  })

  fresh
}

// Returns the costs in order and in any order.
fn both_costs(title: Str, is_exact: Bool, sizes: [Int], width: Int) -> (i128, i128) {
  fixed = in_order(title, is_exact, sizes, width)
  free = in_any_order(title, sizes, width)
  if free.cost > fixed.cost { panic("a free order cost more than a fixed one") }

  backward = sizes.reversed()
  _ = updated(fixed, backward)
  moved = updated(free, backward)
  if moved.is_exact() != (moved.cost == free.cost) { panic("the new sizes gave the wrong label") }
  (fixed.cost, free.cost)
}

fn main() {
  // A width of 479 gives the search as many tables as any below 500.
  for width in [2, 16, 479] {
    _ = both_costs("500 files", true, random_sizes(foldplan.default_search_limit), width)
  }

  sizes = random_sizes(1_000_000)
  for width in [2, 16, 999_999, 1_000_000] {
    _ = both_costs("a million files", width == sizes.size, sizes, width)
  }

  // All these ties make the shortcut as deep as it's long.
  _ = both_costs("a million empty files", false, List.filled(1_000_000, 0), 3)

  for size in [1, Int.max_value()] {
    least = i128(size) * 3_000_000
    costs = both_costs("a million of size {size}", false, List.filled(1_000_000, size), 100)
    if costs != (least, least) { panic("three passes are the cheapest") }
  }

  ones = List.filled(1_000_000, 1)
  for (width, cost, step_count) in [(256, 2_938_129, 3922), (100, 3_000_000, 10_101)] {
    plan = in_order("a million of size 1", false, ones, width)
    if plan.cost != cost or plan.steps.size != step_count { panic("the shortcut is a poor one") }
  }

  for plan in [foldplan.plan_wide(ones, 100), foldplan.plan_wide_in_any_order(ones, 100)] {
    tripled = updated(plan, List.filled(1_000_000, 3))
    if tripled.cost != 9_000_000 { panic("each of three passes costs 3,000,000") }
    if tripled.is_exact() != plan.is_exact() { panic("tripling every size changed the label") }
  }
}
