// What lies behind the planning calls: choosing a method, and checking the steps that it proposes
// before they become a plan. Nothing here is public.

part of foldplan

// Returns a grouping of neighbors, and the method that found it. That's :full_search just if the
// search was made, and `==` found that each run has the same description in every grouping.
fn propose_in_order<D: Owned + Copy + Equal>(
  descriptions: [D],
  cost: pure fn(D, D) -> Int,
  describe: pure fn(D, D) -> D,
  search_limit: Size,
) -> (Proposal<Step>, Method) {
  if descriptions.size > search_limit {
    return (shortcuts.best_guess(descriptions, cost, describe), :shortcut_for_many_pieces)
  }

  outcome = search.cheapest(descriptions, cost, describe)
  if outcome.is_consistent { return (outcome.proposal, :full_search) }

  guess = shortcuts.best_guess(descriptions, cost, describe)
  (cheaper_of(outcome.proposal, guess), :shortcut_for_varying_descriptions)
}

// A tie goes to the first.
fn cheaper_of(take first: Proposal<Step>, take second: Proposal<Step>) -> Proposal<Step> {
  if second.cost < first.cost { second } else { first }
}

// Schedules the steps that a method proposes, and checks that they keep the order and cost what
// the method said.
fn checked_plan<D: Owned + Copy>(
  proposal: Proposal<Step>,
  method: Method,
  descriptions: [D],
  cost: pure fn(D, D) -> Int,
  describe: pure fn(D, D) -> D,
) -> Plan {
  require method != :smallest_first

  piece_count = descriptions.size
  ordered = schedule.fewest_held(proposal.steps, piece_count)
  if not steps.keeps_order(ordered, piece_count) { panic("the steps reorder the pieces") }

  total = costs.total_cost(ordered, descriptions, cost, describe)
  if total != proposal.cost { panic("the steps don't cost what the method found") }

  proof costs.steps_cost_as_a_grouping(ordered, descriptions, cost, describe)
  Plan { piece_count, steps: ordered, cost: total, method }
}

// Does the same for smallest first, whose steps only have to use each piece once.
fn checked_plan_in_any_order(proposal: Proposal<Step>, sizes: [Int]) -> Plan {
  ordered = schedule.fewest_held(proposal.steps, sizes.size)
  if not steps.uses_each_once(ordered, sizes.size) { panic("the steps drop or repeat a piece") }

  total = costs.total_size(ordered, sizes)
  if total != proposal.cost { panic("the steps don't cost what the method found") }

  proof costs.steps_cost_as_a_merging(ordered, sizes)
  Plan { piece_count: sizes.size, steps: ordered, cost: total, method: :smallest_first }
}

// Makes the best wide plan by one of the two methods that can: in any order, or in the given one.
fn exact_wide_plan(method: Method, sizes: [Int], width: Int) -> WidePlan {
  require finds_the_best(method)

  best = if method == :smallest_first {
    smallest_first.cheapest_wide(sizes, width)
  } else {
    wide_search.cheapest(sizes, width)
  }

  checked_wide_plan(best, method, sizes, width)
}

// Schedules the steps that a method proposes, and checks that they're allowed and cost what the
// method said.
fn checked_wide_plan(
  proposal: Proposal<wide_steps.Inputs>,
  method: Method,
  sizes: [Int],
  width: Int,
) -> WidePlan {
  require width >= 2

  piece_count = sizes.size
  ordered = wide_costs.priced(wide_schedule.fewest_held(proposal.steps, piece_count), sizes)
  if ordered.size != proposal.steps.size { panic("the schedule lost or added a step") }
  if not wide_steps.fit_width(ordered, width) { panic("a step is too wide or out of order") }

  pairs = wide_steps.split_into_pairs(ordered)
  if not steps.uses_each_once(pairs, piece_count) { panic("the steps drop or repeat a piece") }
  if method != :smallest_first and not steps.keeps_order(pairs, piece_count) {
    panic("the steps reorder the pieces")
  }

  total = wide_costs.total_cost(ordered)
  if total != proposal.cost { panic("the steps don't cost what the method found") }

  proof if piece_count > 0 { wide_costs.steps_make_a_tree(ordered, sizes, width) }
  WidePlan { piece_count, width, steps: ordered, cost: total, method }
}
