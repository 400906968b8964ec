// What lies behind the planning calls: choosing a method, and checking the steps that it proposes
// before they become a plan. Nothing here is public.

part of foldplan

// `if_agreed` is the plan's method if the full search is made, and `==` finds that each run has the
// same description in every grouping.
fn plan_in_order<D: Owned + Copy + Equal>(
  descriptions: [D],
  cost: pure fn(D, D) -> Int,
  describe: pure fn(D, D) -> D,
  search_limit: Size,
  if_agreed: Method,
) -> Plan {
  require if_agreed != :smallest_first

  if descriptions.size > search_limit {
    guess = shortcuts.best_guess(descriptions, cost, describe)
    return plan_of(guess, :shortcut_for_many_pieces, descriptions, cost, describe)
  }

  found = search.cheapest(descriptions, cost, describe)
  if found.is_consistent {
    return plan_of(found.proposal, if_agreed, descriptions, cost, describe)
  }

  guess = shortcuts.best_guess(descriptions, cost, describe)
  chosen = if guess.cost < found.proposal.cost { guess } else { found.proposal }
  plan_of(chosen, :shortcut_for_varying_descriptions, descriptions, cost, describe)
}

// Schedules the steps that a method proposes, and checks that they keep the order and cost what
// the method said.
fn plan_of<D: Owned + Copy>(
  proposal: Proposal<Step>,
  method: Method,
  descriptions: [D],
  cost: pure fn(D, D) -> Int,
  describe: pure fn(D, D) -> D,
) -> Plan {
  require method != :smallest_first

  piece_count = descriptions.size
  ordered = schedule.fewest_held(proposal.steps, piece_count)
  if not steps.keeps_order(ordered, piece_count) { panic("the steps reorder the pieces") }

  total = costs.total_cost(ordered, descriptions, cost, describe)
  if total != proposal.cost { panic("the steps don't cost what the method found") }

  proof costs.steps_cost_as_a_grouping(ordered, descriptions, cost, describe)
  Plan { piece_count, steps: ordered, cost: total, method }
}

// Schedules the steps that a method proposes, and checks that they're allowed and cost what the
// method said.
fn wide_plan_of(
  proposal: Proposal<wide_steps.Inputs>,
  method: Method,
  sizes: [Int],
  width: Int,
) -> WidePlan {
  require width >= 2

  piece_count = sizes.size
  ordered = wide_costs.priced(wide_schedule.fewest_held(proposal.steps, piece_count), sizes)
  if ordered.size != proposal.steps.size { panic("the schedule lost or added a step") }
  if not wide_steps.fit_width(ordered, width) { panic("a step is too wide or out of order") }

  pairs = wide_steps.split_into_pairs(ordered)
  if not steps.uses_each_once(pairs, piece_count) { panic("the steps drop or repeat a piece") }
  if method != :smallest_first and not steps.keeps_order(pairs, piece_count) {
    panic("the steps reorder the pieces")
  }

  total = wide_costs.total_cost(ordered)
  if total != proposal.cost { panic("the steps don't cost what the method found") }

  proof if piece_count > 0 { wide_costs.steps_make_a_tree(ordered, sizes, width) }
  WidePlan { piece_count, width, steps: ordered, cost: total, method }
}
