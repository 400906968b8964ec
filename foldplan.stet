// Plans which neighbors to combine first when folding a list of differently sized pieces, and then
// runs the plan with the caller's own combining function.
//
// This file has the five planning calls. The plans that they return are in plan.stet and
// wide_plan.stet, and their failures are in failures.stet.

pub module

import ./costs
import ./laws
import ./proposals { Proposal }
import ./schedule
import ./search
import ./shortcuts
import ./smallest_first
import ./steps
import ./wide_costs
import ./wide_laws
import ./wide_schedule
import ./wide_search
import ./wide_shortcuts
import ./wide_steps

part failures, plan, planning, wide_plan

// A full search of 500 pieces calls each prediction about 21 million times, so lower the limit if
// descriptions grow. `Size.largest()` means no limit.
pub const default_search_limit = 500

// How a plan's steps were chosen. Only :smallest_first, from the calls for any order, may reorder
// the pieces. To learn whether a plan is exact, ask the plan.
pub type Method =
  | full_search
  | smallest_first
  | shortcut_for_many_pieces
  | shortcut_for_varying_descriptions
  | shortcut_for_unreliable_equality

// This is private because new sizes can beat a plan that was the best when it was made.
table finds_the_best(method: Method) -> Bool {
  :full_search                       => true
  :smallest_first                    => true
  :shortcut_for_many_pieces          => false
  :shortcut_for_varying_descriptions => false
  :shortcut_for_unreliable_equality  => false
}

// Finds the cheapest grouping of neighbors, and keeps the pieces in their order. It takes one
// description for each piece. Given the descriptions of two neighbors, `cost` predicts what
// combining them costs, and `describe` predicts the description of the result.
//
// Both are also asked about groupings that aren't chosen, so cap a cost that could overflow.
//
// A description has to be a Key, since the search takes equal descriptions to be the same. For one
// that holds a Set, a Map, a float or a type with its own `equals`, call `plan_inexact`.
//
// The search takes cubic time and quadratic memory, so a list of more than `search_limit` pieces
// gets a shortcut. So does one in which a run's description depends on how the run is grouped.
pub fn plan<D: Owned + Copy + Key>(
  descriptions: [D],
  cost: pure fn(D, D) -> Int,
  describe: pure fn(D, D) -> D,
  search_limit: Size = default_search_limit,
) -> Plan {
  claim result.piece_count == descriptions.size and result.method != :smallest_first
  claim steps.is_in_order(result.steps, descriptions.size)
  claim result.cost == costs.predicted_cost(result.steps, descriptions, cost, describe)
  claim descriptions.is_empty()
    or laws.is_cost_of_a_grouping(result.cost, descriptions, cost, describe)
  claim if result.is_exact() {
    laws.none_is_cheaper(result.cost, descriptions, cost, describe)
  }

  claim (result.method == :shortcut_for_many_pieces) == (descriptions.size > search_limit)
  claim result.is_exact()
    == (descriptions.size <= search_limit and laws.descriptions_agree(descriptions, describe))

  // Planning never makes the work dearer, even by a shortcut.
  claim result.cost <= laws.unplanned_cost(descriptions, cost, describe)

  (proposal, method) = propose_in_order(descriptions, cost, describe, search_limit)
  checked_plan(proposal, method, descriptions, cost, describe)
}

// Plans as `plan` does, but also takes descriptions in which `==` can miss a difference, such as
// the order of a Set. A prediction might read that, so the plan never says that it's exact.
pub fn plan_inexact<D: Owned + Copy + Equal>(
  descriptions: [D],
  cost: pure fn(D, D) -> Int,
  describe: pure fn(D, D) -> D,
  search_limit: Size = default_search_limit,
) -> Plan {
  claim result.piece_count == descriptions.size and result.method != :smallest_first
  claim steps.is_in_order(result.steps, descriptions.size)
  claim result.cost == costs.predicted_cost(result.steps, descriptions, cost, describe)
  claim descriptions.is_empty()
    or laws.is_cost_of_a_grouping(result.cost, descriptions, cost, describe)

  claim not result.is_exact()
  claim (result.method == :shortcut_for_many_pieces) == (descriptions.size > search_limit)
  claim result.cost <= laws.unplanned_cost(descriptions, cost, describe)

  (proposal, method) = propose_in_order(descriptions, cost, describe, search_limit)
  if not finds_the_best(method) {
    return checked_plan(proposal, method, descriptions, cost, describe)
  }

  // A difference that `==` missed can mislead the search into doing worse than no plan at all.
  safer = cheaper_of(proposal, shortcuts.left_fold(descriptions, cost, describe))
  checked_plan(safer, :shortcut_for_unreliable_equality, descriptions, cost, describe)
}

// Finds the cheapest plan, in O(n log n) time, when a step costs the sum of its two sizes and its
// result has that size. Calling this gives permission to reorder the pieces, so run the plan only
// with a function that's commutative as well as associative, such as a merge of sorted lists.
pub fn plan_in_any_order(sizes: [Int]) -> Plan fails NegativeSize {
  claim fails == sizes.any(size => size < 0)
  claim if succeeds { result.piece_count == sizes.size }
  claim if succeeds { result.method == :smallest_first and result.is_exact() }
  claim if succeeds { steps.is_complete(result.steps, sizes.size) }
  claim if succeeds { result.cost == costs.size_cost(result.steps, sizes) }
  claim if succeeds {
    sizes.is_empty() or laws.is_cost_of_a_merging(result.cost, sizes)
  }

  claim if succeeds { laws.no_merging_is_cheaper(result.cost, sizes) }

  check_sizes(sizes)
  checked_plan_in_any_order(smallest_first.cheapest(sizes), sizes)
}

// Finds the cheapest grouping of neighbors whose steps have at most `width` inputs, and keeps the
// pieces in their order. A step costs the total size of its inputs, and its result has that size.
// Of the plans that cost the least, it gives one with the fewest steps.
//
// The search takes cubic time and quadratic memory, so a list of more than `search_limit` pieces
// gets a shortcut, unless it fits in one step.
pub fn plan_wide(sizes: [Int], width: Int, search_limit: Size = default_search_limit) -> WidePlan
    fails WidthTooSmall | NegativeSize {
  claim if width < 2 {
    fails WidthTooSmall
  } else if sizes.any(size => size < 0) {
    fails NegativeSize
  } else {
    succeeds
  }

  claim if succeeds { is_plan_for(result, sizes, width, :in_order) }
  claim if succeeds and result.is_exact() {
    wide_laws.none_is_better(result.cost, result.steps.size, sizes, width, :in_order)
  }

  claim if succeeds {
    result.is_exact() == (sizes.size <= search_limit or sizes.size <= width)
  }

  claim if succeeds {
    result.method == if result.is_exact() { :full_search } else { :shortcut_for_many_pieces }
  }

  check_width_and_sizes(width, sizes)

  if sizes.size <= max(search_limit, width) { return exact_wide_plan(:full_search, sizes, width) }
  guess = wide_shortcuts.best_guess(sizes, width)
  checked_wide_plan(guess, :shortcut_for_many_pieces, sizes, width)
}

// Plans as `plan_wide` does, but in any order, and always exactly, in O(n log n) time. Calling this
// gives permission to reorder the pieces, so run the plan only with an operation that's commutative
// as well as associative.
pub fn plan_wide_in_any_order(sizes: [Int], width: Int) -> WidePlan
    fails WidthTooSmall | NegativeSize {
  claim if width < 2 {
    fails WidthTooSmall
  } else if sizes.any(size => size < 0) {
    fails NegativeSize
  } else {
    succeeds
  }

  claim if succeeds { is_plan_for(result, sizes, width, :any_order) }
  claim if succeeds { result.method == :smallest_first and result.is_exact() }
  claim if succeeds {
    wide_laws.none_is_better(result.cost, result.steps.size, sizes, width, :any_order)
  }

  check_width_and_sizes(width, sizes)
  exact_wide_plan(:smallest_first, sizes, width)
}
