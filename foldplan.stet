// Plans which neighbors to combine first when folding a list of differently sized pieces, and then
// runs the plan with the caller's own combining function.

pub module

import ./costs
import ./laws
import ./schedule
import ./search
import ./shortcuts
import ./smallest_first
import ./steps
import ./wide_costs
import ./wide_laws
import ./wide_schedule
import ./wide_search
import ./wide_shortcuts
import ./wide_steps

// A full search of 500 pieces calls each prediction about 21 million times.
pub const default_search_limit = 500

// A step combines the values in slots `left` and `right`, and puts the result in `left`. Slot i
// starts out holding piece i, and the answer ends up in slot 0.
pub type Step = steps.Step

// How a plan's steps were chosen. Only :smallest_first, from the calls for any order, may reorder
// the pieces. To learn whether a plan is exact, ask the plan.
pub type Method =
  | full_search
  | smallest_first
  | shortcut_for_many_pieces
  | shortcut_for_varying_descriptions
  | shortcut_for_unreliable_equality

// This is private because new sizes can beat a plan that was the best when it was made.
table finds_the_best(method: Method) -> Bool {
  :full_search                       => true
  :smallest_first                    => true
  :shortcut_for_many_pieces          => false
  :shortcut_for_varying_descriptions => false
  :shortcut_for_unreliable_equality  => false
}

pub type Plan {
  pub readonly piece_count: Size,
  // In the order to run them. No other order of these steps holds fewer results at once.
  pub readonly steps: List<Step>,
  // The sum of the steps' predicted costs, which may be too large for an Int.
  pub readonly cost: i128,
  pub readonly method: Method,
}
  claim @method == :smallest_first or steps.is_in_order(@steps, @piece_count)
  claim @method != :smallest_first or steps.is_complete(@steps, @piece_count)

// A plan was given a list of pieces or sizes of another length than it was made for.
pub data WrongPieceCount { planned: Size, given: Size }

WrongPieceCount is Shown {
  fn text(self) -> Text {
    "the plan is for {@planned.with_noun("piece", "pieces")}, but got {@given}"
  }
}

// The size at this position was below zero. Smallest first isn't the cheapest way for such sizes.
pub data NegativeSize { position: Size }

NegativeSize is Shown {
  fn text(self) -> Text { "piece {@position} has a negative size" }
}

// Finds the cheapest grouping of neighbors, and keeps the pieces in their order. It takes one
// description for each piece. Given the descriptions of two neighbors, `cost` predicts what
// combining them costs, and `describe` predicts the description of the result.
//
// Both are also asked about groupings that aren't chosen, so cap a cost that could overflow.
//
// A description has to be a Key, since the search takes equal descriptions to be the same. For one
// that holds a Set, a Map, a float or a type with its own `equals`, call `plan_inexact`.
//
// The search takes cubic time and quadratic memory, so a list of more than `search_limit` pieces
// gets a shortcut. So does one in which a run's description depends on how the run is grouped.
pub fn plan<D: Owned + Copy + Key>(
  descriptions: [D],
  cost: pure fn(D, D) -> Int,
  describe: pure fn(D, D) -> D,
  search_limit: Size = default_search_limit,
) -> Plan {
  claim result.piece_count == descriptions.size and result.method != :smallest_first
  claim steps.is_in_order(result.steps, descriptions.size)
  claim result.cost == costs.predicted_cost(result.steps, descriptions, cost, describe)
  claim descriptions.is_empty()
    or laws.is_cost_of_a_grouping(result.cost, descriptions, cost, describe)
  claim if result.is_exact() {
    laws.none_is_cheaper(result.cost, descriptions, cost, describe)
  }

  claim (result.method == :shortcut_for_many_pieces) == (descriptions.size > search_limit)
  claim result.is_exact()
    == (descriptions.size <= search_limit and laws.descriptions_agree(descriptions, describe))

  // Planning never makes the work dearer, even by a shortcut.
  claim result.cost <= laws.unplanned_cost(descriptions, cost, describe)

  plan_in_order(descriptions, cost, describe, search_limit, if_agreed: :full_search)
}

// Plans as `plan` does, but also takes descriptions in which `==` can miss a difference, such as
// the order of a Set. A prediction might read that, so the plan never says that it's exact.
pub fn plan_inexact<D: Owned + Copy + Equal>(
  descriptions: [D],
  cost: pure fn(D, D) -> Int,
  describe: pure fn(D, D) -> D,
  search_limit: Size = default_search_limit,
) -> Plan {
  claim result.piece_count == descriptions.size and result.method != :smallest_first
  claim steps.is_in_order(result.steps, descriptions.size)
  claim result.cost == costs.predicted_cost(result.steps, descriptions, cost, describe)
  claim descriptions.is_empty()
    or laws.is_cost_of_a_grouping(result.cost, descriptions, cost, describe)

  claim not result.is_exact()
  claim (result.method == :shortcut_for_many_pieces) == (descriptions.size > search_limit)
  claim result.cost <= laws.unplanned_cost(descriptions, cost, describe)

  method = Method.shortcut_for_unreliable_equality
  best = plan_in_order(descriptions, cost, describe, search_limit, if_agreed: method)
  if best.method != method { return best }

  // A difference that `==` missed can mislead the search into doing worse than no plan at all.
  fold = shortcuts.left_fold(descriptions, cost, describe)
  if best.cost <= fold.cost { return best }
  plan_of(fold.steps, fold.cost, method, descriptions, cost, describe)
}

// `if_agreed` is the plan's method if the full search is made, and `==` finds that each run has the
// same description in every grouping.
fn plan_in_order<D: Owned + Copy + Equal>(
  descriptions: [D],
  cost: pure fn(D, D) -> Int,
  describe: pure fn(D, D) -> D,
  search_limit: Size,
  if_agreed: Method,
) -> Plan {
  require if_agreed != :smallest_first

  if descriptions.size > search_limit {
    guess = shortcuts.best_guess(descriptions, cost, describe)
    return plan_of(guess.steps, guess.cost, :shortcut_for_many_pieces, descriptions, cost, describe)
  }

  found = search.cheapest(descriptions, cost, describe)
  if found.is_consistent {
    return plan_of(found.steps, found.cost, if_agreed, descriptions, cost, describe)
  }

  guess = shortcuts.best_guess(descriptions, cost, describe)
  (chosen, least) = if guess.cost < found.cost {
    (guess.steps, guess.cost)
  } else {
    (found.steps, found.cost)
  }

  plan_of(chosen, least, :shortcut_for_varying_descriptions, descriptions, cost, describe)
}

// Schedules the steps that a method proposes, and checks that they keep the order and cost what
// the method said.
fn plan_of<D: Owned + Copy>(
  proposed: [Step],
  proposed_cost: i128,
  method: Method,
  descriptions: [D],
  cost: pure fn(D, D) -> Int,
  describe: pure fn(D, D) -> D,
) -> Plan {
  require method != :smallest_first

  piece_count = descriptions.size
  ordered = schedule.fewest_held(proposed, piece_count)
  if not steps.keeps_order(ordered, piece_count) { panic("the steps reorder the pieces") }

  total = costs.total_cost(ordered, descriptions, cost, describe)
  if total != proposed_cost { panic("the steps don't cost what the method found") }

  proof costs.steps_cost_as_a_grouping(ordered, descriptions, cost, describe)
  Plan { piece_count, steps: ordered, cost: total, method }
}

// Finds the cheapest plan, in O(n log n) time, when a step costs the sum of its two sizes and its
// result has that size. Calling this gives permission to reorder the pieces, so run the plan only
// with a function that's commutative as well as associative, such as a merge of sorted lists.
pub fn plan_in_any_order(sizes: [Int]) -> Plan fails NegativeSize {
  claim fails == sizes.any(size => size < 0)
  claim if succeeds { result.piece_count == sizes.size }
  claim if succeeds { result.method == :smallest_first and result.is_exact() }
  claim if succeeds { steps.is_complete(result.steps, sizes.size) }
  claim if succeeds { result.cost == costs.size_cost(result.steps, sizes) }
  claim if succeeds {
    sizes.is_empty() or laws.is_cost_of_a_merging(result.cost, sizes)
  }

  claim if succeeds { laws.no_merging_is_cheaper(result.cost, sizes) }

  if sizes.find_where(size => size < 0) is some(position) { fail NegativeSize { position } }

  found = smallest_first.cheapest(sizes)
  ordered = schedule.fewest_held(found.steps, sizes.size)
  if not steps.uses_each_once(ordered, sizes.size) { panic("the steps drop or repeat a piece") }

  total = costs.total_size(ordered, sizes)
  if total != found.cost { panic("the steps don't cost what the method found") }

  proof costs.steps_cost_as_a_merging(ordered, sizes)
  Plan { piece_count: sizes.size, steps: ordered, cost: total, method: :smallest_first }
}

// Combines the pieces as planned, and returns none if there are none. It stops at the first
// failure of `combine`, and drops the pieces and results that are left.
pub fn Plan.run<T, E>(self, take pieces: List<T>, combine: fn(take T, take T) -> T fails E) -> T?
    fails E | WrongPieceCount {
  spec count = old pieces.size

  claim if count != @piece_count { fails WrongPieceCount }
  claim if count == @piece_count
      and laws.is_associative(combine)
      and (@method != :smallest_first or laws.is_commutative(combine)) {
    succeeds
      and if count == 0 {
        result is none
      } else {
        identical(result, some(laws.folded(old pieces, 0, count, combine)))
      }
  }

  if pieces.size != @piece_count {
    fail WrongPieceCount { planned: @piece_count, given: pieces.size }
  }

  steps.run(@steps, pieces, combine)
}

// Whether no other grouping can cost less. It's false for a plan that was made by a shortcut.
pub fn Plan.is_exact(self) -> Bool { finds_the_best(@method) }

// The most results that exist at once during a run. That counts the one being made, and the
// answer, but not the pieces.
pub fn Plan.most_held(self) -> Int { schedule.most_held(@steps, @piece_count) }

// Shows the grouping by the pieces' positions, as in "((0 1) 2)".
pub fn Plan.grouping(self) -> Text { steps.grouping_text(@steps, @piece_count) }

Plan is Shown {
  fn text(self) -> Text { summary(@grouping(), @cost, @is_exact()) }
}

fn summary(grouping: Str, cost: i128, is_exact: Bool) -> Text {
  "{grouping} costs {cost} ({if is_exact { "exact" } else { "shortcut" }})"
}

// A step combines the values in the slots `inputs`, which are listed lowest first, and puts the
// result in the lowest. Its `cost` is their total size, which is also the size of the result.
pub type WideStep = wide_steps.WideStep

// A plan in which each step combines from two to `width` pieces or earlier results.
pub type WidePlan {
  pub readonly piece_count: Size,
  pub readonly width: Int,
  // In the order to run them. No other order of these steps holds fewer results at once.
  pub readonly steps: List<WideStep>,
  // The sum of the steps' costs.
  pub readonly cost: i128,
  pub readonly method: Method,
  // It was made exactly, but another plan is better for the sizes that `with_sizes` gave it.
  pub readonly is_no_longer_exact: Bool = false,
}
  claim @width >= 2 and wide_steps.are_within(@steps, @width)
  claim steps.is_complete(wide_steps.pairs_of(@steps), @piece_count)
  claim @method == :smallest_first or steps.is_in_order(wide_steps.pairs_of(@steps), @piece_count)
  claim @cost == @steps.sum(step => step.cost)

// The width was below two, so no step could combine anything.
pub data WidthTooSmall { width: Int }

WidthTooSmall is Shown {
  fn text(self) -> Text { "the width is {@width}, but has to be at least 2" }
}

// Finds the cheapest grouping of neighbors whose steps have at most `width` inputs, and keeps the
// pieces in their order. A step costs the total size of its inputs, and its result has that size.
// Of the plans that cost the least, it gives one with the fewest steps.
//
// The search takes cubic time and quadratic memory, so a list of more than `search_limit` pieces
// gets a shortcut, unless it fits in one step.
pub fn plan_wide(sizes: [Int], width: Int, search_limit: Size = default_search_limit) -> WidePlan
    fails WidthTooSmall | NegativeSize {
  claim if width < 2 {
    fails WidthTooSmall
  } else if sizes.any(size => size < 0) {
    fails NegativeSize
  } else {
    succeeds
  }

  claim if succeeds { is_plan_for(result, sizes, width, :in_order) }
  claim if succeeds and result.is_exact() {
    wide_laws.none_is_better(result.cost, result.steps.size, sizes, width, :in_order)
  }

  claim if succeeds {
    result.is_exact() == (sizes.size <= search_limit or sizes.size <= width)
  }

  claim if succeeds {
    result.method == if result.is_exact() { :full_search } else { :shortcut_for_many_pieces }
  }

  check_width_and_sizes(width, sizes)

  if sizes.size > max(search_limit, width) {
    guess = wide_shortcuts.best_guess(sizes, width)
    return wide_plan_of(guess.steps, guess.cost, :shortcut_for_many_pieces, sizes, width)
  }

  found = wide_search.cheapest(sizes, width)
  wide_plan_of(found.steps, found.cost, :full_search, sizes, width)
}

// Plans as `plan_wide` does, but in any order, and always exactly, in O(n log n) time. Calling this
// gives permission to reorder the pieces, so run the plan only with an operation that's commutative
// as well as associative.
pub fn plan_wide_in_any_order(sizes: [Int], width: Int) -> WidePlan
    fails WidthTooSmall | NegativeSize {
  claim if width < 2 {
    fails WidthTooSmall
  } else if sizes.any(size => size < 0) {
    fails NegativeSize
  } else {
    succeeds
  }

  claim if succeeds { is_plan_for(result, sizes, width, :any_order) }
  claim if succeeds { result.method == :smallest_first and result.is_exact() }
  claim if succeeds {
    wide_laws.none_is_better(result.cost, result.steps.size, sizes, width, :any_order)
  }

  check_width_and_sizes(width, sizes)

  found = smallest_first.cheapest_wide(sizes, width)
  wide_plan_of(found.steps, found.cost, :smallest_first, sizes, width)
}

// The plan's steps cost what they say, and come to the cost of a grouping that its call allows.
spec fn is_plan_for(made: WidePlan, sizes: [Int], width: Int, order: wide_laws.Order) -> Bool {
  made.piece_count == sizes.size
    and made.width == width
    and wide_costs.is_priced(made.steps, sizes)
    and (sizes.is_empty() or wide_laws.is_possible(made.cost, made.steps.size, sizes, width, order))
}

fn check_width_and_sizes(width: Int, sizes: [Int]) fails WidthTooSmall | NegativeSize {
  if width < 2 { fail WidthTooSmall { width } }
  check_sizes(sizes)
}

fn check_sizes(sizes: [Int]) fails NegativeSize {
  if sizes.find_where(size => size < 0) is some(position) { fail NegativeSize { position } }
}

// Schedules the steps that a method proposes, and checks that they're allowed and cost what the
// method said.
fn wide_plan_of(
  proposed: [wide_steps.Inputs],
  proposed_cost: i128,
  method: Method,
  sizes: [Int],
  width: Int,
) -> WidePlan {
  require width >= 2

  piece_count = sizes.size
  ordered = wide_costs.priced(wide_schedule.fewest_held(proposed, piece_count), sizes)
  if ordered.size != proposed.size { panic("the schedule lost or added a step") }
  if not wide_steps.fit_width(ordered, width) { panic("a step is too wide or out of order") }

  pairs = wide_steps.split_into_pairs(ordered)
  if not steps.uses_each_once(pairs, piece_count) { panic("the steps drop or repeat a piece") }
  if method != :smallest_first and not steps.keeps_order(pairs, piece_count) {
    panic("the steps reorder the pieces")
  }

  total = wide_costs.total_cost(ordered)
  if total != proposed_cost { panic("the steps don't cost what the method found") }

  proof if piece_count > 0 { wide_costs.steps_make_a_tree(ordered, sizes, width) }
  WidePlan { piece_count, width, steps: ordered, cost: total, method }
}

// Returns a plan with the same steps in the same order, and with their costs at these sizes.
//
// A plan that was made exactly says that it's exact just when no other is better at these sizes.
// Finding that out takes about as long as making it did. A shortcut stays a shortcut.
pub fn WidePlan.with_sizes(self, sizes: [Int]) -> WidePlan fails WrongPieceCount | NegativeSize {
  claim if sizes.size != @piece_count {
    fails WrongPieceCount { planned, given } and planned == @piece_count and given == sizes.size
  } else if sizes.any(size => size < 0) {
    fails NegativeSize
  } else {
    succeeds
  }

  claim if succeeds { wide_steps.have_same_inputs(result.steps, @steps) }
  claim if succeeds { result.method == @method }
  claim if succeeds { is_plan_for(result, sizes, @width, @order()) }

  // New sizes never leave a plan saying that it's exact when another is better, and that's the only
  // way in which they change what it says.
  claim if succeeds {
    result.is_exact()
      == (finds_the_best(@method)
        and wide_laws.none_is_better(result.cost, result.steps.size, sizes, @width, @order()))
  }

  if sizes.size != @piece_count {
    fail WrongPieceCount { planned: @piece_count, given: sizes.size }
  }

  check_sizes(sizes)

  priced = wide_costs.priced(@steps.map(step => step.inputs), sizes)
  cost = wide_costs.total_cost(priced)
  proof wide_steps.same_inputs_make_same_pairs(priced, @steps)
  proof if @piece_count > 0 { wide_costs.steps_make_a_tree(priced, sizes, @width) }

  is_no_longer_exact =
    finds_the_best(@method) and (cost, priced.size) != @least_cost_and_steps(sizes)
  WidePlan {
    piece_count: @piece_count,
    width: @width,
    steps: priced,
    cost,
    method: @method,
    is_no_longer_exact,
  }
}

spec fn WidePlan.order(self) -> wide_laws.Order {
  if @method == :smallest_first { :any_order } else { :in_order }
}

// The cost and the number of steps of an exact plan for these sizes, from this plan's call.
fn WidePlan.least_cost_and_steps(self, sizes: [Int]) -> (i128, Size) {
  best = if @method == :smallest_first {
    found = smallest_first.cheapest_wide(sizes, @width)
    wide_plan_of(found.steps, found.cost, :smallest_first, sizes, @width)
  } else {
    found = wide_search.cheapest(sizes, @width)
    wide_plan_of(found.steps, found.cost, :full_search, sizes, @width)
  }

  (best.cost, best.steps.size)
}

// Calls `combine` once for each step, with that step's inputs, and returns none if there are no
// pieces. It stops at the first failure, and drops the pieces and results that are left.
pub fn WidePlan.run<T, E>(self, take pieces: List<T>, combine: fn(take List<T>) -> T fails E) -> T?
    fails E | WrongPieceCount {
  spec count = old pieces.size

  claim before wide_steps.call_combine<T>(values, _) { 2 <= values.size <= @width }
  claim if count != @piece_count { fails WrongPieceCount }
  claim if count == @piece_count
      and wide_laws.is_associative_fold(combine)
      and (@method != :smallest_first or wide_laws.commutes(combine)) {
    succeeds and identical(result, wide_laws.folded_by_twos(old pieces, combine))
  }

  if pieces.size != @piece_count {
    fail WrongPieceCount { planned: @piece_count, given: pieces.size }
  }

  wide_steps.run(@steps, pieces, combine)
}

// Whether no other plan that its call allows can cost less. It's false for a shortcut, and for a
// plan that another beats at its new sizes.
pub fn WidePlan.is_exact(self) -> Bool { finds_the_best(@method) and not @is_no_longer_exact }

// The most results that exist at once during a run, counted as for a Plan.
pub fn WidePlan.most_held(self) -> Int { wide_schedule.most_held(@steps, @piece_count) }

// Shows the grouping by the pieces' positions, as in "(0 (1 2) 3)".
pub fn WidePlan.grouping(self) -> Text { wide_steps.grouping_text(@steps, @piece_count) }

WidePlan is Shown {
  fn text(self) -> Text { summary(@grouping(), @cost, @is_exact()) }
}
