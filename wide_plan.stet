// A plan whose steps may each combine many inputs, and what a caller can do with it.

part of foldplan

// A step combines the values in the slots `inputs`, which are listed lowest first, and puts the
// result in the lowest. Its `cost` is their total size, which is also the size of the result.
pub type WideStep = wide_steps.WideStep

// A plan in which each step combines from two to `width` pieces or earlier results.
pub type WidePlan {
  pub readonly piece_count: Size,
  pub readonly width: Int,
  // In the order to run them. No other order of these steps holds fewer results at once.
  pub readonly steps: List<WideStep>,
  // The sum of the steps' costs.
  pub readonly cost: i128,
  pub readonly method: Method,
  // It was made exactly, but another plan is better for the sizes that `with_sizes` gave it.
  pub readonly is_no_longer_exact: Bool = false,
}
  claim @width >= 2 and wide_steps.are_within(@steps, @width)
  claim steps.is_complete(wide_steps.pairs_of(@steps), @piece_count)
  claim @method == :smallest_first or steps.is_in_order(wide_steps.pairs_of(@steps), @piece_count)
  claim @cost == @steps.sum(step => step.cost)

// The plan's steps cost what they say, and come to the cost of a grouping that its call allows.
spec fn is_plan_for(made: WidePlan, sizes: [Int], width: Int, order: wide_laws.Order) -> Bool {
  made.piece_count == sizes.size
    and made.width == width
    and wide_costs.is_priced(made.steps, sizes)
    and (sizes.is_empty() or wide_laws.is_possible(made.cost, made.steps.size, sizes, width, order))
}

// Returns a plan with the same steps in the same order, and with their costs at these sizes.
//
// A plan that was made exactly says that it's exact just when no other is better at these sizes.
// Finding that out takes about as long as making it did. A shortcut stays a shortcut.
pub fn WidePlan.with_sizes(self, sizes: [Int]) -> WidePlan fails WrongPieceCount | NegativeSize {
  claim if sizes.size != @piece_count {
    fails WrongPieceCount { planned, given } and planned == @piece_count and given == sizes.size
  } else if sizes.any(size => size < 0) {
    fails NegativeSize
  } else {
    succeeds
  }

  claim if succeeds { wide_steps.have_same_inputs(result.steps, @steps) }
  claim if succeeds { result.method == @method }
  claim if succeeds { is_plan_for(result, sizes, @width, @order()) }

  // New sizes never leave a plan saying that it's exact when another is better, and that's the only
  // way in which they change what it says.
  claim if succeeds {
    result.is_exact()
      == (finds_the_best(@method)
        and wide_laws.none_is_better(result.cost, result.steps.size, sizes, @width, @order()))
  }

  if sizes.size != @piece_count {
    fail WrongPieceCount { planned: @piece_count, given: sizes.size }
  }

  check_sizes(sizes)

  priced = wide_costs.priced(@steps.map(step => step.inputs), sizes)
  cost = wide_costs.total_cost(priced)
  proof wide_steps.same_inputs_make_same_pairs(priced, @steps)
  proof if @piece_count > 0 { wide_costs.steps_make_a_tree(priced, sizes, @width) }

  var is_no_longer_exact = false
  if finds_the_best(@method) {
    best = exact_wide_plan(@method, sizes, @width)
    is_no_longer_exact = (cost, priced.size) != (best.cost, best.steps.size)
  }

  WidePlan {
    piece_count: @piece_count,
    width: @width,
    steps: priced,
    cost,
    method: @method,
    is_no_longer_exact,
  }
}

spec fn WidePlan.order(self) -> wide_laws.Order {
  if @method == :smallest_first { :any_order } else { :in_order }
}

// Calls `combine` once for each step, with that step's inputs, and returns none if there are no
// pieces. It stops at the first failure, and drops the pieces and results that are left.
pub fn WidePlan.run<T, E>(self, take pieces: List<T>, combine: fn(take List<T>) -> T fails E) -> T?
    fails E | WrongPieceCount {
  spec count = old pieces.size

  claim before wide_steps.call_combine<T>(values, _) { 2 <= values.size <= @width }
  claim if count != @piece_count { fails WrongPieceCount }
  claim if count == @piece_count
      and wide_laws.is_associative_fold(combine)
      and (@method != :smallest_first or wide_laws.commutes(combine)) {
    succeeds and identical(result, wide_laws.folded_by_twos(old pieces, combine))
  }

  if pieces.size != @piece_count {
    fail WrongPieceCount { planned: @piece_count, given: pieces.size }
  }

  wide_steps.run(@steps, pieces, combine)
}

// Whether no other plan that its call allows can cost less, or the same in fewer steps. It's false
// for a shortcut, and for a plan that another beats at its new sizes.
pub fn WidePlan.is_exact(self) -> Bool { finds_the_best(@method) and not @is_no_longer_exact }

// The most results that exist at once during a run, counted as for a Plan.
pub fn WidePlan.most_held(self) -> Int { wide_schedule.most_held(@steps, @piece_count) }

// Shows the grouping by the pieces' positions, as in "(0 (1 2) 3)".
pub fn WidePlan.grouping(self) -> Text { wide_steps.grouping_text(@steps, @piece_count) }

WidePlan is Shown {
  fn text(self) -> Text { summary(@grouping(), @cost, @is_exact()) }
}
