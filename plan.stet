// A plan whose steps each combine a pair, and what a caller can do with it.

part of foldplan

// A step combines the values in slots `left` and `right`, and puts the result in `left`. Slot i
// starts out holding piece i, and the answer ends up in slot 0.
pub type Step = steps.Step

pub type Plan {
  pub readonly piece_count: Size,
  // In the order to run them. No other order of these steps holds fewer results at once.
  pub readonly steps: List<Step>,
  // The sum of the steps' predicted costs, which may be too large for an Int.
  pub readonly cost: i128,
  pub readonly method: Method,
}
  claim @method == :smallest_first or steps.is_in_order(@steps, @piece_count)
  claim @method != :smallest_first or steps.is_complete(@steps, @piece_count)

// Combines the pieces as planned, and returns none if there are none. It stops at the first
// failure of `combine`, and drops the pieces and results that are left.
pub fn Plan.run<T, E>(self, take pieces: List<T>, combine: fn(take T, take T) -> T fails E) -> T?
    fails E | WrongPieceCount {
  spec count = old pieces.size

  claim if count != @piece_count { fails WrongPieceCount }
  claim if count == @piece_count
      and laws.is_associative(combine)
      and (@method != :smallest_first or laws.is_commutative(combine)) {
    succeeds
      and if count == 0 {
        result is none
      } else {
        identical(result, some(laws.folded(old pieces, 0, count, combine)))
      }
  }

  if pieces.size != @piece_count {
    fail WrongPieceCount { planned: @piece_count, given: pieces.size }
  }

  steps.run(@steps, pieces, combine)
}

// Whether no other grouping can cost less. It's false for a plan that was made by a shortcut.
pub fn Plan.is_exact(self) -> Bool { finds_the_best(@method) }

// The most results that exist at once during a run. That counts the one being made, and the
// answer, but not the pieces.
pub fn Plan.most_held(self) -> Int { schedule.most_held(@steps, @piece_count) }

// Shows the grouping by the pieces' positions, as in "((0 1) 2)".
pub fn Plan.grouping(self) -> Text { steps.grouping_text(@steps, @piece_count) }

Plan is Shown {
  fn text(self) -> Text { summary(@grouping(), @cost, @is_exact()) }
}

fn summary(grouping: Str, cost: i128, is_exact: Bool) -> Text {
  "{grouping} costs {cost} ({if is_exact { "exact" } else { "shortcut" }})"
}
