# Notes

## Rules that must always hold
1. With an associative function, running a plan gives what folding from the left gives. For a plan
   in any order, the function has to be commutative too. For a wide plan, whose steps take many
   pieces, that's said of the operation that my function folds its list with.
2. My pieces are never reordered unless I allowed it, and none is dropped or used twice. A wide plan
   never gives my function more inputs than the width, or fewer than two.
3. No grouping costs less than a plan that says it's exact, whatever I use as a description and
   whatever my predictions read of it. For a wide plan, that's any plan that its call allows, and of
   those that cost the same, none has fewer steps. After `with_sizes`, that's at the new sizes.
   Nothing that I can read from a plan calls it exact unless its `is_exact()` does.
4. A plan that was made by a shortcut says so. `plan` only takes one when the list is over the limit
   or its descriptions depend on the grouping. When neither applies, `plan_inexact` gives unreliable
   equality as its reason, so its plans never say that they're exact. `plan_wide` takes one just
   when there are more pieces than both the limit and the width.
5. A plan's cost is what my predictions add up to over its steps. A wide step costs the total size
   of its inputs, even if that's too large for an Int. `with_sizes` gives those costs at the new
   sizes, for the same steps in the same order, so a run makes the same calls.
6. No other order of a plan's steps holds fewer intermediate results at once.
7. A shortcut's cost has limits. No plan from `plan` or `plan_inexact` is predicted to cost more
   than folding from the left. At the sizes that it was planned for, a shortcut from `plan_wide`
   never costs more than working in passes, or than what `plan` gives for the same sizes and limit
   with the sum as both predictions. Nor does it cost more than the plan with a short first pass
   that README.md describes, or the same in more steps.
8. When a description is no larger than its parts together, the memory for a shortcut for many
   pieces doesn't grow with the square of their number. A list within the limit gets the full
   search, whose memory does, even if its plan is then called a shortcut.
9. Merging as README.md shows loses no line, and never changes or removes a file that was there
   before the call, whatever its name.

## Other rules
- "Few" intermediate results means their number, and not their size. So another order of the same
  steps may need less memory. Of two inputs that are equally hard to make, the left is made first.
- Of groupings that tie, a full search prefers the one that leans left. In any order, a piece is
  taken before a result of the same size.
- A wide shortcut is the cheapest of its three plans, and then the one with the fewest steps. If
  that ties too, it prefers plain passes, and then the widened plan from `plan`. Of stretches with
  the same total size, a short first pass takes the leftmost.
- The `method` of a plan in any order is `:smallest_first`. That of an exact plan in order is
  `:full_search`, even if all its pieces fit in one step and there was nothing to search.
- A predicted cost may be zero or negative.
- `plan_inexact` compares descriptions with `==`, so one that holds a NaN counts as varying.
- A run with the wrong number of pieces fails before it combines any. A run that fails drops its
  pieces and the results so far.
