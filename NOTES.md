# Notes

## Rules that must always hold
1. With an associative function, running a plan gives what folding from the left gives. For a plan
   in any order, the function has to be commutative too. For a wide plan, whose steps take many
   pieces, that's said of the operation that my function folds its list with.
2. My pieces are never reordered unless I allowed it, and none is dropped or used twice.
3. No grouping costs less than a plan that says it's exact, whatever I use as a description and
   whatever my predictions read of it. For a wide plan, that's any plan that its call allows, and of
   those that cost the same, none has fewer steps. After `with_sizes`, that's at the new sizes.
   Nothing that I can read from a plan calls it exact unless its `is_exact()` does.
4. A plan that was made by a shortcut says so, and a shortcut is only taken when the list is over
   the limit, when its descriptions depend on the grouping, or when the full search was made but
   their equality can't be relied on. That last reason is given just by `plan_inexact`, whenever
   neither of the others applies, so its plans never say that they're exact. `plan_wide`
   takes one just when there are more pieces than both the limit and the width.
5. A plan's cost is what my predictions add up to over its steps. A wide step costs the total size
   of its inputs, even if that's too large for an Int.
6. No other order of a plan's steps holds fewer intermediate results at once.
7. No plan from `plan` or `plan_inexact` is predicted to cost more than folding from the left.
8. A wide plan never gives my function more inputs than the width, or fewer than two.
9. A shortcut from `plan_wide` never costs more than working in passes, or than what `plan` gives
   for the same sizes and limit with the sum as both predictions. Nor does it cost more than the
   plan with a short first pass that README.md describes, or the same in more steps. That's at the
   sizes that `plan_wide` was given.
10. A plan from `with_sizes` has the same steps in the same order, so a run makes the same calls and
    gives the same answer. It costs what its steps add up to at the new sizes.
11. Merging as README.md shows loses no line, and never changes or removes a file that was there
    before the call, whatever its name.
12. When a description is no larger than its parts together, the memory for a shortcut for many
    pieces doesn't grow with the square of their number. A list within the limit gets the full
    search, whose memory does, even if its plan is then called a shortcut.

## Other rules
- Combining the two smallest first is exact, and isn't a shortcut. A plan's `method` still names it.
- "Few" intermediate results means their number, and not their size. So another order of the same
  steps may need less memory.
- Of groupings that cost the same, the full search prefers the one that leans left, so it keeps the
  fold from the left if nothing beats it.
- A predicted cost may be zero or negative. The calls that take sizes refuse a negative one, since
  their methods would no longer be the cheapest. A width below two is refused before that.
- A wide shortcut is the cheapest of its three plans, and then the one with the fewest steps. If
  that ties too, it prefers plain passes, and then the widened plan from `plan`. Of stretches with
  the same total size, a short first pass takes the leftmost.
- Wide plans add no `Method`, since a caller's `match` would stop building. An exact one in order
  says `:full_search`, even if all its pieces fit in one step and there was nothing to search.
- `with_sizes` keeps `method`, which says how the steps were chosen and whether they may reorder
  the pieces. New sizes may change the plan's label, but nothing else apart from its costs.
- A plan that lost its exactness gets it back with sizes for which it's the best again. One that was
  made by a shortcut stays a shortcut, even if nothing beats it.
- The predictions are called many times, also for groupings that aren't chosen, so they have to be
  pure and to accept any two neighboring runs. They're never asked about any other pair.
- `plan_inexact` compares descriptions with `==`, so one that holds a NaN counts as varying.
- When descriptions vary, the plan is the cheaper of what the search and the shortcut found.
- A run with the wrong number of pieces fails before it combines any. A run that fails drops its
  pieces and the results so far.
- README.md's merge removes each result's file once the step that reads it has written its own, so
  it has no more than `most_held()` at once. If it fails, it tries to remove those that are left.
