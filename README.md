# foldplan
Joining files or multiplying a chain of matrices gives the same answer in any grouping, at very
different costs. This Stet package finds the cheapest grouping, and runs it with your own
combining function. Add it to a program with `stet add PATH/TO/THIS/FOLDER me/foldplan`.

```stet
import me/foldplan

fn main() {
  pieces: List<Text> = ["a long first piece, ", "b, ", "c, ", "d"]

  // Each piece is described by its size. A join costs the sum of two sizes, and has that size.
  sizes = pieces.map(piece => Int(piece.size))
  plan = foldplan.plan(sizes, cost: (a, b) => a + b, describe: (a, b) => a + b)
  Console.print("{plan}")  // (0 (1 (2 3))) costs 38 (exact)

  if plan.run(pieces, (a, b) => a + b) is some(joined) {
    Console.print(joined)  // a long first piece, b, c, d
  }
}
```

demo/main.stet multiplies matrices and merges sorted lists. Build it with `stet build demo/main.stet`.

| Call | What it does |
|-|-|
| `plan(descriptions, cost, describe, search_limit = 500)` | Finds the cheapest grouping of neighbors, and keeps the pieces in order. A description is any value that can be copied and compared. |
| `plan_in_any_order(sizes)` | Finds the cheapest plan much more quickly, when a step costs the sum of two sizes. Calling it is your permission to reorder, so your function has to be commutative too. A negative size fails. |
| `plan.run(pieces, combine)` | Returns the answer, or none if there are no pieces. It fails if `combine` does, or if the plan was made for another number of pieces. |
| `plan.cost`, `plan.grouping()` | The predicted total, as an i128, and the grouping as text. |
| `plan.is_exact()`, `plan.method` | Whether the plan is known to be the cheapest, and how it was made. |
| `plan.steps` | The execution order, if you'd rather run it yourself. With piece i in slot i, each step is `slots[left] = combine(slots[left], slots[right])`, and the answer ends up in slot 0. |
| `plan.most_held()` | The most results that exist at once, counting the one being made. It's at most 1 + log2 of the number of pieces. |

## Shortcuts
`plan` takes a shortcut in two cases, and `is_exact()` is then false. A shortcut never costs more
than folding from the left, and for a chain of matrices it costs at most twice the least.
- **There are more than `search_limit` pieces.** The full search takes cubic time and quadratic
  memory: about 0.1 s for 500 matrices. The shortcut takes about 2 s for a million pieces, and
  `plan_in_any_order` about 0.05 s.
- **A run of pieces gets different descriptions in different groupings,** as can happen with
  estimates that are rounded.

## What's proved
- For an associative function, running a plan from `plan` gives the same result as folding from
  the left, shortcut or not. This rests on the plan joining only neighbors and using each piece
  once, which is checked on every call by a check that's proved right.
- If a plan from `plan` says that it's exact, no grouping of neighbors is predicted to cost less.
  That its steps add up to that least cost is checked on every call, by a sum that's only tested.
- Every list over `search_limit` gets a plan that's marked as a shortcut.

The proofs are checked with Int pieces and descriptions, and cover calls that return. They hold for
any functions that you pass, if those have no effects and never fail, panic or overflow.

## What's only tested
- Against trying every possibility on short lists: that `plan_in_any_order` is the cheapest, and
  that no other order of a plan's steps holds fewer results.
- That a run spends the plan's cost and holds what `most_held()` says, and that a plan in any order
  uses each piece once.
- That a list within the limit gets an exact plan if its descriptions don't depend on the grouping.
- The limits above on what a shortcut costs, and on `most_held()`.
- That planning and running finish without a panic, on up to a million pieces.
