# foldplan
Joining files or multiplying a chain of matrices gives the same answer in any grouping, at very
different costs. This Stet package finds the cheapest grouping, and runs it with your own
combining function. Add it to a program with `stet add PATH/TO/THIS/FOLDER me/foldplan`. If one of
your steps can take more than two pieces, see Many pieces in one step, below.

```stet
import me/foldplan

fn main() {
  pieces: List<Text> = ["a long first piece, ", "b, ", "c, ", "d"]

  // Each piece is described by its size. A join costs the sum of two sizes, and has that size.
  sizes = pieces.map(piece => Int(piece.size))
  plan = foldplan.plan(sizes, cost: (a, b) => a + b, describe: (a, b) => a + b)
  Console.print("{plan}")  // (0 (1 (2 3))) costs 38 (exact)

  if plan.run(pieces, (a, b) => a + b) is some(joined) {
    Console.print(joined)  // a long first piece, b, c, d
  }
}
```

demo/main.stet multiplies matrices and merges sorted lists. Build it with `stet build demo/main.stet`.

| Call | What it does |
|-|-|
| `plan(descriptions, cost, describe, search_limit = 500)` | Finds the cheapest grouping of neighbors, and keeps the pieces in order. A description owns its data, can be copied, and could be a Map's key (see Descriptions, below). |
| `plan_inexact(descriptions, cost, describe, search_limit = 500)` | Plans in the same way, for any description that owns its data, and can be copied and compared. Its plans never say that they're exact. |
| `plan_in_any_order(sizes)` | Finds the cheapest plan much more quickly, when a step costs the sum of two sizes. Calling it is your permission to reorder, so your function has to be commutative too. A negative size fails. |
| `plan.run(pieces, combine)` | Returns the answer, or none if there are no pieces. It fails if `combine` does, or if the plan was made for another number of pieces. |
| `plan.cost`, `plan.grouping()` | The predicted total, as an i128, and the grouping as text. |
| `plan.is_exact()`, `plan.method` | Whether the plan is known to be the cheapest, and how it was made. |
| `plan.steps` | The execution order, if you'd rather run it yourself. With piece i in slot i, each step is `slots[left] = combine(slots[left], slots[right])`, and the answer ends up in slot 0. |
| `plan.most_held()` | The most results that exist at once, counting the one being made. It's at most 1 + log2 of the number of pieces. |

## Descriptions
The search takes equal descriptions to be the same, so `plan` refuses any in which `==` can miss a
difference, such as the order of a Set or the sign of a float's zero. Your program doesn't build
("`foldplan.plan` needs a key") if a description is or holds, at any depth:
- a Set, a Map or a float
- a type with its own test of equality, as a Deque and a Url have
- a stored function, since its arguments can be any of those.

There are two ways on:
- **Call `plan_inexact`.** It makes the same search, just as quickly, and marks the plan as a
  shortcut.
- **Use another description,** such as a sorted List for a Set or an Int for an estimate. That can
  get an exact plan.

## Writing the predictions
They're also asked about groupings that aren't chosen, whose costs can be far larger. If one
overflows there, planning panics, as the usual cost for matrices can once their sides reach about
two million. So cap such a cost, as in `x.checked_mul(y) else Int.max_value()`.

## Shortcuts
`plan` takes a shortcut in two cases, and `is_exact()` is then false. A shortcut never costs more
than folding from the left, and for a chain of matrices it costs at most twice the least.
- **There are more than `search_limit` pieces.** The full search takes cubic time and quadratic
  memory: 0.1 to 0.3 s for 500 matrices. The shortcut takes about 2 s for a million pieces, and
  `plan_in_any_order` about 0.1 s. Descriptions that grow, such as Lists of keys, take longer. If
  none is larger than its parts together, the shortcut's memory grows at most as n log n: 40,000
  Lists of one key take about 4 s and under 50 MB.
- **A run of pieces gets different descriptions in different groupings,** as can happen with
  estimates that are rounded.

Every plan from `plan_inexact` is a shortcut. Where neither case applies, its `method` is
`:shortcut_for_unreliable_equality`: the full search was made, but `==` can't be relied on. If
what the search found costs more than folding from the left, the plan is that fold.

## Many pieces in one step
A real merge reads many files at once, up to a limit such as the number that may be open. A *wide*
plan takes the pieces' sizes and a width, and each of its steps combines from two to that many
pieces or earlier results. A step costs their total size, and its result has that size.

```stet
import io
import me/foldplan
import uuid

// Merges sorted files, with at most `width` in each step, and returns the file that has it all.
// That's a new file in `scratch`, unless there's only one to merge, which is returned as it is.
fn merge_files(take files: List<Path>, width: Int, scratch: Path) -> Path? {
  // It never writes over a file that was already there.
  claim never uses files except [files.read, io.save_new, io.remove]

  sizes = files.map(file => Int(io.stat(file)?.size else fail io.error(file, :missing)))

  // A merge gives the same answer in any order. To join files end to end, call `plan_wide`.
  plan = foldplan.plan_wide_in_any_order(sizes, width)
  Console.print("{plan}")  // ((0 (1 3) 5) 2 4) costs 82 (exact)

  // The files that this call has made and still needs. It removes no others.
  var results = Map<Text, Path>()
  plan.run(files, inputs => {
    var lines = List<Text>()
    for input in inputs {
      for line in io.read_text(input).lines() { lines.push("{line}\n") }
    }

    // With a random name, other merges can use the same folder, now or later.
    output: Path = "{scratch}/merged_{uuid.v4(Random.bytes(16))}.txt"
    io.save_new(output, lines.sorted().join(""))
    results[output.display()] = output

    for input in inputs {
      if results.swap_remove(input.display()) is some(used) { io.remove(used) }
    }

    output
  }) catch e {
    for _, file in results {
      as_cleanup(() => io.remove(file)) catch _ {}
    }

    fail e
  }
}

fn main() {
  io.with_temp_folder(folder => {
    var files = List<Path>()
    for at, letters in ["bfjnr", "a", "cegikmoqs", "dz", "hlptuvw", "axy"] {
      file: Path = "{folder}/part_{at}.txt"
      io.save(file, letters.char_list().map(letter => "{letter}\n").join(""))
      files.push(file)
    }

    if merge_files(files, 3, folder) is some(merged) {
      Console.print(io.read_text(merged).lines().join(""))  // aabcdefghijklmnopqrstuvwxyz
    }
  })
}
```

It writes to a temporary folder, which `stet needs src/main.stet --fix` allows in a new program.

| Call | What it does |
|-|-|
| `plan_wide(sizes, width, search_limit = 500)` | Finds the cheapest grouping of neighbors, and keeps the pieces in order. It takes a shortcut if there are more pieces than both `search_limit` and `width`. |
| `plan_wide_in_any_order(sizes, width)` | Always finds the cheapest plan. Calling it is your permission to reorder, so your operation has to be commutative too. |
| `plan.run(pieces, combine)` | Calls `combine` once for each step, with a List of that step's inputs. Otherwise it's as above. |
| `plan.steps` | The execution order. Each step has `inputs`, its slots with the lowest first, and its own `cost`, as an i128. Its result goes in the lowest slot, so the answer ends up in slot 0. |
| `plan.cost`, `plan.grouping()`, `plan.is_exact()`, `plan.method` | As above. The grouping has one pair of parentheses for each step. |
| `plan.most_held()` | Counted as above, but it can be far more than log2 of the number of pieces, since all of a step's inputs are held at once. |
| `plan.with_sizes(sizes)` | Returns a plan with the same steps, and their costs at these sizes (see Bringing the costs up to date, below). |

Both calls return a `WidePlan`. They fail with `WidthTooSmall` for a width below two, and otherwise
with `NegativeSize` for the first negative size. Of the plans that cost the least, an exact one has
the fewest steps.

A shortcut from `plan_wide` can cost more, and hold more results, than an exact plan. But it never
costs more than any of these:
- What `plan` gives for the same sizes and limit, with the sum as both predictions.
- Working in passes, each of which combines batches of `width` from the left.
- Making a short pass first. Take the largest power of the width that's below the number of pieces.
  The first pass leaves exactly that many pieces and results, in as few steps as it can. It combines
  one unbroken stretch of pieces, in batches of at most the width, and of the stretches of that
  length it takes one with the smallest total size. Full passes then finish the job. A shortcut that
  costs the same as this plan has no more steps.

The shortcut takes about 2 s for a million pieces, and a plan in any order 0.2 s at most. The full
search takes under a second for 500 pieces at any width. Its time is cubic and its memory quadratic,
and both grow with the logarithm of the width.

### Bringing the costs up to date
If you planned from estimates, `with_sizes` gives the costs of the same steps at the real sizes. The
steps, their order, the grouping, the width, `method` and `most_held()` stay as they were, and so
does the plan that you called it on.

```stet
import me/foldplan

fn main() {
  estimated = foldplan.plan_wide([8, 1, 2, 4], 3)
  real = estimated.with_sizes([10, 2, 3, 5])
  Console.print("{real}")  // (0 (1 2) 3) costs 25 (exact)
  Console.print("{real.steps.map(step => step.cost)}")  // [5, 20]

  // For these sizes, (0 1 (2 3)) would cost 13, so the same steps are no longer the cheapest.
  Console.print("{estimated.with_sizes([1, 8, 1, 1])}")  // (0 (1 2) 3) costs 20 (shortcut)
}
```

It fails with `WrongPieceCount` for the wrong number of sizes, and otherwise with `NegativeSize` for
the first negative one.

- **A plan that was made exactly says so just when it's still the best.** If another that its call
  allows costs less at the new sizes, or the same in fewer steps, `is_exact()` is false,
  `is_no_longer_exact` is true, and it prints as a shortcut. Other sizes can make it exact again.
  Its `method` only says how the steps were first chosen.
- **A shortcut stays a shortcut.** The limits above on its cost are for the sizes that it was
  planned for, and needn't hold at the new ones.
- **A million pieces take under a second.** But an exact plan is compared with a new one, which
  takes about as long as planning did. So a raised `search_limit` can slow this call too.

## What's proved
"Exact" here means that the plan's `is_exact()` is true. Some of these rules rest on a check that's
made on every call. The two sections after the rules list those checks, and the proofs' limits.

Of every plan from `plan` or `plan_inexact`:
- It keeps your pieces in order. With an associative function, running it gives the same result as
  folding from the left.
- Its cost is what your predictions add up to over its steps, and is the cost of a real grouping.
- Shortcut or not, it's never predicted to cost more than folding from the left.

Of every plan from `plan`:
- If it's exact, no grouping of neighbors is predicted to cost less.
- It's exact just when the list is within `search_limit`, and each run of neighbors gets the same
  description however it's grouped. The description of the whole list doesn't count.

A plan from `plan_inexact` is never exact. For both calls, `method` gives many pieces as the reason
for a shortcut just when the list is over `search_limit`. Its other reasons are only tested.

Of every plan from `plan_in_any_order`, which fails just when a size is negative:
- With an associative and commutative function, running it gives the same result as folding from
  the left.
- Its cost is the sum of the sizes that its steps combine, and no order or grouping costs less.

Of every plan from `plan_wide` or `plan_wide_in_any_order`, which fail just when the width is below
two or a size is negative:
- Your function never gets more inputs than the width, or fewer than two. Each step lists its inputs
  lowest first.
- If your function folds its list with an associative operation, running the plan gives the same
  result as folding from the left. In any order, the operation has to be commutative too.
- Each step costs the total size of its inputs, and the plan costs what its steps add up to.
- If it's exact, no other plan costs less, or the same in fewer steps. That's among plans that keep
  to the width and, for `plan_wide`, keep the pieces in order.
- A plan from `plan_wide_in_any_order` is always exact.
- A plan from `plan_wide` keeps your pieces in order. It's exact unless there are more of them than
  both `search_limit` and the width, and then `method` gives many pieces as the reason.

Of every plan from `with_sizes`, which fails just when the number of sizes is wrong or a size is
negative:
- It has the same steps in the same order, and the same width and `method`. What's said above of
  your function's inputs, and of folding from the left, holds for it too.
- Each step costs the total new size of its inputs, and the plan costs what its steps add up to.
- It's exact just when it was exact as first planned and, at the new sizes, no other plan costs less
  or the same in fewer steps. The other plans are those that the first call could have chosen.

A run or `with_sizes` that's given the wrong number of pieces fails with `WrongPieceCount`.

### What's checked on every call
The code that lists a plan's steps and orders them isn't proved. So before a plan is returned, its
steps are checked, and planning panics if they fail. The checks are proved right, and the proofs
above rest on them:
- The steps use each piece once, and those from `plan`, `plan_inexact` and `plan_wide` join only
  neighbors.
- Their costs add up to the total that planning found.
- A wide plan has as many steps as planning found, and each is within the width and lists its inputs
  lowest first.

To see if a plan is still exact, `with_sizes` makes a fresh one, which gets the same checks.

### Where the proofs stop
- They cover calls that return. That a call doesn't panic is only tested, and nothing is proved of
  its time or memory.
- They hold for any functions that you pass, if those have no effects and never fail, panic or
  overflow. So a run whose function writes files, or can fail, isn't covered.
- Associative means exactly so. Float arithmetic isn't, so a plan may round differently from the
  fold from the left.
- They're made for a few types, and your own types run the same code. The pieces are Ints. The
  descriptions are Ints or Lists of Ints for `plan`. For `plan_inexact`, they're Ints or a record
  that holds a Set, a Map, a float and a type with its own test of equality.

## What's only tested
- Which descriptions each call accepts, by building a caller for each of about 80 types.
- That `plan_inexact` gives the steps and cost that `plan` does where both apply.
- Whether `method` blames varying descriptions or unreliable equality for a shortcut.
- That no other order of a plan's steps holds fewer results, against trying every order on plans of
  up to 16 pieces, and the limit on `most_held()`.
- That a run makes exactly the plan's steps, so that it spends the plan's cost, holds what
  `most_held()` says and stops at the first failure.
- That a shortcut for matrices costs at most twice the least, and that when descriptions vary, the
  plan is the cheaper of what the search and the shortcut found.
- That the full search keeps the fold from the left if nothing beats it.
- That the predictions are only asked about neighbors, with the left one first.
- The text of `grouping()` and of a printed plan, including its "(exact)" or "(shortcut)".
- That no other field or function of a wide plan, or of its method, calls it exact when
  `is_exact()` doesn't.
- The numbers in a failure, apart from those in a `WrongPieceCount` from `with_sizes`, which are
  proved.
- The three limits on what a shortcut from `plan_wide` costs, and the one on its steps.
- That no other order of a wide plan's steps holds fewer results, against trying every order on
  plans of up to about 20 steps, and that `most_held()` counts them.
- That a wide run calls your function once for each step, in the plan's order and with the inputs as
  listed, and stops at the first failure.
- That `with_sizes` leaves `grouping()` and `most_held()` as they were, and that a run then makes
  the same calls. Its steps are proved to be the same, but what's done with them is only tested.
- That the example of merging files keeps every line, removes no file that it didn't make, and has
  no more of its own on the disk than `most_held()`. The compiler checks that it only writes by
  `io.save_new`, which replaces nothing.
- That planning, `with_sizes` and running finish without a panic, on up to a million pieces with
  small descriptions, such as sizes. No test enforces the times above.
- The memory that a shortcut for many pieces takes when descriptions grow, on up to 40,000 pieces.
  The full search can take far more time and memory with those.
