# foldplan
Joining files or multiplying a chain of matrices gives the same answer in any grouping, at very
different costs. This Stet package finds the cheapest grouping, and then runs it with your own
combining function, in an order that holds few intermediate results at once.

## A first example
You give each piece a small *description*, such as its size or its shape. You also give two
*predictions*, which say what combining two neighbors costs, and what describes the result.

```stet
import me/foldplan

fn main() {
  pieces: List<Text> = ["a long first piece, ", "b, ", "c, ", "d"]

  // Each piece is described by its size. A join costs the sum of two sizes, and has that size.
  sizes = pieces.map(piece => Int(piece.size))
  plan = foldplan.plan(sizes, cost: (a, b) => a + b, describe: (a, b) => a + b)
  Console.print("{plan}")  // (0 (1 (2 3))) costs 38 (exact)

  if plan.run(pieces, (a, b) => a + b) is some(joined) {
    Console.print(joined)  // a long first piece, b, c, d
  }
}
```

To run it, make a program and add this package to it:

```sh
stet new example tool empty
cd example
stet add PATH/TO/THIS/FOLDER me/foldplan
```

Then put the example in src/main.stet, and run `stet run src/main.stet`.

The plan shows each piece by its position, with a pair of parentheses for each step. It's *exact*
if it's known to be the cheapest, and otherwise it's a *shortcut*. For a larger example, which
multiplies matrices and merges sorted lists, run `stet run demo/main.stet` in this folder.

## Choosing a call
Start with `plan`. If a step simply costs the total size of its inputs, one of the last three may
do better, since they can reorder the pieces or combine more than two at once.

| Call | Use it when | Its plan is exact |
|-|-|-|
| `plan(descriptions, cost, describe, search_limit = 500)` | The pieces must stay in order, and you combine two at a time, at any cost that you can predict. | Unless it takes a shortcut |
| `plan_inexact(descriptions, cost, describe, search_limit = 500)` | You'd call `plan`, but a description holds a Set, a Map or a float. | Never |
| `plan_in_any_order(sizes)` | The order doesn't matter, and you combine two at a time, as in merging sorted lists. | Always |
| `plan_wide(sizes, width, search_limit = 500)` | The pieces must stay in order, and you combine up to `width` at a time, as in joining files. | Unless it takes a shortcut |
| `plan_wide_in_any_order(sizes, width)` | The order doesn't matter, and you combine up to `width` at a time, as in merging sorted files. | Always |

Your function has to be associative. Choosing a call for any order is your permission to reorder the
pieces, so your function then has to be commutative too.

The wide calls fail with `WidthTooSmall` for a width below two. Otherwise, a call that takes sizes
fails with `NegativeSize` for the first negative one.

## Using a plan
The first three calls return a `Plan`, and the wide ones return a `WidePlan`. Both have these:

| Name | What it gives |
|-|-|
| `plan.run(pieces, combine)` | It calls `combine` once for each step, and returns the answer, or none if there are no pieces. It fails if `combine` does, or with `WrongPieceCount` if the plan was made for another number of pieces. |
| `plan.cost`, `plan.grouping()` | These are the predicted total, as an i128, and the grouping as text. |
| `plan.is_exact()`, `plan.method` | These say whether the plan is known to be the cheapest, and how its steps were chosen. |
| `plan.steps` | These are the steps in the order to run them, if you'd rather do that yourself. Piece i starts in slot i, each result goes in its step's lowest slot, and the answer ends up in slot 0. A step of a `Plan` is `slots[left] = combine(slots[left], slots[right])`. |
| `plan.most_held()` | This is the most results that exist at once, counting the one being made. For a `Plan`, it's at most 1 + log2 of the number of pieces. For a `WidePlan` it can be far more, since all of a step's inputs are held at once. |

## Descriptions and predictions
A description has to own its data, and be a value that can be copied and compared. The search takes
equal descriptions to be the same, so `plan` refuses any in which `==` can miss a difference, such
as the order of a Set or the sign of a float's zero. Your program doesn't build ("`foldplan.plan`
needs a key") if a description is or holds, at any depth:
- a Set, a Map or a float
- a type with its own test of equality, as a Deque and a Url have
- a stored function, since its arguments can be any of those.

You can then call `plan_inexact`, which makes the same search but marks the plan as a shortcut. Or
you can use another description, such as a sorted List for a Set or an Int for an estimate, which
can get an exact plan.

The predictions have to be pure. They may be asked about any two neighboring runs of pieces, and
never about any other pair. That includes groupings that aren't chosen, whose costs can be far
larger. If one overflows there, planning panics, as the usual cost for matrices can once their sides
reach about two million. So cap such a cost, as in `x.checked_mul(y) else Int.max_value()`.

## Shortcuts
A shortcut is quick to make, but it may not be the cheapest, so its `is_exact()` is false. Its
`method` gives one of three reasons:
- **`:shortcut_for_many_pieces`** means that there are more pieces than `search_limit` and, for
  `plan_wide`, than `width`. The limit is a `Size`, and `Size.largest()` means no limit.
- **`:shortcut_for_varying_descriptions`** means that a run of pieces gets different descriptions in
  different groupings, as can happen with estimates that are rounded. The plan is the cheaper of
  what the search and the shortcut found.
- **`:shortcut_for_unreliable_equality`** is what `plan_inexact` says when neither of those applies.
  The plan is what the search found, or the fold from the left if that costs less.

A shortcut from `plan` or `plan_inexact` never costs more than folding from the left, and for a
chain of matrices it costs at most twice the least.

A shortcut from `plan_wide` can hold more results than an exact plan, as well as cost more. But it
never costs more than any of these:
- What `plan` gives for the same sizes and limit, with the sum as both predictions.
- Working in passes, each of which combines batches of `width` from the left.
- Making a short pass first. Take the largest power of the width that's below the number of pieces.
  The first pass leaves exactly that many pieces and results, in as few steps as it can. It combines
  one unbroken stretch of pieces, in batches of at most the width, and of the stretches of that
  length it takes one with the smallest total size. Full passes then finish the job. A shortcut that
  costs the same as this plan has no more steps.

## Many pieces in one step
A real merge reads many files at once, up to a limit such as the number that may be open. Each step
of a *wide* plan combines from two to `width` pieces or earlier results, which `run` gives to your
function as a List. A step costs their total size, and its result has that size. Of the plans that
cost the least, an exact one has the fewest steps. Each of `plan.steps` has `inputs`, which are its
slots with the lowest first, and its own `cost`, as an i128.

```stet
import io
import me/foldplan
import uuid

// Merges sorted files, with at most `width` in each step, and returns the file that has it all.
// That's a new file in `scratch`, unless there's only one to merge, which is returned as it is.
fn merge_files(take files: List<Path>, width: Int, scratch: Path) -> Path? {
  // It never writes over a file that was already there.
  claim never uses files except [files.read, io.save_new, io.remove]

  sizes = files.map(file => Int(io.stat(file)?.size else fail io.error(file, :missing)))

  // A merge gives the same answer in any order. To join files end to end, call `plan_wide`.
  plan = foldplan.plan_wide_in_any_order(sizes, width)
  Console.print("{plan}")  // ((0 (1 3) 5) 2 4) costs 82 (exact)

  // The files that this call has made and still needs. It removes no others.
  var results = Map<Text, Path>()
  plan.run(files, inputs => {
    var lines = List<Text>()
    for input in inputs {
      for line in io.read_text(input).lines() { lines.push("{line}\n") }
    }

    // With a random name, other merges can use the same folder, now or later.
    output: Path = "{scratch}/merged_{uuid.v4(Random.bytes(16))}.txt"
    io.save_new(output, lines.sorted().join(""))
    results[output.display()] = output

    for input in inputs {
      if results.swap_remove(input.display()) is some(used) { io.remove(used) }
    }

    output
  }) catch e {
    for _, file in results {
      as_cleanup(() => io.remove(file)) catch _ {}
    }

    fail e
  }
}

fn main() {
  io.with_temp_folder(folder => {
    var files = List<Path>()
    for at, letters in ["bfjnr", "a", "cegikmoqs", "dz", "hlptuvw", "axy"] {
      file: Path = "{folder}/part_{at}.txt"
      io.save(file, letters.char_list().map(letter => "{letter}\n").join(""))
      files.push(file)
    }

    if merge_files(files, 3, folder) is some(merged) {
      Console.print(io.read_text(merged).lines().join(""))  // aabcdefghijklmnopqrstuvwxyz
    }
  })
}
```

This example removes each intermediate file once the step that reads it has written its own, and
tries to remove the rest if it fails. It writes to a temporary folder, so allow that with
`stet needs src/main.stet --fix` before you run it.

### Bringing the costs up to date
If you made a wide plan from estimates, `with_sizes` gives the costs of the same steps at the real
sizes. The steps, their order, the grouping, the width, `method` and `most_held()` stay as they
were, and so does the plan that you called it on.

```stet
import me/foldplan

fn main() {
  estimated = foldplan.plan_wide([8, 1, 2, 4], 3)
  real = estimated.with_sizes([10, 2, 3, 5])
  Console.print("{real}")  // (0 (1 2) 3) costs 25 (exact)
  Console.print("{real.steps.map(step => step.cost)}")  // [5, 20]

  // For these sizes, (0 1 (2 3)) would cost 13, so the same steps are no longer the cheapest.
  Console.print("{estimated.with_sizes([1, 8, 1, 1])}")  // (0 (1 2) 3) costs 20 (shortcut)
}
```

It fails with `WrongPieceCount` for the wrong number of sizes, and otherwise with `NegativeSize` for
the first negative one.

- **A plan that was made exactly says so just when it's still the best.** If another that its call
  allows costs less at the new sizes, or the same in fewer steps, `is_exact()` is false,
  `is_no_longer_exact` is true, and it prints as a shortcut. Other sizes can make it exact again.
  Its `method` only says how the steps were first chosen.
- **A shortcut stays a shortcut.** The limits above on its cost are for the sizes that it was
  planned for, and needn't hold at the new ones.

## How long it takes
These are rough figures for a program made by `stet build`. A busy machine can take twice as long,
and no test enforces them.

| Job | Pieces | Time |
|-|-|-|
| The full search of `plan` or `plan_inexact` | 500 sizes or matrices | 0.2 s |
| The same, with Lists that grow | 500 sorted Lists | 9 s |
| The same, with Sets that grow | 500 Sets | 54 s |
| The shortcut of `plan` or `plan_inexact` | A million sizes or matrices | 2 s |
| The same, with Lists that grow | 40,000 sorted Lists | 4 s |
| The full search of `plan_wide`, at any width | 500 sizes | Under 1 s |
| The shortcut of `plan_wide` | A million sizes | 1 to 4 s |
| Either call for any order | A million sizes | 0.1 to 0.3 s |
| `with_sizes` | A million sizes | Under 1 s |

**The full search is slow when descriptions grow as they're combined, so lower `search_limit` for
those.** Each List and Set above starts with one key, and 100 of either take under a second. If no
description is larger than its parts together, the shortcut's memory grows at most as n log n, and
the 40,000 Lists take under 50 MB.

Even for small descriptions, a full search takes cubic time and quadratic memory, and for
`plan_wide` both also grow with the logarithm of the width. `with_sizes` compares a plan that was
made exactly with a new one, which takes about as long as planning did. So a raised limit slows that
call too.

## What's proved
A plan is exact here if its `is_exact()` is true. Some of these rules rest on the checks that are
listed after them, which are made on every call.

These hold for every plan, including one from `with_sizes`:
- With an associative function, running it gives the same result as folding from the left. In any
  order, the function has to be commutative too. For a wide plan, that's said of the operation that
  your function folds its list with.
- It keeps your pieces in order, unless it came from a call for any order.
- It costs what its steps add up to, and that's the cost of a real grouping. A step from `plan` or
  `plan_inexact` costs what you predict, and any other costs the total size of its inputs.
- If it's exact, no other plan that its call allows costs less. If it's also wide, none costs the
  same in fewer steps. A call allows every grouping that keeps to its width, and that keeps the
  pieces in order unless the call is for any order.

These say which plans are exact:
- One from `plan` is exact just when the list is within `search_limit`, and each run of neighbors
  gets the same description however it's grouped. The description of the whole list doesn't count.
- One from `plan_wide` is exact just when the list is within `search_limit` or the width.
- One from a call for any order is always exact, and one from `plan_inexact` never is.
- One from `with_sizes` is exact just when it was exact as first planned, and no other plan beats it
  at the new sizes.

These hold for particular calls:
- No plan from `plan` or `plan_inexact` is predicted to cost more than folding from the left.
- `method` gives many pieces as the reason for a shortcut just when the list is over `search_limit`
  and, for `plan_wide`, the width.
- A wide plan never gives your function more inputs than the width, or fewer than two. Each of its
  steps lists its inputs lowest first, and gives their total size as its `cost`.
- `with_sizes` keeps the steps, their order, the width and `method`.
- A call that takes sizes fails just when one is negative, the width is below two, or `with_sizes`
  has the wrong number of them. A run or `with_sizes` that's given the wrong number fails with
  `WrongPieceCount`.

### What's checked on every call
The code that lists a plan's steps and orders them isn't proved. So before a plan is returned, its
steps are checked, and planning panics if they fail. The checks are proved right, and the proofs
above rest on them:
- The steps use each piece once, and those from `plan`, `plan_inexact` and `plan_wide` join only
  neighbors.
- Their costs add up to the total that planning found.
- A wide plan has as many steps as planning found, and each is within the width and lists its inputs
  lowest first.

To see if a plan is still exact, `with_sizes` makes a fresh one, which gets the same checks.

### Where the proofs stop
- They cover calls that return. That a call doesn't panic is only tested, and nothing is proved of
  its time or memory.
- They hold for any functions that you pass, if those have no effects and never fail, panic or
  overflow. So a run whose function writes files, or can fail, isn't covered.
- Associative means exactly so. Float arithmetic isn't, so a plan may round differently from the
  fold from the left.
- They're made for a few types, and your own types run the same code. The pieces are Ints. The
  descriptions are Ints or Lists of Ints for `plan`. For `plan_inexact`, they're Ints or a record
  that holds a Set, a Map, a float and a type with its own test of equality.

## What's only tested
- No other order of a plan's steps holds fewer results. That's tested against every order, on plans
  of up to 15 steps, or about 20 if they're wide. `most_held()` counts them rightly, and keeps to
  its limit for a `Plan`.
- A run makes exactly the plan's steps, in order and with the inputs as listed, so it spends the
  plan's cost. It stops at the first failure. After `with_sizes`, it makes the same calls, and
  `grouping()` and `most_held()` are as they were.
- A shortcut for matrices costs at most twice the least, and one from `plan_wide` keeps to the three
  limits on its cost and the one on its steps.
- When descriptions vary, the plan is the cheaper of what the search and the shortcut found.
  `method` rightly blames varying descriptions or unreliable equality.
- Ties are broken as NOTES.md says, so the full search keeps the fold from the left if nothing beats
  it. `plan_inexact` gives the steps and cost that `plan` does where both apply.
- Each call accepts the descriptions that it should. That's tested on about 80 types.
- The predictions are only asked about neighbors, with the left one first.
- The text of `grouping()` and of a printed plan is right. No field or function of a wide plan, or
  of its method, calls it exact when `is_exact()` doesn't.
- The numbers in a failure are right. Those in a `WrongPieceCount` from `with_sizes` are proved.
- The example of merging files keeps every line, removes no file that it didn't make, and has no
  more of its own on the disk than `most_held()`. The compiler checks that it only writes by
  `io.save_new`, which replaces nothing.
- Planning, `with_sizes` and running finish without a panic, on up to a million pieces with small
  descriptions. When descriptions grow, a shortcut for many pieces takes little memory, on up to
  40,000 of them.

To change the package, start with the map in AGENTS.md.
