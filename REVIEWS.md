# Reviews

## 2027-01-09, at 362f1a1
I found one bug, in the memory that a shortcut takes, and no wrong answer.

### The bug: a shortcut takes gigabytes when descriptions grow
- **Input.** 40,000 pieces, each described by a sorted List of its keys, as README.md suggests in
  place of a Set. Each piece has just one key.
  ```stet
  keys = List.filled_by(40_000, at => List.filled(1, Int(at)))
  plan = foldplan.plan(keys, (a, b) => a.size + b.size, (a, b) => (a + b).sorted())
  ```
- **The right answer.** A plan, made in modest memory. All the keys together are 320 KB, and folding
  these descriptions from the left with the same function takes 0.2 s and under 15 MB. README.md
  warns of quadratic memory only for the full search, and offers the shortcut for long lists, at
  "about 2 s for a million pieces".
- **What it did.** It took 6.1 GB and 5.8 s, and then returned a plan that costs 614,464, which is
  right. Twice the pieces take four times the memory: in like runs, 0.4 GB for 10,000 and 1.6 GB for
  20,000. `plan_inexact`, with a Set of one key for each piece and `union` to describe, took 2.3 GB
  for 10,000 pieces and 8.2 GB for 20,000. At that rate, 100,000 Lists would need about 40 GB. I
  didn't run that.

### For the owner to decide
Each of these is deliberate or documented, but could hurt a user.
1. **`with_sizes` can take most of a minute on a few thousand pieces.** The ticket asks for seconds
   at most on a million. After `plan_wide(sizes, 16, search_limit: 3000)` on 3,000 sizes, each call
   takes 50 s, as planning did. With 2,000 it takes 15 s. Someone who planned ahead of time pays
   that again when the job starts, and can't ask for the costs alone.
2. **`with_sizes` can change a plan's label,** though the ticket says that only the costs change.
   That's the open question in NOTES.md. It happens even when nothing is cheaper:
   `plan_wide([1, 1, 100, 1, 1], 3).with_sizes([0, 0, 0, 0, 0])` prints
   `((0 1) 2 (3 4)) costs 0 (shortcut)`, since another plan has fewer steps.
3. **`method` can still say exact of a plan that's beaten.** For
   `plan_wide([8, 1, 2, 4], 3).with_sizes([1, 8, 1, 1])`, `method` is `:full_search` and
   `method.is_exact` is true, though it costs 20 and another plan costs 13. `is_exact()` is false.
   Code that was written before `with_sizes`, and reads `method`, is misled.
4. **The default `search_limit` is slow for descriptions that grow.** With the Sets above, 500 pieces
   take 61 s and 0.9 GB, and 501 take 5 ms. With sorted Lists, 500 take 12 s. README.md only gives
   the time for matrices, which is 0.1 to 0.3 s.
5. **A cost that overflows in a grouping that wouldn't be chosen ends the program.** Four matrices
   with the sides 3,000,000, 1, 3,000,000, 1 and 3,000,000 panic with the usual cost, though the
   cheapest plan costs only about 9 × 10^12. README.md says to cap the cost.

### What I tried
All of it was from a separate program that added the package with `stet add`.
- 40,000 random cases of up to 44 pieces, over every planning call and up to two calls of
  `with_sizes`. They had ties, zeros, sizes and widths up to the largest Int, limits on either side
  of the count, negative costs and rounded descriptions. Models in Python agreed on the costs, the
  labels, the grouping's text, the calls that a run makes and the fewest results held. No shortcut
  for matrices cost more than 1.21 times the least, and no wide one more than working in passes.
- A million sizes in up to nine shapes, at widths 2, 100 and 999,999, and with no width. Planning
  took 2.3 s at most, and `with_sizes` 0.3 s.
- Bad widths and sizes, floats as pieces, and building or editing a `WidePlan` from outside, which
  doesn't compile.
- Two slips, in a scratch copy, to see what the proofs catch. Reversing a wide step's inputs is
  caught, so the wide run is proved, despite the line "Not proved, since this program doesn't build
  their code". Having `plan` give the wrong reason for varying descriptions isn't caught.

## 2027-01-09, at 991a747
This second review looked where the first didn't. I found no new bug in the package's code, and one
in the example that README.md gives for merging files. The code hasn't changed since the first
review, so its bug is still open.

### The bug: README.md's `merge_files` loses lines if it's given its own earlier result
- **Input.** `merge_files`, just as README.md has it. The files `a`, `b`, `c` and `d` each hold one
  line, which is their name.
  ```stet
  first = merge_files([a, b], 2, folder) else return
  second = merge_files([first, c, d], 2, folder) else return
  ```
- **The right answer.** `second` has the lines a, b, c and d, since the function "returns the file
  that has it all", and `first` still has a and b. Nothing says that the folder can only be used
  once, and merging new files into the last result is an ordinary job. Callers copy this example.
- **What it did.** `second` had c, c, d and d, and `first` was overwritten with c and d. Nothing
  failed. Someone who had deleted `a` and `b` after the first merge would have lost their lines.
  The plan itself, `(0 (1 2))`, was right.

### For the owner to decide
None of these breaks a stated rule, but each could hurt a user.
1. **That example keeps every intermediate file.** For 256 files at width 2, `most_held()` is 9, but
   all 255 results stay on the disk. They take eight times the room of the inputs.
2. **A wide shortcut can hold far more results than an exact plan.** The sizes 1 to 501 at width 250
   get 127 steps that hold 127 results and cost 197,004. With `search_limit: 501`, they get 3 steps
   that hold 2 and cost 157,635. For 501 sizes of 1 at width 16, it's 262 steps against 34.
   README.md only limits a shortcut's cost.
3. **`search_limit: Int.max_value()` builds, and then panics** with "not a valid Size", even for
   three pieces. It's the obvious way to ask for no limit, and a width may be that large. README.md
   doesn't give the limit's type.
4. **A wide plan can't be saved as JSON.** Its steps can, but no call makes a plan from them. So
   someone who plans ahead of time in another process has to keep the estimates and plan again
   before calling `with_sizes`.

### What I tried
All but the package's own release was from separate programs that added it with `stet add`.
- Shipping. The package and a caller with each of README.md's examples pass `stet release`, and
  `stet prove deps` passes in a caller. Native, JavaScript and Wasm tests gave the same plans for
  sizes around 2^32, 2^53 and the largest Int, and ran plans of 100,000 pieces.
- A run's memory. With results of 20 MB, the peak was 20 MB for each that `most_held()` counts, for
  both kinds of plan, and large pieces weren't copied. Plans a million steps deep, to the left or
  the right, were made, printed and run in about half a second.
- Eight tasks giving new sizes to one plan and running it at once, a run inside a run, borrowed
  pieces, a plan as a constant, and a description with private fields. Building or editing a `Plan`
  from outside doesn't compile.
- A search of 1.2 million chains of matrices, with ties and sides of zero, for the worst shortcut.
  It reached 1.9999 times the least, so the limit of twice held, and is tight.
- Shortcuts against exact plans, for 501 sizes in nine shapes. Over ten kinds of cost, the worst was
  2.2 times the least, and over eight widths, 1.33 times. The wide search of 500 pieces took 0.6 s
  at most, at widths up to 499.
- Large descriptions that copy cheaply or don't grow. A million shared trees, or 100,000 sketches of
  1 KB, took under a second and about 200 MB.
