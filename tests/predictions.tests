import foldplan { plan }
import ./models { Sizes }

// The pieces first..end. `blur` may depend on how they were grouped.
data Run { first: Int, end: Int, blur: Int }

fn require_neighbors(a: Run, b: Run) {
  if a.end != b.first {
    panic("a prediction was asked about runs that aren't neighbors")
  }
}

fn cost(a: Run, b: Run) -> Int {
  require_neighbors(a, b)
  (a.blur * 7 + b.blur * b.blur).floor_mod(31)
}

fn describe(a: Run, b: Run, divisor: Int) -> Run {
  require_neighbors(a, b)
  Run { first: a.first, end: b.end, blur: a.blur / divisor + b.blur }
}

test "the predictions are only asked about neighbors, left one first" (blurs: Sizes<0, 12>) {
  runs = List.filled_by(blurs.size, at => Run { first: at, end: at + 1, blur: blurs[at] })
  divisor = each(1, 2)
  best = plan(runs, cost, (a, b) => describe(a, b, divisor), search_limit: each(0, 12))
  expect best.steps.size == max(runs.size - 1, 0)
}
