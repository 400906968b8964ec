// Sample predictions and inputs, and slow models of the spec that share no code with the package.

import foldplan { Plan, Step }

pub data Shape { rows: Int, columns: Int }

pub fn multiplications(a: Shape, b: Shape) -> Int { a.rows * a.columns * b.columns }
pub fn product_shape(a: Shape, b: Shape) -> Shape { Shape { rows: a.rows, columns: b.columns } }

// The shapes of a chain in which matrix i is sides[i] by sides[i + 1].
pub fn chain(sides: [Int]) -> List<Shape> {
  var shapes = List<Shape>()
  for i in 1..sides.size { shapes.push(Shape { rows: sides[i - 1], columns: sides[i] }) }
  shapes
}

pub fn add(a: Int, b: Int) -> Int { a + b }

// A cost with no pattern to exploit, which depends on the order and may be negative.
pub fn erratic(a: Int, b: Int) -> Int { (a * 37 + b * b * 11 + a * b).floor_mod(101) - 20 }

// A description that depends on the grouping.
pub fn lossy(a: Int, b: Int) -> Int { a / 2 + b }

pub data Grouping<D: Owned> { text: Text, cost: i128, description: D }

// Lists every way to put parentheses in the pieces from position `first` on.
pub fn all_groupings<D: Owned + Copy>(
  descriptions: [D],
  cost: fn(D, D) -> Int,
  describe: fn(D, D) -> D,
  first: Int = 0,
) -> List<Grouping<D>> {
  if descriptions is [only] {
    return [Grouping { text: "{first}", cost: 0, description: only }]
  }

  var all = List<Grouping<D>>()
  for cut in 1..descriptions.size {
    rights = all_groupings(descriptions[cut..], cost, describe, first + cut)
    for left in all_groupings(descriptions[..cut], cost, describe, first) {
      for right in rights {
        all.push(Grouping {
          text: "({left.text} {right.text})",
          cost: left.cost + right.cost + cost(left.description, right.description),
          description: describe(left.description, right.description),
        })
      }
    }
  }

  all
}

// Folds the pieces from the left, as a caller would with no plan.
pub fn left_fold<D: Owned + Copy>(
  descriptions: [D],
  cost: fn(D, D) -> Int,
  describe: fn(D, D) -> D,
) -> Grouping<D> {
  var fold = Grouping { text: "0", cost: 0, description: descriptions[0] }
  for at in 1..descriptions.size {
    fold.text = "({fold.text} {at})"
    fold.cost += cost(fold.description, descriptions[at])
    fold.description = describe(fold.description, descriptions[at])
  }

  fold
}

// The plan is one of the groupings and has its cost, and if it's exact then none is cheaper.
pub fn expect_honest<D: Owned>(best: Plan, groupings: [Grouping<D>]) {
  text = best.grouping()
  expect groupings.any(other => other.text == text and other.cost == best.cost)
  if best.is_exact() { expect groupings.all(other => best.cost <= other.cost) }
}

pub fn slots_of(steps: [Step]) -> List<List<Size>> { steps.map(step => [step.left, step.right]) }

// Tries every order in which the steps could run. Each is given as its slots, lowest first.
pub fn fewest_held_by_any_order(steps: [List<Size>]) -> Int {
  var known = Map<Int, Int>()
  best_peak(steps, 0, edit known)
}

// The bit set `done` has the steps that have run already.
fn best_peak(steps: [List<Size>], done: Int, edit known: Map<Int, Int>) -> Int {
  if done == (1 << steps.size) - 1 { return 0 }
  if known.get(done) is some(peak) { return peak }

  var results = Set<Int>(), awaited = Set<Int>(), ready = List<Int>()
  for at, inputs in steps {
    if (done & (1 << at)) != 0 {
      for slot in inputs { _ = results.swap_remove(slot) }
      results.add(inputs[0])
    } else {
      if not inputs.any(slot => awaited.has(slot)) { ready.push(at) }
      awaited.add(inputs[0])
    }
  }

  rest = ready.map(at => best_peak(steps, done | (1 << at), edit known)).min() else panic("stuck")
  peak = max(results.size + 1, rest)
  known[done] = peak
  peak
}

// Generated sizes for `least` to `most` pieces. Each test takes as many as it has time for.
pub type Sizes<least, most> = List<u8> where least <= it.size <= most

// Few enough pieces to list every grouping.
pub type FewSizes = Sizes<1, 8>

// The search takes cubic time, so this is kept short.
pub type Texts = List<Text> where it.size <= 40
