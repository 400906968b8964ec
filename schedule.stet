// Orders a plan's steps so that few intermediate results exist at once (Sethi and Ullman's rule).
//
// A result is held from the start of the step that makes it to the end of the step that uses it.
// The pieces themselves aren't counted.
//
// `in_run_order` and `count_held` are for steps of any kind, and wide_schedule.stet uses them too.

import ./steps { Step }

// `earlier` and `later` are the steps that make this step's inputs, in the order to run them, or
// none for a piece.
type Node { earlier: Size?, later: Size? }

// Returns the same steps in the order that holds the fewest results. The steps have to combine all
// the pieces, and each has to come after those that it needs.
pub fn fewest_held(steps: [Step], piece_count: Size) -> List<Step> {
  nodes = tree_of(steps, piece_count)
  in_run_order(steps, (at, edit pending) => {
    if nodes[at].earlier is some(maker) { pending.push(maker) }
    if nodes[at].later is some(maker) { pending.push(maker) }
  })
}

// Returns a node for each step. This is the rule of wide_schedule.stet's `tree_of` for two inputs.
// Pairs keep their own since they have no list to sort. With one version for both,
// `plan_in_any_order` took about 5% longer.
fn tree_of(steps: [Step], piece_count: Size) -> List<Node> {
  var nodes = List<Node>(), made_by = List<Size?>.filled(piece_count, none)
  nodes.reserve(steps.size)

  // The most results that are held while each slot's value is made, which is 0 for a piece and at
  // most 1 + log2 of the pieces. A byte each keeps them in the cache when the steps jump about.
  var peaks = List.filled(piece_count, u8(0))
  for at, step in steps {
    // The input with the higher peak goes first, since its result waits while the other is made.
    (earlier, later) = if peaks[step.left] >= peaks[step.right] {
      (step.left, step.right)
    } else {
      (step.right, step.left)
    }

    nodes.push(Node { earlier: made_by[earlier], later: made_by[later] })
    made_by[step.left] = at
    peaks[step.left] = peak_over(peaks[earlier], peaks[later])
  }

  nodes
}

fn peak_over(earlier: u8, later: u8) -> u8 {
  own_peak = u8(earlier > 0) + u8(later > 0) + 1
  max(own_peak, max(earlier, 1 + later))
}

// Lists the last step after its makers, and each of those after its own. `push_makers` adds the
// positions of the steps that make one step's inputs, in the order to run them.
pub fn in_run_order<S: Owned + Copy>(
  steps: [S],
  push_makers: fn(Size, edit List<Size>),
) -> List<S> {
  // A plan can be as deep as it's long, so this keeps its own stack. It lists the steps backward.
  var ordered = List<S>(), pending = List<Size>()
  ordered.reserve(steps.size)
  if not steps.is_empty() { pending.push(steps.size - 1) }
  while pending.pop() is some(at) {
    ordered.push(steps[at])
    push_makers(at, edit pending)
  }

  ordered.reverse()
  ordered
}

pub fn most_held(steps: [Step], piece_count: Size) -> Int {
  count_held(
    steps,
    piece_count,
    step => step.left,
    (step, is_result) => Int(is_result[step.left]) + Int(is_result[step.right]),
  )
}

// Counts the most results that are held at once when the steps are run in this order. A step puts
// its result in the slot `output_of`, and `results_used` counts its inputs that are results.
pub fn count_held<S>(
  steps: [S],
  piece_count: Size,
  output_of: fn(S) -> Size,
  results_used: fn(S, [Bool]) -> Int,
) -> Int {
  var is_result = List.filled(piece_count, false), held = 0, most = 0
  for step in steps {
    held += 1
    most = max(most, held)
    held -= results_used(step, is_result)
    is_result[output_of(step)] = true
  }

  most
}
