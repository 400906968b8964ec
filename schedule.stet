// Orders a plan's steps so that few intermediate results exist at once (Sethi and Ullman's rule).
//
// A result is held from the start of the step that makes it to the end of the step that uses it.
// The pieces themselves aren't counted.

import ./steps { Step }

// `earlier` and `later` are the steps that make this step's inputs, in the order to run them, or
// none for a piece.
type Node { earlier: Size?, later: Size? }

// Returns the same steps in the order that holds the fewest results. The steps have to combine all
// the pieces, and each has to come after those that it needs.
pub fn fewest_held(steps: [Step], piece_count: Size) -> List<Step> {
  nodes = tree_of(steps, piece_count)

  // A plan can be as deep as it's long, so this keeps its own stack. It lists the steps backward.
  var ordered = List<Step>(), pending = List<Int>()
  ordered.reserve(steps.size)
  if not steps.is_empty() { pending.push(steps.size - 1) }
  while pending.pop() is some(at) {
    ordered.push(steps[at])
    if nodes[at].earlier is some(input) { pending.push(input) }
    if nodes[at].later is some(input) { pending.push(input) }
  }

  ordered.reverse()
  ordered
}

// Returns a node for each step.
fn tree_of(steps: [Step], piece_count: Size) -> List<Node> {
  var nodes = List<Node>(), made_by = List<Size?>.filled(piece_count, none)
  nodes.reserve(steps.size)

  // The most results that are held while each slot's value is made, which is 0 for a piece and at
  // most 1 + log2 of the pieces. A byte each keeps them in the cache when the steps jump about.
  var peaks = List.filled(piece_count, u8(0))
  for at, step in steps {
    // The input with the higher peak goes first, since its result waits while the other is made.
    (earlier, later) = if peaks[step.left] >= peaks[step.right] {
      (step.left, step.right)
    } else {
      (step.right, step.left)
    }

    nodes.push(Node { earlier: made_by[earlier], later: made_by[later] })
    made_by[step.left] = at
    peaks[step.left] = peak_over(peaks[earlier], peaks[later])
  }

  nodes
}

fn peak_over(earlier: u8, later: u8) -> u8 {
  own_peak = u8(earlier > 0) + u8(later > 0) + 1
  max(own_peak, max(earlier, 1 + later))
}

// Counts the most results that are held at once when the steps are run in this order.
pub fn most_held(steps: [Step], piece_count: Size) -> Int {
  var is_result = List.filled(piece_count, false), held = 0, most = 0
  for step in steps {
    held += 1
    most = max(most, held)
    held -= Int(is_result[step.left]) + Int(is_result[step.right])
    is_result[step.left] = true
  }

  most
}
