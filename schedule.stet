// Orders a plan's steps so that few intermediate results exist at once (Sethi and Ullman's rule).
//
// A result is held from the start of the step that makes it to the end of the step that uses it.
// The pieces themselves aren't counted.

import ./steps { Step }

// `earlier` and `later` are the steps that make this step's inputs, in the order to run them, or
// none for a piece. `peak` is the most results that are held while this step's result is made.
type Node { earlier: Size?, later: Size?, peak: Int }

// Returns the same steps in the order that holds the fewest results. The steps have to combine all
// the pieces, and each has to come after those that it needs.
pub fn fewest_held(steps: [Step], piece_count: Size) -> List<Step> {
  nodes = tree_of(steps, piece_count)

  // A plan can be as deep as it's long, so this keeps its own stack. It lists the steps backward.
  var ordered = List<Step>(), pending = List<Int>()
  if not steps.is_empty() { pending.push(steps.size - 1) }
  while pending.pop() is some(at) {
    ordered.push(steps[at])
    if nodes[at].earlier is some(input) { pending.push(input) }
    if nodes[at].later is some(input) { pending.push(input) }
  }

  ordered.reverse()
  ordered
}

// Returns a node for each step.
fn tree_of(steps: [Step], piece_count: Size) -> List<Node> {
  var nodes = List<Node>(), made_by = List<Size?>.filled(piece_count, none)
  for at, step in steps {
    nodes.push(node_over(made_by[step.left], made_by[step.right], nodes))
    made_by[step.left] = at
  }

  nodes
}

// The input with the higher peak goes first, since its result waits while the other is made.
fn node_over(left: Size?, right: Size?, nodes: [Node]) -> Node {
  (earlier, later) = if peak_of(left, nodes) >= peak_of(right, nodes) {
    (left, right)
  } else {
    (right, left)
  }

  own_peak = Int(earlier is not none) + Int(later is not none) + 1
  peak = max(own_peak, max(peak_of(earlier, nodes), 1 + peak_of(later, nodes)))
  Node { earlier, later, peak }
}

fn peak_of(input: Size?, nodes: [Node]) -> Int {
  if input is some(at) { nodes[at].peak } else { 0 }
}

// Counts the most results that are held at once when the steps are run in this order.
pub fn most_held(steps: [Step], piece_count: Size) -> Int {
  var is_result = List.filled(piece_count, false), held = 0, most = 0
  for step in steps {
    held += 1
    most = max(most, held)
    held -= Int(is_result[step.left]) + Int(is_result[step.right])
    is_result[step.left] = true
  }

  most
}
