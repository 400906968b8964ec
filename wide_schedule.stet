// Orders a wide plan's steps so that few intermediate results exist at once. Results are counted as
// in schedule.stet, and Sethi and Ullman's rule is the same for any number of inputs.

import ./wide_steps { Inputs, WideStep }

// `makers` are the steps that make this step's inputs, in the order to run them. `peak` is the most
// results that are held while its own result is made.
type Node { makers: List<Size>, peak: Int }

// Returns the same steps in the order that holds the fewest results. The steps have to combine all
// the pieces, and each has to come after those that it needs.
pub fn fewest_held(steps: [Inputs], piece_count: Size) -> List<Inputs> {
  nodes = tree_of(steps, piece_count)

  // A plan can be as deep as it's long, so this keeps its own stack. It lists the steps backward.
  var ordered = List<Inputs>(), pending = List<Size>()
  if not steps.is_empty() { pending.push(steps.size - 1) }
  while pending.pop() is some(at) {
    ordered.push(steps[at])
    pending.extend(nodes[at].makers)
  }

  ordered.reverse()
  ordered
}

// Returns a node for each step.
fn tree_of(steps: [Inputs], piece_count: Size) -> List<Node> {
  var nodes = List<Node>(), made_by = List<Size?>.filled(piece_count, none)
  for at, inputs in steps {
    // The inputs with higher peaks go first, since each result waits while the later ones are made.
    var makers = inputs.filter_map(slot => made_by[slot])
    makers.sort_by(maker => -nodes[maker].peak)

    var peak = makers.size + 1
    for waiting, maker in makers { peak = max(peak, waiting + nodes[maker].peak) }
    nodes.push(Node { makers, peak })
    made_by[inputs[0]] = at
  }

  nodes
}

// Counts the most results that are held at once when the steps are run in this order.
pub fn most_held(steps: [WideStep], piece_count: Size) -> Int {
  var is_result = List.filled(piece_count, false), held = 0, most = 0
  for step in steps {
    held += 1
    most = max(most, held)
    held -= step.inputs.count(slot => is_result[slot])
    is_result[step.inputs[0]] = true
  }

  most
}
