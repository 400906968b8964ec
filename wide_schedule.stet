// Orders a wide plan's steps so that few intermediate results exist at once. Results are counted as
// in schedule.stet, and Sethi and Ullman's rule is the same for any number of inputs.

import ./schedule { count_held, in_run_order }
import ./wide_steps { Inputs, WideStep }

// `makers` are the steps that make this step's inputs, in the order to run them. `peak` is the most
// results that are held while its own result is made.
type Node { makers: List<Size>, peak: Int }

// Returns the same steps in the order that holds the fewest results. The steps have to combine all
// the pieces, and each has to come after those that it needs.
pub fn fewest_held(steps: [Inputs], piece_count: Size) -> List<Inputs> {
  nodes = tree_of(steps, piece_count)
  in_run_order(steps, (at, edit pending) => pending.extend(nodes[at].makers))
}

// Returns a node for each step. schedule.stet has a quicker version for pairs, and says why.
fn tree_of(steps: [Inputs], piece_count: Size) -> List<Node> {
  var nodes = List<Node>(), made_by = List<Size?>.filled(piece_count, none)
  for at, inputs in steps {
    // The inputs with higher peaks go first, since each result waits while the later ones are made.
    var makers = inputs.filter_map(slot => made_by[slot])
    makers.sort_by(maker => -nodes[maker].peak)

    var peak = makers.size + 1
    for waiting, maker in makers { peak = max(peak, waiting + nodes[maker].peak) }
    nodes.push(Node { makers, peak })
    made_by[inputs[0]] = at
  }

  nodes
}

pub fn most_held(steps: [WideStep], piece_count: Size) -> Int {
  count_held(
    steps,
    piece_count,
    step => step.inputs[0],
    (step, is_result) => step.inputs.count(slot => is_result[slot]),
  )
}
