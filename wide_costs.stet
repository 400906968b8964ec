// What the steps of a wide plan cost.

import ./costs { fit_in, size_in }
import ./steps {
  Step, all_join_full_slots, all_join_neighbors, end_of, is_complete, is_emptied, is_in_order,
}
import ./wide_laws {
  Tree, all_cost, all_fit, all_sizes, all_steps, cost_of, is_allowed, is_possible, list_of_one,
  lists_join, sizes_of, step_count,
}
import ./wide_steps { Inputs, WideStep, are_within, pairs_in, pairs_of }

part proofs/wide_costs

// Whether each step's cost is the size of its result, which is the total size of its inputs.
pub spec fn is_priced(steps: [WideStep], sizes: [Int]) -> Bool {
  last = steps.last() else return true
  is_priced(steps[..steps.size - 1], sizes)
    and fit_in(pairs_of(steps), sizes.size)
    and last.inputs[0] < sizes.size
    and last.cost == size_in(pairs_of(steps), last.inputs[0], sizes)
}

pub fn priced(take steps: List<Inputs>, sizes: [Int]) -> List<WideStep> {
  claim is_priced(result, sizes) and result.size == old steps.size
  claim every at, step in result { step.inputs == (old steps)[at] }

  var slots = sizes.map(size => i128(size)), done = List<WideStep>()
  for inputs in take steps {
    invariant are_sizes_after(slots, pairs_of(done), sizes)

    for count in 1..inputs.size {
      invariant are_sizes_after(slots, pairs_of(done) + pairs_in(inputs[..count]), sizes)

      slots[inputs[0]] += slots[inputs[count]]
    }

    cost = slots[inputs[0]]
    done.push(WideStep { inputs, cost })
  }

  done
}

pub fn total_cost(steps: [WideStep]) -> i128 { steps.sum(step => step.cost) }
