// The steps of a wide plan, each of which may combine many slots, and what can be worked out by
// following them.

import ./steps { Step, text_with_parentheses }

// The slots that one step combines, lowest first. Its result goes in the first, and the rest are
// left empty.
pub type Inputs = List<Size> where it.size >= 2

pub data WideStep { inputs: List<Size>, cost: i128 } where inputs.size >= 2

// Gives each step its cost, which is the size of its result.
pub fn priced(take steps: List<Inputs>, sizes: [Int]) -> List<WideStep> {
  var slots = sizes.map(size => i128(size)), done = List<WideStep>()
  for inputs in take steps {
    for slot in inputs[1..] { slots[inputs[0]] += slots[slot] }
    cost = slots[inputs[0]]
    done.push(WideStep { inputs, cost })
  }

  done
}

pub fn total_cost(steps: [WideStep]) -> i128 { steps.sum(step => step.cost) }

// Whether each step lists its inputs lowest first, and has no more than `width` of them.
pub fn fit_width(steps: [WideStep], width: Int) -> Bool {
  steps.all(step => step.inputs.size <= width and step.inputs.is_sorted())
}

// Splits each step into steps of two, which add one input after another to its first. They move the
// same pieces to the same slots, so what checks a plan of pairs can check a wide one.
pub fn split_into_pairs(steps: [WideStep]) -> List<Step> {
  var pairs = List<Step>()
  for step in steps {
    for right in step.inputs[1..] { pairs.push(Step { left: step.inputs[0], right }) }
  }

  pairs
}

// Moves each value into the step that needs it, so nothing is copied or kept past its last use.
pub fn run<T, E>(
  steps: [WideStep],
  take pieces: List<T>,
  combine: fn(take List<T>) -> T fails E,
) -> T? fails E {
  var slots = List<T?>()
  for piece in take pieces { slots.push(piece) }
  for step in steps {
    var values = List<T>()
    for slot in step.inputs {
      values.push(slots[slot].take() else panic("an input's slot is empty"))
    }

    slots[step.inputs[0]] = combine(values)
  }

  if slots.is_empty() { none } else { slots[0].take() }
}

// Writes the pieces' positions with a pair of parentheses for each step, as in "(0 (1 2) 3)".
pub fn grouping_text(steps: [WideStep], piece_count: Size) -> Text {
  var is_last_input = List.filled(piece_count, false)
  for step in steps { is_last_input[step.inputs[step.inputs.size - 1]] = true }
  text_with_parentheses(split_into_pairs(steps), piece_count, pair => is_last_input[pair.right])
}
