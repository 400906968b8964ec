// The steps of a wide plan, each of which may combine many slots, and what can be worked out by
// following them.

import ./laws { folded }
import ./steps {
  Step, is_complete, is_in_order, pairs_give_fold, slots_after, slots_holding,
  text_with_parentheses,
}
import ./wide_laws { commutes, folded_by_twos, folds_its_list, is_associative_fold, of_two }

part proofs/wide_run

// The slots that one step combines, lowest first. Its result goes in the first, and the rest are
// left empty.
pub type Inputs = List<Size> where it.size >= 2

pub data WideStep { inputs: List<Size>, cost: i128 } where inputs.size >= 2

// Whether each step lists its inputs lowest first, and has no more than `width` of them.
pub spec fn are_within(steps: [WideStep], width: Int) -> Bool {
  every step in steps { step.inputs.size <= width and step.inputs.is_sorted() }
}

pub fn fit_width(steps: [WideStep], width: Int) -> Bool {
  claim result == are_within(steps, width)

  steps.all(step => step.inputs.size <= width and step.inputs.is_sorted())
}

// Steps of two that add the other inputs to the first, one after another.
pub spec fn pairs_in(inputs: [Size]) -> [Step] {
  first = inputs.first() else return []
  inputs[1..].map(right => Step { left: first, right })
}

// These pairs move the same pieces to the same slots as the wide steps do, so what's said of a plan
// of pairs can be said of a wide one.
pub spec fn pairs_of(steps: [WideStep]) -> [Step] {
  last = steps.last() else return []
  pairs_of(steps[..steps.size - 1]) + pairs_in(last.inputs)
}

// Whether two lists have the same steps in the same order, whatever those cost.
pub spec fn have_same_inputs(steps: [WideStep], others: [WideStep]) -> Bool {
  steps.size == others.size and every at, step in steps { step.inputs == others[at].inputs }
}

pub proof fn same_inputs_make_same_pairs(steps: [WideStep], others: [WideStep]) {
  require have_same_inputs(steps, others)
  claim pairs_of(steps) == pairs_of(others)

  if steps.size > 0 {
    same_inputs_make_same_pairs(steps[..steps.size - 1], others[..others.size - 1])
  }
}

pub fn split_into_pairs(steps: [WideStep]) -> List<Step> {
  claim result == pairs_of(steps)

  var pairs = List<Step>()
  for step in steps {
    pairs.extend(step.inputs[1..].map(right => Step { left: step.inputs[0], right }))
  }

  pairs
}

// Moves each value into the step that needs it, so nothing is copied or kept past its last use.
pub fn run<T, E>(
  steps: [WideStep],
  take pieces: List<T>,
  combine: fn(take List<T>) -> T fails E,
) -> T? fails E {
  spec count = old pieces.size
  spec is_a_fold = is_associative_fold(combine)
    and (is_in_order(pairs_of(steps), count)
      or (is_complete(pairs_of(steps), count) and commutes(combine)))
  claim if succeeds and is_a_fold { identical(result, folded_by_twos(old pieces, combine)) }

  var slots = slots_holding(pieces)
  for at, step in steps {
    invariant slots.size == count
    invariant if folds_its_list(combine) {
      are_values_after(slots, steps[..at], old pieces, combine)
    }

    spec before = slots
    values = take_all(edit slots, step.inputs)
    proof if folds_its_list(combine) {
      step_makes_its_pairs(before, slots, values, steps[..at + 1], old pieces, combine)
    }

    slots[step.inputs[0]] = call_combine(values, combine)
  }

  proof if is_a_fold and count > 0 { answer_is_fold(slots, steps, old pieces, combine) }
  if slots.is_empty() { none } else { slots[0].take() }
}

// Every call of `combine` goes through here, so that a claim can say what it's given.
pub fn call_combine<T, E>(take values: List<T>, combine: fn(take List<T>) -> T fails E) -> T
    fails E {
  combine(values)
}

fn take_all<T>(edit slots: List<T?>, inputs: [Size]) -> List<T> {
  claim are_taken_from(old slots, inputs, result) and are_left_of(old slots, inputs, slots)

  var values = List<T>()
  for at, input in inputs {
    invariant are_taken_from(old slots, inputs[..at], values)
    invariant are_left_of(old slots, inputs[..at], slots)

    values.push(slots[input].take() else panic("an input's slot is empty"))
  }

  values
}

// Writes the pieces' positions with a pair of parentheses for each step, as in "(0 (1 2) 3)".
pub fn grouping_text(steps: [WideStep], piece_count: Size) -> Text {
  var is_last_input = List.filled(piece_count, false)
  for step in steps { is_last_input[step.inputs[step.inputs.size - 1]] = true }
  text_with_parentheses(split_into_pairs(steps), piece_count, pair => is_last_input[pair.right])
}
