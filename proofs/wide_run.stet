// Why a step that folds its inputs leaves the slots as its pairs would.

part of wide_steps

// Whether the inputs are all different, and `values` has what each of their slots holds.
spec fn are_taken_from<T>(slots: [T?], inputs: [Size], values: [T]) -> Bool {
  values.size == inputs.size
    and (every at, input in inputs {
      input < slots.size and identical(slots[input], some(values[at]))
    })
    and every at in 0..inputs.size {
      every earlier in 0..at { inputs[earlier] != inputs[at] }
    }
}

spec fn are_left_of<T>(slots: [T?], inputs: [Size], rest: [T?]) -> Bool {
  rest.size == slots.size and every slot in 0..slots.size {
    identical(rest[slot], if inputs.has(slot) { none } else { slots[slot] })
  }
}

// Whether the slots hold what they would if these steps had been made as pairs.
spec fn are_values_after<T>(
  slots: [T?],
  steps: [WideStep],
  pieces: [T],
  combine: fn(take List<T>) -> T,
) -> Bool {
  identical(slots, slots_after(pairs_of(steps), pieces, (a, b) => of_two(a, b, combine)))
}

proof fn step_folds_inputs<T>(
  earlier: [WideStep],
  inputs: [Size],
  count: Int,
  values: [T],
  pieces: [T],
  combine: fn(take T, take T) -> T,
) {
  spec before = slots_after(pairs_of(earlier), pieces, combine)

  require 1 <= count <= inputs.size, are_taken_from(before, inputs, values)

  spec after = slots_after(pairs_of(earlier) + pairs_in(inputs[..count]), pieces, combine)

  claim identical(after[inputs[0]], some(folded(values, 0, count, combine)))
  claim every slot in 0..pieces.size {
    slot == inputs[0]
      or identical(after[slot], if inputs[..count].has(slot) { none } else { before[slot] })
  }

  if count > 1 {
    step_folds_inputs(earlier, inputs, count - 1, values, pieces, combine)
    pairs = pairs_of(earlier) + pairs_in(inputs[..count])
    prove pairs[..pairs.size - 1] == pairs_of(earlier) + pairs_in(inputs[..count - 1])
  }
}

// `values` is a List since it's given to `combine`, and a proof's slice may be too long for one.
proof fn step_makes_its_pairs<T>(
  before: [T?],
  rest: [T?],
  values: List<T>,
  steps: [WideStep],
  pieces: [T],
  combine: fn(take List<T>) -> T,
) {
  require steps.size > 0, folds_its_list(combine)

  spec earlier = steps[..steps.size - 1]
  spec inputs = steps[steps.size - 1].inputs

  require are_values_after(before, earlier, pieces, combine)
  require are_taken_from(before, inputs, values), are_left_of(before, inputs, rest)

  claim are_values_after(
    rest.with_item_at(inputs[0], some(combine(values))),
    steps,
    pieces,
    combine,
  )

  step_folds_inputs(earlier, inputs, inputs.size, values, pieces, (a, b) => of_two(a, b, combine))
}

proof fn answer_is_fold<T>(
  slots: [T?],
  steps: [WideStep],
  pieces: [T],
  combine: fn(take List<T>) -> T,
) {
  require pieces.size > 0,
    is_associative_fold(combine),
    are_values_after(slots, steps, pieces, combine)
  require is_in_order(pairs_of(steps), pieces.size)
    or (is_complete(pairs_of(steps), pieces.size) and commutes(combine))
  claim identical(slots[0], folded_by_twos(pieces, combine))

  pairs_give_fold(pairs_of(steps), pieces, (a, b) => of_two(a, b, combine))
}
