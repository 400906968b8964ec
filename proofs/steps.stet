// Why steps of two leave the fold from the left in slot 0. Both kinds of run rest on
// `pairs_give_fold`, since each keeps its slots as `slots_after` says.
//
// In order, each slot holds the fold of a run of neighbors. In any order, no step changes what
// you'd get by folding the slots that are still full.

part of steps

spec fn merged<T>(a: T?, b: T?, combine: fn(take T, take T) -> T) -> T? {
  first = a else return b
  second = b else return a
  combine(first, second)
}

// What each slot holds after these steps.
pub spec fn slots_after<T>(steps: [Step], pieces: [T], combine: fn(take T, take T) -> T) -> [T?] {
  claim result.size == pieces.size

  last = steps.last() else return pieces.map(piece => some(piece))
  slots = slots_after(steps[..steps.size - 1], pieces, combine)
  if last.left >= pieces.size or last.right >= pieces.size { return slots }
  slots
    .with_item_at(last.left, merged(slots[last.left], slots[last.right], combine))
    .with_item_at(last.right, none)
}

proof fn slots_hold_folds<T>(steps: [Step], pieces: [T], combine: fn(take T, take T) -> T) {
  require all_join_neighbors(steps, pieces.size)
  require is_associative(combine)
  claim every slot in 0..pieces.size {
    end = end_of(steps, slot)
    if slot < end {
      end <= pieces.size
        and identical(
          slots_after(steps, pieces, combine)[slot],
          some(folded(pieces, slot, end, combine)),
        )
    }
  }

  if steps.last() is some(last) {
    earlier = steps[..steps.size - 1]
    slots_hold_folds(earlier, pieces, combine)
    folds_join(pieces, last.left, last.right, end_of(earlier, last.right), combine)
  }
}

// Folds the full slots before `end` from the left.
spec fn gathered<T>(slots: [T?], end: Int, combine: fn(take T, take T) -> T) -> T? {
  require 0 <= end <= slots.size

  if end == 0 { return none }
  merged(gathered(slots, end - 1, combine), slots[end - 1], combine)
}

proof fn full_slots_gather_to_fold<T>(
  slots: [T?],
  pieces: [T],
  end: Int,
  combine: fn(take T, take T) -> T,
) {
  require 0 < end <= slots.size, slots.size == pieces.size
  require every slot in 0..end { identical(slots[slot], some(pieces[slot])) }
  claim identical(gathered(slots, end, combine), some(folded(pieces, 0, end, combine)))

  if end > 1 { full_slots_gather_to_fold(slots, pieces, end - 1, combine) }
}

proof fn lone_slot_is_gathered<T>(slots: [T?], end: Int, combine: fn(take T, take T) -> T) {
  require 0 < end <= slots.size, every slot in 1..end { slots[slot] is none }
  claim identical(gathered(slots, end, combine), slots[0])

  if end > 1 { lone_slot_is_gathered(slots, end - 1, combine) }
}

// Any one slot can be folded in last.
proof fn slot_can_go_last<T>(slots: [T?], slot: Int, end: Int, combine: fn(take T, take T) -> T) {
  require 0 <= slot < slots.size, 0 <= end <= slots.size
  require is_associative(combine), is_commutative(combine)

  spec others = gathered(slots.with_item_at(slot, none), end, combine)

  claim identical(
    gathered(slots, end, combine),
    if slot < end { merged(others, slots[slot], combine) } else { others },
  )

  if end > 0 { slot_can_go_last(slots, slot, end - 1, combine) }
}

proof fn step_keeps_gathered<T>(slots: [T?], step: Step, combine: fn(take T, take T) -> T) {
  require step.left < step.right < slots.size, is_associative(combine), is_commutative(combine)

  spec rest = slots.with_item_at(step.left, none).with_item_at(step.right, none)
  spec after = rest.with_item_at(step.left, merged(slots[step.left], slots[step.right], combine))

  claim identical(gathered(after, slots.size, combine), gathered(slots, slots.size, combine))

  slot_can_go_last(slots, step.left, slots.size, combine)
  slot_can_go_last(slots.with_item_at(step.left, none), step.right, slots.size, combine)
  slot_can_go_last(after, step.left, slots.size, combine)
  prove identical(after.with_item_at(step.left, none), rest)
}

proof fn slots_gather_to_fold<T>(steps: [Step], pieces: [T], combine: fn(take T, take T) -> T) {
  require all_join_full_slots(steps, pieces.size)
  require is_associative(combine), is_commutative(combine), pieces.size > 0

  spec slots = slots_after(steps, pieces, combine)

  claim every slot in 0..pieces.size { slots[slot] is none or not is_emptied(steps, slot) }
  claim identical(
    gathered(slots, pieces.size, combine),
    some(folded(pieces, 0, pieces.size, combine)),
  )

  if steps.last() is some(last) {
    earlier = steps[..steps.size - 1]
    slots_gather_to_fold(earlier, pieces, combine)
    before = slots_after(earlier, pieces, combine)
    step_keeps_gathered(before, last, combine)
  } else {
    full_slots_gather_to_fold(slots, pieces, pieces.size, combine)
  }
}

pub proof fn pairs_give_fold<T>(steps: [Step], pieces: [T], combine: fn(take T, take T) -> T) {
  require is_associative(combine), pieces.size > 0
  require is_in_order(steps, pieces.size)
    or (is_complete(steps, pieces.size) and is_commutative(combine))
  claim identical(
    slots_after(steps, pieces, combine)[0],
    some(folded(pieces, 0, pieces.size, combine)),
  )

  if is_in_order(steps, pieces.size) {
    slots_hold_folds(steps, pieces, combine)
  } else {
    slots_gather_to_fold(steps, pieces, combine)
    lone_slot_is_gathered(slots_after(steps, pieces, combine), pieces.size, combine)
  }
}
