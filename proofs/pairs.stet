// Why steps of two leave the fold from the left in slot 0, for a run that doesn't make them one by
// one, as a wide plan's doesn't.

part of steps

// What each slot holds after these steps.
pub spec fn slots_after<T>(steps: [Step], pieces: [T], combine: fn(take T, take T) -> T) -> [T?] {
  claim result.size == pieces.size

  last = steps.last() else return pieces.map(piece => some(piece))
  slots = slots_after(steps[..steps.size - 1], pieces, combine)
  if last.left >= pieces.size or last.right >= pieces.size { return slots }
  slots
    .with_item_at(last.left, merged(slots[last.left], slots[last.right], combine))
    .with_item_at(last.right, none)
}

proof fn slots_hold_folds<T>(steps: [Step], pieces: [T], combine: fn(take T, take T) -> T) {
  require every at in 0..steps.size { joins_neighbors(steps, at, pieces.size) }
  require is_associative(combine)
  claim every slot in 0..pieces.size {
    end = end_of(steps, slot)
    if slot < end {
      end <= pieces.size
        and identical(
          slots_after(steps, pieces, combine)[slot],
          some(folded(pieces, slot, end, combine)),
        )
    }
  }

  if steps.last() is some(last) {
    earlier = steps[..steps.size - 1]
    slots_hold_folds(earlier, pieces, combine)
    folds_join(pieces, last.left, last.right, end_of(earlier, last.right), combine)
  }
}

proof fn slots_gather_to_fold<T>(steps: [Step], pieces: [T], combine: fn(take T, take T) -> T) {
  require every at in 0..steps.size { joins_full_slots(steps, at, pieces.size) }
  require is_associative(combine), is_commutative(combine), pieces.size > 0

  spec slots = slots_after(steps, pieces, combine)

  claim every slot in 0..pieces.size { slots[slot] is none or not is_emptied(steps, slot) }
  claim identical(
    gathered(slots, pieces.size, combine),
    some(folded(pieces, 0, pieces.size, combine)),
  )

  if steps.last() is some(last) {
    earlier = steps[..steps.size - 1]
    slots_gather_to_fold(earlier, pieces, combine)
    before = slots_after(earlier, pieces, combine)
    step_keeps_gathered(before, last, combine)
  } else {
    full_slots_gather_to_fold(slots, pieces, pieces.size, combine)
  }
}

pub proof fn pairs_give_fold<T>(steps: [Step], pieces: [T], combine: fn(take T, take T) -> T) {
  require is_associative(combine), pieces.size > 0
  require is_in_order(steps, pieces.size)
    or (is_complete(steps, pieces.size) and is_commutative(combine))
  claim identical(
    slots_after(steps, pieces, combine)[0],
    some(folded(pieces, 0, pieces.size, combine)),
  )

  if is_in_order(steps, pieces.size) {
    slots_hold_folds(steps, pieces, combine)
  } else {
    slots_gather_to_fold(steps, pieces, combine)
    lone_slot_is_gathered(slots_after(steps, pieces, combine), pieces.size, combine)
  }
}
