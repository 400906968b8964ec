// Why steps in any order give the fold from the left, for an associative and commutative function:
// no step changes what you'd get by folding the slots that are still full.

part of steps

spec fn merged<T>(a: T?, b: T?, combine: fn(take T, take T) -> T) -> T? {
  first = a else return b
  second = b else return a
  combine(first, second)
}

// Folds the full slots before `end` from the left.
spec fn gathered<T>(slots: [T?], end: Int, combine: fn(take T, take T) -> T) -> T? {
  require 0 <= end <= slots.size

  if end == 0 { return none }
  merged(gathered(slots, end - 1, combine), slots[end - 1], combine)
}

proof fn full_slots_gather_to_fold<T>(
  slots: [T?],
  pieces: [T],
  end: Int,
  combine: fn(take T, take T) -> T,
) {
  require 0 < end <= slots.size, slots.size == pieces.size
  require every slot in 0..end { identical(slots[slot], some(pieces[slot])) }
  claim identical(gathered(slots, end, combine), some(folded(pieces, 0, end, combine)))

  if end > 1 { full_slots_gather_to_fold(slots, pieces, end - 1, combine) }
}

proof fn lone_slot_is_gathered<T>(slots: [T?], end: Int, combine: fn(take T, take T) -> T) {
  require 0 < end <= slots.size, every slot in 1..end { slots[slot] is none }
  claim identical(gathered(slots, end, combine), slots[0])

  if end > 1 { lone_slot_is_gathered(slots, end - 1, combine) }
}

// Any one slot can be folded in last.
proof fn slot_can_go_last<T>(slots: [T?], slot: Int, end: Int, combine: fn(take T, take T) -> T) {
  require 0 <= slot < slots.size, 0 <= end <= slots.size
  require is_associative(combine), is_commutative(combine)

  spec others = gathered(slots.with_item_at(slot, none), end, combine)

  claim identical(
    gathered(slots, end, combine),
    if slot < end { merged(others, slots[slot], combine) } else { others },
  )

  if end > 0 { slot_can_go_last(slots, slot, end - 1, combine) }
}

proof fn step_keeps_gathered<T>(slots: [T?], step: Step, combine: fn(take T, take T) -> T) {
  require step.left < step.right < slots.size, is_associative(combine), is_commutative(combine)

  spec rest = slots.with_item_at(step.left, none).with_item_at(step.right, none)
  spec after = rest.with_item_at(step.left, merged(slots[step.left], slots[step.right], combine))

  claim identical(gathered(after, slots.size, combine), gathered(slots, slots.size, combine))

  slot_can_go_last(slots, step.left, slots.size, combine)
  slot_can_go_last(slots.with_item_at(step.left, none), step.right, slots.size, combine)
  slot_can_go_last(after, step.left, slots.size, combine)
  prove identical(after.with_item_at(step.left, none), rest)
}
