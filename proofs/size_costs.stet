// Why steps that use each piece once cost what the merging that they make does.

part of costs

// What each slot holds after these steps.
spec fn mergings_after(steps: [Step], sizes: [Int]) -> [Merging?] {
  require fit_in(steps, sizes.size)
  claim result.size == sizes.size

  last = steps.last() else return sizes.map(size => some(Merging.sized(size)))
  slots = mergings_after(steps[..steps.size - 1], sizes)
  left = slots[last.left] else return slots
  right = slots[last.right] else return slots
  slots.with_item_at(last.left, some(Merging.merge(left, right))).with_item_at(last.right, none)
}

spec fn spent_on(slot: Merging?) -> Int {
  if slot is some(merging) { size_cost_of(merging) } else { 0 }
}

spec fn copies_in(slot: Merging?, size: Int) -> Int {
  if slot is some(merging) { sizes_of(merging).count_of(size) } else { 0 }
}

proof fn slots_hold_mergings(steps: [Step], sizes: [Int]) {
  require all_join_full_slots(steps, sizes.size), fit_in(steps, sizes.size)

  spec slots = mergings_after(steps, sizes)

  claim every slot in 0..sizes.size { (slots[slot] is none) == is_emptied(steps, slot) }
  claim every slot in 0..sizes.size {
    if slots[slot] is some(merging) { sizes_of(merging).sum() == size_in(steps, slot, sizes) }
  }

  claim slots.sum(slot => spent_on(slot)) == size_cost(steps, sizes)

  if steps.size > 0 { slots_hold_mergings(steps[..steps.size - 1], sizes) }
}

proof fn slots_keep_every_size(steps: [Step], sizes: [Int], size: Int) {
  require fit_in(steps, sizes.size), every step in steps { step.left != step.right }
  claim mergings_after(steps, sizes).sum(slot => copies_in(slot, size)) == sizes.count_of(size)

  if steps.size > 0 { slots_keep_every_size(steps[..steps.size - 1], sizes, size) }
}

pub proof fn steps_cost_as_a_merging(steps: [Step], sizes: [Int]) {
  require is_complete(steps, sizes.size), fit_in(steps, sizes.size)
  claim sizes.is_empty() or is_cost_of_a_merging(size_cost(steps, sizes), sizes)

  if sizes.is_empty() { return }
  slots = mergings_after(steps, sizes)
  slots_hold_mergings(steps, sizes)

  if slots[0] is some(whole) {
    prove every size in sizes_of(whole) + sizes {
      sizes_of(whole).count_of(size) == sizes.count_of(size)
    } by {
      slots_keep_every_size(steps, sizes, size)
      prove slots.sum(slot => copies_in(slot, size)) == copies_in(slots[0], size)
    }
  }
}
