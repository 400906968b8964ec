// Why filling each step from the smaller front of two queues makes results that start with the
// smallest sums. With wide_lower_bound.stet, that shows that no tree is better.

part of smallest_first

spec fn sizes_in(piles: [Pile]) -> [Int] { piles.map(pile => pile.size) }

spec fn is_between_wide_steps(progress: Progress, rising: [Int], width: Int, spare: Int) -> Bool {
  took_the_smallest(progress, rising)
    and progress.last >= 0
    and (every size in progress.made { size <= width * progress.last })
    and progress.pieces_used + progress.results_used
      == (if progress.made.is_empty() { 0 } else { progress.made.size * width - spare })
    and progress.made.sum() == used_sum(progress, rising)
    and has_least_wide_sums(rising, progress.made, width, spare)
}

// Since `before`, `count` piles have been popped, and they add up to `size`.
spec fn has_popped(
  progress: Progress,
  before: Progress,
  count: Int,
  size: Int,
  rising: [Int],
) -> Bool {
  took_the_smallest(progress, rising)
    and took_the_smallest(before, rising)
    and progress.made == before.made
    and progress.pieces_used + progress.results_used
      == before.pieces_used + before.results_used + count
    and used_sum(progress, rising) == used_sum(before, rising) + size
    and 0 <= before.last <= progress.last
    and 0 <= count * before.last <= size <= count * progress.last
    and (count == 0 or progress.last <= size)
}

proof fn pop_fills_step(
  progress: Progress,
  before: Progress,
  count: Int,
  size: Int,
  rising: [Int],
) {
  require has_popped(progress, before, count, size, rising), count >= 0
  require progress.pieces_used + progress.results_used < rising.size + progress.made.size

  spec next = progress.after_pop(rising)

  claim has_popped(next, before, count + 1, size + next.last, rising)

  pop_takes_the_smallest(progress, rising)
}

proof fn least_wide_sums_grow(rising: [Int], made: [Int], size: Int, width: Int, spare: Int) {
  require has_least_wide_sums(rising, made, width, spare)
  require is_least_wide_sum(rising, made + [size], made.size + 1, width, spare)
  claim has_least_wide_sums(rising, made + [size], width, spare)
}

proof fn wide_step_keeps_progress(
  progress: Progress,
  before: Progress,
  size: Int,
  rising: [Int],
  width: Int,
  spare: Int,
) {
  require is_between_wide_steps(before, rising, width, spare), 0 <= spare <= width - 2
  require has_popped(
    progress,
    before,
    if before.made.is_empty() { width - spare } else { width },
    size,
    rising,
  )

  spec next = Progress { ..progress, made: progress.made + [size] }

  claim is_between_wide_steps(next, rising, width, spare)

  count = next.made.size
  prove every results in 0..count {
    pieces = count * width - spare - results
    if 0 <= pieces <= rising.size {
      next.made.sum() <= rising[..pieces].sum() + next.made[..results].sum()
    }
  } by {
    used_sum_is_least(next, rising, count * width - spare - results, results)
  }

  least_wide_sums_grow(rising, progress.made, size, width, spare)
}
