// Why taking the smaller front of two queues makes results that start with the smallest sums. With
// lower_bound.stet, that shows that no merging is cheaper.

part of smallest_first

// `made` has the size of every result so far, and `last` is the size that was popped last.
spec data Progress {
  made: List<Int> = [],
  pieces_used: Int = 0,
  results_used: Int = 0,
  last: Int = 0,
}

spec fn is_queue_of(piles: [Pile], sizes: [Int]) -> Bool {
  piles.size == sizes.size and every at, pile in piles { pile.size == sizes[at] }
}

spec fn Progress.after_pop(self, rising: [Int]) -> Progress {
  result = @made.get(@results_used)
  if rising.get(@pieces_used) is some(piece) and not (result is some(size) and size < piece) {
    return Progress { ..self, pieces_used: @pieces_used + 1, last: piece }
  }

  Progress { ..self, results_used: @results_used + 1, last: result else 0 }
}

spec fn Progress.after_step(self, rising: [Int]) -> Progress {
  first = @after_pop(rising)
  second = first.after_pop(rising)
  Progress { ..second, made: @made + [first.last + second.last] }
}

// The items before `cut` are at most `level`, and the rest are at least that.
spec fn is_cut_at(xs: [Int], cut: Int, level: Int) -> Bool {
  0 <= cut <= xs.size
    and (every i in 0..cut { xs[i] <= level })
    and every i in cut..xs.size { level <= xs[i] }
}

// What has been popped is no larger than what's waiting.
spec fn took_the_smallest(progress: Progress, rising: [Int]) -> Bool {
  is_rising(rising)
    and is_rising(progress.made)
    and is_cut_at(rising, progress.pieces_used, progress.last)
    and is_cut_at(progress.made, progress.results_used, progress.last)
}

spec fn used_sum(progress: Progress, rising: [Int]) -> Int {
  require took_the_smallest(progress, rising)

  rising[..progress.pieces_used].sum() + progress.made[..progress.results_used].sum()
}

spec fn is_between_steps(progress: Progress, rising: [Int]) -> Bool {
  took_the_smallest(progress, rising)
    and progress.last >= 0
    and (every size in progress.made { size <= 2 * progress.last })
    and progress.pieces_used + progress.results_used == 2 * progress.made.size
    and progress.made.sum() == used_sum(progress, rising)
    and has_least_sums(rising, progress.made)
}

proof fn sorted_slots_give_rising_sizes(sorted: [Int], sizes: [Int]) {
  require is_permutation(sorted, range_list(0, sizes.size))
  require every slot in sorted { 0 <= slot < sizes.size }
  claim is_permutation(sizes, sorted.map(slot => sizes[slot]))

  permutation_map(sorted, range_list(0, sizes.size), slot => sizes.get(slot) else 0)
}

proof fn pop_takes_the_smallest(progress: Progress, rising: [Int]) {
  require took_the_smallest(progress, rising)
  require progress.pieces_used + progress.results_used < rising.size + progress.made.size

  spec next = progress.after_pop(rising)

  claim took_the_smallest(next, rising), next.last >= progress.last
  claim used_sum(next, rising) == used_sum(progress, rising) + next.last
}

// Any other choice of as many inputs gives up some of at most `last` for some of at least that.
proof fn used_sum_is_least(progress: Progress, rising: [Int], pieces: Int, results: Int) {
  require took_the_smallest(progress, rising)
  require 0 <= pieces <= rising.size, 0 <= results <= progress.made.size
  require pieces + results == progress.pieces_used + progress.results_used
  claim used_sum(progress, rising) <= rising[..pieces].sum() + progress.made[..results].sum()
}

proof fn least_sums_grow(rising: [Int], made: [Int], size: Int) {
  require has_least_sums(rising, made), is_least_sum(rising, made + [size], made.size + 1)
  claim has_least_sums(rising, made + [size])
}

proof fn step_keeps_progress(progress: Progress, rising: [Int]) {
  require is_between_steps(progress, rising), progress.made.size < rising.size - 1
  claim is_between_steps(progress.after_step(rising), rising)

  first = progress.after_pop(rising)
  second = first.after_pop(rising)
  next = progress.after_step(rising)
  count = next.made.size
  pop_takes_the_smallest(progress, rising)
  pop_takes_the_smallest(first, rising)
  prove next.made[..next.results_used] == progress.made[..next.results_used]
  prove every results in 0..count {
    if 2 * count - results <= rising.size {
      next.made.sum() <= rising[..2 * count - results].sum() + next.made[..results].sum()
    }
  } by {
    used_sum_is_least(next, rising, 2 * count - results, results)
  }

  least_sums_grow(rising, progress.made, first.last + second.last)
}
