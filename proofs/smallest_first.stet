// Why filling each step from the smaller front of two queues makes results that start with the
// smallest sums. With lower_bound.stet, that shows that no tree is better.

part of smallest_first

// `made` has the size of every result so far, and `last` is the size that was popped last.
spec data Progress {
  made: List<Int> = [],
  pieces_used: Int = 0,
  results_used: Int = 0,
  last: Int = 0,
}

spec fn sizes_in(piles: [Pile]) -> [Int] { piles.map(pile => pile.size) }

spec fn is_queue_of(piles: [Pile], sizes: [Int]) -> Bool {
  piles.size == sizes.size and every at, pile in piles { pile.size == sizes[at] }
}

spec fn Progress.after_pop(self, rising: [Int]) -> Progress {
  result = @made.get(@results_used)
  if rising.get(@pieces_used) is some(piece) and not (result is some(size) and size < piece) {
    return Progress { ..self, pieces_used: @pieces_used + 1, last: piece }
  }

  Progress { ..self, results_used: @results_used + 1, last: result else 0 }
}

// The items before `cut` are at most `level`, and the rest are at least that.
spec fn is_cut_at(xs: [Int], cut: Int, level: Int) -> Bool {
  0 <= cut <= xs.size
    and (every i in 0..cut { xs[i] <= level })
    and every i in cut..xs.size { level <= xs[i] }
}

// What has been popped is no larger than what's waiting.
spec fn took_the_smallest(progress: Progress, rising: [Int]) -> Bool {
  is_rising(rising)
    and is_rising(progress.made)
    and is_cut_at(rising, progress.pieces_used, progress.last)
    and is_cut_at(progress.made, progress.results_used, progress.last)
}

spec fn used_sum(progress: Progress, rising: [Int]) -> Int {
  require took_the_smallest(progress, rising)

  rising[..progress.pieces_used].sum() + progress.made[..progress.results_used].sum()
}

spec fn is_between_steps(progress: Progress, rising: [Int], width: Int, spare: Int) -> Bool {
  took_the_smallest(progress, rising)
    and progress.last >= 0
    and (every size in progress.made { size <= width * progress.last })
    and progress.pieces_used + progress.results_used
      == (if progress.made.is_empty() { 0 } else { progress.made.size * width - spare })
    and progress.made.sum() == used_sum(progress, rising)
    and has_least_sums(rising, progress.made, width, spare)
}

// Since `before`, `count` piles have been popped, and they add up to `size`.
spec fn has_popped(
  progress: Progress,
  before: Progress,
  count: Int,
  size: Int,
  rising: [Int],
) -> Bool {
  took_the_smallest(progress, rising)
    and took_the_smallest(before, rising)
    and progress.made == before.made
    and progress.pieces_used + progress.results_used
      == before.pieces_used + before.results_used + count
    and used_sum(progress, rising) == used_sum(before, rising) + size
    and 0 <= before.last <= progress.last
    and 0 <= count * before.last <= size <= count * progress.last
    and (count == 0 or progress.last <= size)
}

proof fn pop_takes_the_smallest(progress: Progress, rising: [Int]) {
  require took_the_smallest(progress, rising)
  require progress.pieces_used + progress.results_used < rising.size + progress.made.size

  spec next = progress.after_pop(rising)

  claim took_the_smallest(next, rising), next.last >= progress.last
  claim used_sum(next, rising) == used_sum(progress, rising) + next.last
}

// Any other choice of as many inputs gives up some of at most `last` for some of at least that.
proof fn used_sum_is_least(progress: Progress, rising: [Int], pieces: Int, results: Int) {
  require took_the_smallest(progress, rising)
  require 0 <= pieces <= rising.size, 0 <= results <= progress.made.size
  require pieces + results == progress.pieces_used + progress.results_used
  claim used_sum(progress, rising) <= rising[..pieces].sum() + progress.made[..results].sum()
}

proof fn pop_fills_step(
  progress: Progress,
  before: Progress,
  count: Int,
  size: Int,
  rising: [Int],
) {
  require has_popped(progress, before, count, size, rising), count >= 0
  require progress.pieces_used + progress.results_used < rising.size + progress.made.size

  spec next = progress.after_pop(rising)

  claim has_popped(next, before, count + 1, size + next.last, rising)

  pop_takes_the_smallest(progress, rising)
}

proof fn least_sums_grow(rising: [Int], made: [Int], size: Int, width: Int, spare: Int) {
  require has_least_sums(rising, made, width, spare)
  require is_least_sum(rising, made + [size], made.size + 1, width, spare)
  claim has_least_sums(rising, made + [size], width, spare)
}

proof fn step_keeps_progress(
  progress: Progress,
  before: Progress,
  size: Int,
  rising: [Int],
  width: Int,
  spare: Int,
) {
  require is_between_steps(before, rising, width, spare), 0 <= spare <= width - 2
  require has_popped(
    progress,
    before,
    if before.made.is_empty() { width - spare } else { width },
    size,
    rising,
  )

  spec next = Progress { ..progress, made: progress.made + [size] }

  claim is_between_steps(next, rising, width, spare)

  count = next.made.size
  prove every results in 0..count {
    pieces = count * width - spare - results
    if 0 <= pieces <= rising.size {
      next.made.sum() <= rising[..pieces].sum() + next.made[..results].sum()
    }
  } by {
    used_sum_is_least(next, rising, count * width - spare - results, results)
  }

  least_sums_grow(rising, progress.made, size, width, spare)
}
