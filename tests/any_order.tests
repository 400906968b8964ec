import foldplan { NegativeSize, plan, plan_in_any_order }
import random
import ./models { Sizes, add }

test "the two smallest are combined first, wherever they are" {
  best = plan_in_any_order([1, 100, 2, 50])
  expect "{best}" == "(((0 2) 3) 1) costs 209 (exact)"
  expect best.method == :smallest_first
}

test "without permission to reorder, the pieces keep their order" {
  expect "{plan([1, 100, 2, 50], add, add)}" == "((0 1) (2 3)) costs 306 (exact)"
}

// Tries every pair at every step.
fn least_cost(sizes: [Int]) -> Int {
  var costs = List<Int>()
  for j in 0..sizes.size {
    for i in 0..j {
      var rest = copy sizes
      rest[i] += sizes[j]
      _ = rest.remove(j)
      costs.push(rest[i] + least_cost(rest))
    }
  }

  costs.min() else 0
}

test "no order or grouping beats the plan" (sizes: Sizes<0, 6>) {
  expect plan_in_any_order(sizes.map(Int)).cost == least_cost(sizes.map(Int))
}

test "no order or grouping beats the plan when sizes tie or are zero" {
  sizes = [each(0..4), each(0..4), each(0..4), each(0..4), 2]
  expect plan_in_any_order(sizes).cost == least_cost(sizes)
}

// Sorts everything again at every step.
fn two_smallest_cost(sizes: [Int]) -> i128 {
  var piles = sizes.map(size => i128(size)), total: i128 = 0
  while piles.size > 1 {
    piles.sort()
    piles[1] += piles[0]
    total += piles[1]
    _ = piles.remove(0)
  }

  total
}

test "a long list of sizes, small or huge, costs what the textbook method gives" (seed: u32) {
  var rng = random.new(seed)
  bits = 1 + rng.below(62)
  sizes = List.filled_by(rng.below(100), _ => rng.below(1 << bits))
  expect plan_in_any_order(sizes).cost == two_smallest_cost(sizes)
}

test "a run uses each piece once, and spends what the plan predicts" (sizes: List<u32>) {
  best = plan_in_any_order(sizes.map(Int))
  var spent = 0
  total = best.run(sizes.map(Int), (a, b) => {
    spent += a + b
    a + b
  })

  expect spent == best.cost
  expect total == if sizes.is_empty() { none } else { sizes.map(Int).sum() }
  expect sizes.is_empty() or 1 << best.most_held() <= 2 * sizes.size

  positions = List.filled_by(sizes.size, position => position)
  gathered = best.run(positions.map(position => List.filled(1, position)), (a, b) => a + b)
  expect (gathered else []).sorted() == positions
}

test "a run makes the grouping that the plan shows" (first: u8, rest: Sizes<0, 40>) {
  best = plan_in_any_order([Int(first)] + rest.map(Int))
  names = List.filled_by(best.piece_count, piece => "{piece}")
  expect best.run(names, (a, b) => "({a} {b})") == best.grouping()
}

test "sizes may add up to more than an Int" {
  expect plan_in_any_order(List.filled(4, Int.max_value())).cost == i128(Int.max_value()) * 8
}

test "a negative size is refused" {
  expect plan_in_any_order([3, 0, -1, -2]) fails NegativeSize { position: 2 }
  expect "{NegativeSize { position: 2 }}" == "piece 2 has a negative size"
}
