import ./tests/models { Sizes }
import ./steps { grouping_text }

// Both depend on which neighbor is on the left.
fn lopsided_cost(a: Int, b: Int) -> Int { (3 * a + b * b).floor_mod(23) }
fn lopsided_description(a: Int, b: Int) -> Int { a / 2 + b }

// Looks at every pair of neighbors at every step. A tie goes to the leftmost.
fn greedy_grouping(descriptions: [Int]) -> Text {
  var runs = copy descriptions, texts = List.filled_by(runs.size, piece => "{piece}")
  while runs.size > 1 {
    costs = List.filled_by(runs.size - 1, at => lopsided_cost(runs[at], runs[at + 1]))
    at = costs.find_min_by(cost => cost) else panic("there's a pair")
    runs[at] = lopsided_description(runs[at], runs[at + 1])
    texts[at] = "({texts[at]} {texts[at + 1]})"
    _ = runs.remove(at + 1)
    _ = texts.remove(at + 1)
  }

  texts[0]
}

test "cheapest pairs first joins the cheapest neighbors at every step" (sizes: Sizes<2, 40>) {
  descriptions = sizes.map(Int)
  steps = cheapest_pairs_first(descriptions, lopsided_cost, lopsided_description)
  expect grouping_text(steps, sizes.size) == greedy_grouping(descriptions)
}

test "each suffix is folded from the right, and few are kept" {
  count = each(1, 2, 33, 34, 35, 1025, 1026, 3000)
  descriptions = List.filled_by(count, at => at * at % 101)
  var suffixes = copy descriptions
  for at in reverse 0..count - 1 {
    suffixes[at] = lopsided_description(descriptions[at], suffixes[at + 1])
  }

  var kept: List<Suffix<Int>> = [Suffix { start: count - 1, description: descriptions[count - 1] }]
  for start in 0..count {
    expect take_suffix(edit kept, start, descriptions, lopsided_description) == suffixes[start]
    expect kept.size <= 3 * suffixes_per_walk
  }
}

test "the cheapest cut is the first of those that cost the least" (sizes: Sizes<2, 40>) {
  descriptions = sizes.map(Int)
  costs = List.filled_by(sizes.size - 1, last => {
    var prefix = descriptions[0], suffix = descriptions[sizes.size - 1]
    for at in 1..=last { prefix = lopsided_description(prefix, descriptions[at]) }
    for at in reverse last + 1..sizes.size - 1 {
      suffix = lopsided_description(descriptions[at], suffix)
    }

    lopsided_cost(prefix, suffix)
  })

  cut = cheapest_cut(descriptions, lopsided_cost, lopsided_description)
  expect costs.find_min_by(cost => cost) == cut - 1
}
