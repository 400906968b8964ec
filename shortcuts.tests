import ./steps { grouping_text }

// Both depend on which neighbor is on the left.
fn lopsided_cost(a: Int, b: Int) -> Int { (3 * a + b * b).floor_mod(23) }
fn lopsided_description(a: Int, b: Int) -> Int { a / 2 + b }

// Looks at every pair of neighbors at every step. A tie goes to the leftmost.
fn greedy_grouping(descriptions: [Int]) -> Text {
  var runs = copy descriptions, texts = List.filled_by(runs.size, piece => "{piece}")
  while runs.size > 1 {
    costs = List.filled_by(runs.size - 1, at => lopsided_cost(runs[at], runs[at + 1]))
    at = costs.find_min_by(cost => cost) else panic("there's a pair")
    runs[at] = lopsided_description(runs[at], runs[at + 1])
    texts[at] = "({texts[at]} {texts[at + 1]})"
    _ = runs.remove(at + 1)
    _ = texts.remove(at + 1)
  }

  texts[0]
}

type Sizes = List<u8> where 2 <= it.size <= 40

test "cheapest pairs first joins the cheapest neighbors at every step" (sizes: Sizes) {
  descriptions = sizes.map(Int)
  steps = cheapest_pairs_first(descriptions, lopsided_cost, lopsided_description)
  expect grouping_text(steps, sizes.size) == greedy_grouping(descriptions)
}
