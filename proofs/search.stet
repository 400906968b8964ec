// Why no grouping is cheaper than the one that the search finds.

part of search

// `best` costs no more than ending its run with this split. If it says that it's consistent, then
// so are both sides, and this split gives its description.
spec fn beats<D: Owned + Copy + Equal>(
  best: Best<D>,
  rows: [List<Best<D>>],
  width: Int,
  start: Int,
  split: Int,
  cost: fn(D, D) -> Int,
  describe: fn(D, D) -> D,
) -> Bool {
  lefts = rows.get(split) else return false
  rights = rows.get(width - 1 - split) else return false
  left = lefts.get(start) else return false
  right = rights.get(start + split + 1) else return false
  if best.is_consistent and not (left.is_consistent and right.is_consistent) { return false }
  best.cost <= left.cost + right.cost + cost(left.description, right.description)
    and (best.description == describe(left.description, right.description)
      or not best.is_consistent)
}

spec fn beats_all<D: Owned + Copy + Equal>(
  best: Best<D>,
  rows: [List<Best<D>>],
  width: Int,
  start: Int,
  cost: fn(D, D) -> Int,
  describe: fn(D, D) -> D,
) -> Bool {
  every split in 0..width { beats(best, rows, width, start, split, cost, describe) }
}

spec fn is_table<D: Owned + Copy + Equal>(
  rows: [List<Best<D>>],
  descriptions: [D],
  cost: fn(D, D) -> Int,
  describe: fn(D, D) -> D,
) -> Bool {
  rows.size > 0
    and (every width, row in rows { row.size == descriptions.size - width })
    and (every start, best in rows[0] {
      best.cost == 0 and best.is_consistent and best.description == descriptions[start]
    })
    and every width, row in rows {
      every start, best in row { beats_all(best, rows, width, start, cost, describe) }
    }
}

proof fn table_grows<D: Owned + Copy + Equal>(
  rows: [List<Best<D>>],
  row: List<Best<D>>,
  descriptions: [D],
  cost: fn(D, D) -> Int,
  describe: fn(D, D) -> D,
) {
  require is_table(rows, descriptions, cost, describe), row.size == descriptions.size - rows.size
  require every start, best in row { beats_all(best, rows, rows.size, start, cost, describe) }
  claim is_table(rows + [row], descriptions, cost, describe)
}

proof fn run_is_cheapest<D: Owned + Copy + Equal>(
  grouping: Grouping,
  start: Int,
  rows: [List<Best<D>>],
  descriptions: [D],
  cost: fn(D, D) -> Int,
  describe: fn(D, D) -> D,
) {
  require is_table(rows, descriptions, cost, describe), rows.size == descriptions.size
  require 0 <= start, start + piece_count(grouping) <= descriptions.size

  spec best = rows[piece_count(grouping) - 1][start]

  require best.is_consistent

  claim best.description == description_of(grouping, start, descriptions, describe)
  claim best.cost <= cost_of(grouping, start, descriptions, cost, describe)

  if grouping is :pair(left, right) {
    run_is_cheapest(left, start, rows, descriptions, cost, describe)
    run_is_cheapest(right, start + piece_count(left), rows, descriptions, cost, describe)
  }
}

proof fn whole_is_cheapest<D: Owned + Copy + Equal>(
  rows: [List<Best<D>>],
  descriptions: [D],
  cost: fn(D, D) -> Int,
  describe: fn(D, D) -> D,
) {
  require is_table(rows, descriptions, cost, describe), rows.size == descriptions.size
  require rows.size == 1 or every best in rows[rows.size - 2] { best.is_consistent }
  claim none_is_cheaper(rows[rows.size - 1][0].cost, descriptions, cost, describe)

  prove every grouping: Grouping {
    if piece_count(grouping) == descriptions.size {
      rows[rows.size - 1][0].cost <= cost_of(grouping, 0, descriptions, cost, describe)
    }
  } by {
    beats_grouping(grouping, rows, descriptions, cost, describe)
  }
}

// Each side of the last step is one of the two longest runs short of the whole, or is one side of
// a split of such a run, and so it's consistent.
proof fn beats_grouping<D: Owned + Copy + Equal>(
  grouping: Grouping,
  rows: [List<Best<D>>],
  descriptions: [D],
  cost: fn(D, D) -> Int,
  describe: fn(D, D) -> D,
) {
  require is_table(rows, descriptions, cost, describe), rows.size == descriptions.size
  require rows.size == 1 or every best in rows[rows.size - 2] { best.is_consistent }
  require piece_count(grouping) == descriptions.size
  claim rows[rows.size - 1][0].cost <= cost_of(grouping, 0, descriptions, cost, describe)

  if grouping is :pair(left, right) {
    middle = piece_count(left)
    run_is_cheapest(left, 0, rows, descriptions, cost, describe)
    run_is_cheapest(right, middle, rows, descriptions, cost, describe)
  }
}
