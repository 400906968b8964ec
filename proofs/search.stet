// Why no grouping is cheaper than the one that the search finds, and why it says that it's exact
// just when the descriptions agree.

part of search

// `best` costs no more than ending its run with this split. If it says that it's consistent, then
// so are both sides, and this split gives its description.
spec fn beats<D: Owned + Copy + Equal>(
  best: Best<D>,
  rows: [List<Best<D>>],
  extra: Int,
  start: Int,
  split: Int,
  cost: fn(D, D) -> Int,
  describe: fn(D, D) -> D,
) -> Bool {
  lefts = rows.get(split) else return false
  rights = rows.get(extra - 1 - split) else return false
  left = lefts.get(start) else return false
  right = rights.get(start + split + 1) else return false
  if best.is_consistent and not (left.is_consistent and right.is_consistent) { return false }
  best.cost <= left.cost + right.cost + cost(left.description, right.description)
    and (best.description == describe(left.description, right.description)
      or not best.is_consistent)
}

spec fn beats_all<D: Owned + Copy + Equal>(
  best: Best<D>,
  rows: [List<Best<D>>],
  extra: Int,
  start: Int,
  cost: fn(D, D) -> Int,
  describe: fn(D, D) -> D,
) -> Bool {
  every split in 0..extra { beats(best, rows, extra, start, split, cost, describe) }
}

spec fn is_table<D: Owned + Copy + Equal>(
  rows: [List<Best<D>>],
  descriptions: [D],
  cost: fn(D, D) -> Int,
  describe: fn(D, D) -> D,
) -> Bool {
  rows.size > 0
    and (every extra, row in rows { row.size == descriptions.size - extra })
    and (every start, best in rows[0] {
      best.cost == 0 and best.is_consistent and best.description == descriptions[start]
    })
    and every extra, row in rows {
      every start, best in row { beats_all(best, rows, extra, start, cost, describe) }
    }
}

proof fn table_grows<D: Owned + Copy + Equal>(
  rows: [List<Best<D>>],
  row: List<Best<D>>,
  descriptions: [D],
  cost: fn(D, D) -> Int,
  describe: fn(D, D) -> D,
) {
  require equality_is_reliable<D>()
  require is_table(rows, descriptions, cost, describe), row.size == descriptions.size - rows.size
  require every start, best in row { beats_all(best, rows, rows.size, start, cost, describe) }
  claim is_table(rows + [row], descriptions, cost, describe)
}

proof fn run_is_cheapest<D: Owned + Copy + Equal>(
  grouping: Grouping,
  start: Int,
  rows: [List<Best<D>>],
  descriptions: [D],
  cost: fn(D, D) -> Int,
  describe: fn(D, D) -> D,
) {
  require equality_is_reliable<D>()
  require is_table(rows, descriptions, cost, describe), piece_count(grouping) <= rows.size
  require 0 <= start, start + piece_count(grouping) <= descriptions.size

  spec best = rows[piece_count(grouping) - 1][start]

  require best.is_consistent

  claim best.description == description_of(grouping, start, descriptions, describe)
  claim best.cost <= cost_of(grouping, start, descriptions, cost, describe)

  if grouping is :pair(left, right) {
    run_is_cheapest(left, start, rows, descriptions, cost, describe)
    run_is_cheapest(right, start + piece_count(left), rows, descriptions, cost, describe)
  }
}

proof fn whole_is_cheapest<D: Owned + Copy + Equal>(
  rows: [List<Best<D>>],
  descriptions: [D],
  cost: fn(D, D) -> Int,
  describe: fn(D, D) -> D,
) {
  require equality_is_reliable<D>()
  require is_table(rows, descriptions, cost, describe), rows.size == descriptions.size
  require rows.size == 1 or every best in rows[rows.size - 2] { best.is_consistent }
  claim none_is_cheaper(rows[rows.size - 1][0].cost, descriptions, cost, describe)

  prove every grouping: Grouping {
    if piece_count(grouping) == descriptions.size {
      rows[rows.size - 1][0].cost <= cost_of(grouping, 0, descriptions, cost, describe)
    }
  } by {
    beats_grouping(grouping, rows, descriptions, cost, describe)
  }
}

// Each side of the last step is one of the two longest runs short of the whole, or is one side of
// a split of such a run, and so it's consistent.
proof fn beats_grouping<D: Owned + Copy + Equal>(
  grouping: Grouping,
  rows: [List<Best<D>>],
  descriptions: [D],
  cost: fn(D, D) -> Int,
  describe: fn(D, D) -> D,
) {
  require equality_is_reliable<D>()
  require is_table(rows, descriptions, cost, describe), rows.size == descriptions.size
  require rows.size == 1 or every best in rows[rows.size - 2] { best.is_consistent }
  require piece_count(grouping) == descriptions.size
  claim rows[rows.size - 1][0].cost <= cost_of(grouping, 0, descriptions, cost, describe)

  if grouping is :pair(left, right) {
    middle = piece_count(left)
    run_is_cheapest(left, 0, rows, descriptions, cost, describe)
    run_is_cheapest(right, middle, rows, descriptions, cost, describe)
  }
}

// The description that this split gives its run, or none unless both sides are consistent.
spec fn split_description<D: Owned + Copy + Equal>(
  rows: [List<Best<D>>],
  extra: Int,
  start: Int,
  split: Int,
  describe: fn(D, D) -> D,
) -> D? {
  lefts = rows.get(split) else return none
  rights = rows.get(extra - 1 - split) else return none
  left = lefts.get(start) else return none
  right = rights.get(start + split + 1) else return none
  if not (left.is_consistent and right.is_consistent) { return none }
  describe(left.description, right.description)
}

spec fn splits_agree<D: Owned + Copy + Equal>(
  rows: [List<Best<D>>],
  extra: Int,
  start: Int,
  describe: fn(D, D) -> D,
) -> Bool {
  first = split_description(rows, extra, start, 0, describe)
  first is not none and every split in 0..extra {
    split_description(rows, extra, start, split, describe) == first
  }
}

// If the descriptions agree, then every run in this row is consistent, unless it's the whole list.
spec fn has_no_false_alarm<D: Owned + Copy + Equal>(
  row: [Best<D>],
  extra: Int,
  descriptions: [D],
  describe: fn(D, D) -> D,
) -> Bool {
  extra >= descriptions.size - 1
    or not descriptions_agree(descriptions, describe)
    or every best in row { best.is_consistent }
}

// If the descriptions agree and the shorter runs are consistent, then this run will be too.
proof fn agreement_reaches_splits<D: Owned + Copy + Equal>(
  start: Int,
  rows: [List<Best<D>>],
  descriptions: [D],
  cost: fn(D, D) -> Int,
  describe: fn(D, D) -> D,
) {
  require equality_is_reliable<D>()
  require is_table(rows, descriptions, cost, describe), 0 <= start < descriptions.size - rows.size
  require every extra, row in rows { has_no_false_alarm(row, extra, descriptions, describe) }
  claim if descriptions_agree(descriptions, describe) and rows.size < descriptions.size - 1 {
    splits_agree(rows, rows.size, start, describe)
  }

  if not descriptions_agree(descriptions, describe) or rows.size >= descriptions.size - 1 { return }
  whole = description_of(from_the_left(rows.size + 1), start, descriptions, describe)
  prove every split in 0..rows.size {
    split_description(rows, rows.size, start, split, describe) == whole
  } by {
    left = from_the_left(split + 1)
    right = from_the_left(rows.size - split)
    run_is_cheapest(left, start, rows, descriptions, cost, describe)
    run_is_cheapest(right, start + split + 1, rows, descriptions, cost, describe)
    prove description_of(:pair(left, right), start, descriptions, describe) == whole
  }
}

proof fn consistent_runs_agree<D: Owned + Copy + Equal>(
  rows: [List<Best<D>>],
  descriptions: [D],
  cost: fn(D, D) -> Int,
  describe: fn(D, D) -> D,
) {
  require equality_is_reliable<D>()
  require is_table(rows, descriptions, cost, describe), rows.size == descriptions.size
  require rows.size == 1 or every best in rows[rows.size - 2] { best.is_consistent }
  claim descriptions_agree(descriptions, describe)

  prove every grouping: Grouping {
    if piece_count(grouping) < rows.size {
      every start in 0..=rows.size - piece_count(grouping) {
        description_of(grouping, start, descriptions, describe)
          == rows[piece_count(grouping) - 1][start].description
      }
    }
  } by {
    extra = piece_count(grouping) - 1
    prove every start in 0..rows.size - extra {
      description_of(grouping, start, descriptions, describe) == rows[extra][start].description
    } by {
      shorter_run_is_consistent(extra, start, rows, descriptions, cost, describe)
      run_is_cheapest(grouping, start, rows, descriptions, cost, describe)
    }
  }
}

proof fn shorter_run_is_consistent<D: Owned + Copy + Equal>(
  extra: Int,
  start: Int,
  rows: [List<Best<D>>],
  descriptions: [D],
  cost: fn(D, D) -> Int,
  describe: fn(D, D) -> D,
) {
  require equality_is_reliable<D>()
  require is_table(rows, descriptions, cost, describe), rows.size == descriptions.size
  require 0 <= extra < rows.size - 1, 0 <= start < rows.size - extra
  require every best in rows[rows.size - 2] { best.is_consistent }
  decreases rows.size - extra
  claim rows[extra][start].is_consistent

  if extra < rows.size - 2 {
    outer = max(start - 1, 0)
    shorter_run_is_consistent(extra + 1, outer, rows, descriptions, cost, describe)
  }
}
