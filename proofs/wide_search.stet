// Why no grouping of neighbors is better than the one that the wide search finds.

part of wide_search

// Unlike a plain List, this one may be of any length.
spec data Forest { trees: List<Tree> }

// No way to cut the run down to at most `most` values scores less than `least`.
spec fn is_floor(least: Int, most: Int, run: [Int], width: Int, scale: Int) -> Bool {
  opaque

  every forest: Forest {
    trees = forest.trees
    if trees.size <= most and all_fit(trees, width) and all_sizes(trees) == run {
      least <= score_of(trees, scale)
    }
  }
}

spec fn score_of(trees: [Tree], scale: Int) -> Int { all_cost(trees) * scale + all_steps(trees) }

proof fn zero_is_a_floor(most: Int, run: [Int], width: Int, scale: Int) {
  require none_is_negative(run), scale >= 0
  claim is_floor(0, most, run, width, scale)

  prove every forest: Forest {
    trees = forest.trees
    if all_fit(trees, width) and all_sizes(trees) == run { 0 <= score_of(trees, scale) }
  } by {
    steps_match_pieces(forest.trees, width)
  }
}

proof fn step_raises_floor(least: Int, run: [Int], width: Int, scale: Int) {
  require is_floor(least, width, run, width, scale), run.size >= 2

  spec raised = least + run.sum() * scale + 1

  claim is_floor(raised, 1, run, width, scale)

  unfold is_floor(raised, 1, run, width, scale)
}

// Cuts the trees into at most `most` on the left and the rest on the right. A lone tree loses its
// first input to the left, which costs no more.
spec fn sides_of(trees: [Tree], most: Int) -> (List<Tree>, List<Tree>) {
  require trees.size > 0, most > 0

  if trees.size == 1 and trees[0] is :step(inputs) and inputs.size >= 2 {
    return (inputs[..1], if inputs.size == 2 { inputs[1..] } else { [Tree.step(inputs[1..])] })
  }

  cut = min(most, trees.size - 1)
  (trees[..cut], trees[cut..])
}

proof fn sides_score_no_more(trees: [Tree], most: Int, width: Int, scale: Int) {
  require trees.size > 0, most > 0, scale >= 0, all_fit(trees, width)
  require all_sizes(trees).size >= 2, none_is_negative(all_sizes(trees))

  spec left = sides_of(trees, most).0
  spec right = sides_of(trees, most).1

  claim 1 <= left.size <= most, 1 <= right.size <= max(1, trees.size - most)
  claim all_fit(left, width), all_fit(right, width)
  claim all_sizes(left) + all_sizes(right) == all_sizes(trees)
  claim score_of(left, scale) + score_of(right, scale) <= score_of(trees, scale)

  lists_join(left, right, width)
  if trees.size > 1 {
    prove left + right == trees
  } else {
    prove trees == [trees[0]]
    list_of_one(trees[0], width)
    if trees[0] is :step(inputs) {
      prove inputs[..1] + inputs[1..] == inputs
      lists_join(inputs[..1], inputs[1..], width)
      list_of_one(Tree.step(inputs[1..]), width)
      prove all_sizes(right) == all_sizes(inputs[1..])
      prove all_sizes(trees) == all_sizes(left) + all_sizes(right)
      prove none_is_negative(all_sizes(left)) and none_is_negative(all_sizes(right))
      prove all_sizes(left).sum() >= 0 and all_sizes(right).sum() >= 0
      prove all_cost(left) + all_cost(right) <= all_cost(trees)
      prove all_steps(left) + all_steps(right) <= all_steps(trees)
    }
  }
}

spec fn score_in(layers: [Layer], extra: Int, tier: Int, start: Int) -> Int {
  layer = layers.get(extra) else return 0
  row = layer.get(tier) else return 0
  row.get(start) else 0
}

// What a run that's one piece longer than those in the last layer scores if it's split here.
spec fn split_score(layers: [Layer], tiers: [Int], tier: Int, start: Int, split: Int) -> Int {
  require 0 < tier < tiers.size

  right = if tiers[tier] % 2 == 0 { tier - 1 } else { 0 }
  score_in(layers, split, tier - 1, start)
    + score_in(layers, layers.size - 1 - split, right, start + split + 1)
}

spec fn beats_splits(
  least: Int,
  splits: Int,
  layers: [Layer],
  tiers: [Int],
  tier: Int,
  start: Int,
) -> Bool {
  0 < tier < tiers.size
    and every split in 0..splits { least <= split_score(layers, tiers, tier, start, split) }
}

spec fn are_tiers(tiers: [Int], lowest: Int, width: Int) -> Bool {
  tiers.size > 0
    and tiers[0] == lowest
    and tiers[tiers.size - 1] == width
    and (every count in tiers { count >= 1 })
    and every tier in 1..tiers.size {
      tiers[tier] == if tiers[tier] % 2 == 0 { 2 * tiers[tier - 1] } else { tiers[tier - 1] + 1 }
    }
}

spec fn is_row(row: [Score], extra: Int, most: Int, sizes: [Int], width: Int) -> Bool {
  extra >= 0 and row.size == sizes.size - extra and every start, least in row {
    is_floor(least, most, sizes[start..start + extra + 1], width, sizes.size)
  }
}

spec fn is_layer(layer: [List<Score>], extra: Int, tiers: [Int], sizes: [Int], width: Int) -> Bool {
  layer.size == tiers.size
    and every tier, row in layer { is_row(row, extra, tiers[tier], sizes, width) }
}

spec fn is_table(layers: [Layer], tiers: [Int], sizes: [Int], width: Int) -> Bool {
  0 < layers.size <= sizes.size
    and width >= 2
    and are_tiers(tiers, 1, width)
    and none_is_negative(sizes)
    and every extra, layer in layers { is_layer(layer, extra, tiers, sizes, width) }
}

proof fn table_holds(
  trees: [Tree],
  layers: [Layer],
  tiers: [Int],
  tier: Int,
  start: Int,
  extra: Int,
  sizes: [Int],
  width: Int,
) {
  require is_table(layers, tiers, sizes, width), 0 <= tier < tiers.size
  require 0 <= extra < layers.size, 0 <= start < sizes.size - extra
  require trees.size <= tiers[tier],
    all_fit(trees, width),
    all_sizes(trees) == sizes[start..start + extra + 1]
  claim score_in(layers, extra, tier, start) <= score_of(trees, sizes.size)

  prove is_layer(layers[extra], extra, tiers, sizes, width)
}

// This is the heart of the proof: some split of the run scores no more than these trees do.
proof fn some_split_beats(
  trees: [Tree],
  least: Int,
  layers: [Layer],
  tiers: [Int],
  tier: Int,
  start: Int,
  sizes: [Int],
  width: Int,
) {
  require is_table(layers, tiers, sizes, width), 0 <= start < sizes.size - layers.size
  require beats_splits(least, layers.size, layers, tiers, tier, start)
  require trees.size <= tiers[tier],
    all_fit(trees, width),
    all_sizes(trees) == sizes[start..start + layers.size + 1]
  claim least <= score_of(trees, sizes.size)

  (left, right) = sides_of(trees, tiers[tier - 1])
  sides_score_no_more(trees, tiers[tier - 1], width, sizes.size)
  steps_match_pieces(left, width)
  steps_match_pieces(right, width)
  split = all_sizes(left).size - 1
  other = if tiers[tier] % 2 == 0 { tier - 1 } else { 0 }
  table_holds(left, layers, tiers, tier - 1, start, split, sizes, width)
  table_holds(right, layers, tiers, other, start + split + 1, layers.size - 1 - split, sizes, width)
}

proof fn best_splits_make_a_row(
  row: [Score],
  layers: [Layer],
  tiers: [Int],
  tier: Int,
  sizes: [Int],
  width: Int,
) {
  require is_table(layers, tiers, sizes, width),
    row.size == sizes.size - layers.size,
    0 < tier < tiers.size
  require every start, least in row { beats_splits(least, layers.size, layers, tiers, tier, start) }
  claim is_row(row, layers.size, tiers[tier], sizes, width)

  prove every start, least in row {
    is_floor(least, tiers[tier], sizes[start..start + layers.size + 1], width, sizes.size)
  } by {
    run = sizes[start..start + layers.size + 1]
    prove every forest: Forest {
      trees = forest.trees
      if trees.size <= tiers[tier] and all_fit(trees, width) and all_sizes(trees) == run {
        least <= score_of(trees, sizes.size)
      }
    } by {
      some_split_beats(forest.trees, least, layers, tiers, tier, start, sizes, width)
    }
  }
}

spec fn are_totals(totals: [i128], extra: Int, sizes: [Int]) -> Bool {
  extra >= 0
    and totals.size == sizes.size - extra
    and every start, total in totals { total == sizes[start..start + extra + 1].sum() }
}

proof fn layer_is_sound(
  layer: [List<Score>],
  layers: [Layer],
  tiers: [Int],
  totals: [i128],
  sizes: [Int],
  width: Int,
) {
  require is_table(layers, tiers, sizes, width), are_totals(totals, layers.size, sizes)
  require follows(layer, layers, tiers, totals, sizes.size)
  claim is_layer(layer, layers.size, tiers, sizes, width)

  prove every tier in 1..tiers.size {
    is_row(layer[tier], layers.size, tiers[tier], sizes, width)
  } by {
    best_splits_make_a_row(layer[tier], layers, tiers, tier, sizes, width)
  }

  top = layer[tiers.size - 1]
  prove every start, least in layer[0] {
    is_floor(least, 1, sizes[start..start + layers.size + 1], width, sizes.size)
  } by {
    step_raises_floor(top[start], sizes[start..start + layers.size + 1], width, sizes.size)
  }
}

spec fn is_best_row(
  row: [Score],
  run_count: Int,
  layers: [Layer],
  tiers: [Int],
  tier: Int,
) -> Bool {
  row.size == run_count
    and every start, least in row { beats_splits(least, layers.size, layers, tiers, tier, start) }
}

// What `next_layer` works out.
spec fn follows(
  layer: [List<Score>],
  layers: [Layer],
  tiers: [Int],
  totals: [i128],
  scale: Int,
) -> Bool {
  layer.size == tiers.size >= 2
    and (every tier in 1..tiers.size { is_best_row(layer[tier], totals.size, layers, tiers, tier) })
    and layer[0].size == layer[tiers.size - 1].size == totals.size
    and every start, total in totals {
      layer[0][start] == layer[tiers.size - 1][start] + total * scale + 1
    }
}

proof fn first_layer_is_sound(layer: [List<Score>], tiers: [Int], sizes: [Int], width: Int) {
  require none_is_negative(sizes), layer.size == tiers.size
  require every row in layer {
    row.size == sizes.size and every least in row { least == 0 }
  }

  claim is_layer(layer, 0, tiers, sizes, width)

  prove every tier, row in layer { is_row(row, 0, tiers[tier], sizes, width) } by {
    prove every start, least in row {
      is_floor(least, tiers[tier], sizes[start..start + 1], width, sizes.size)
    } by {
      zero_is_a_floor(tiers[tier], sizes[start..start + 1], width, sizes.size)
    }
  }
}

proof fn whole_is_best(
  cost: Int,
  steps: Int,
  layers: [Layer],
  tiers: [Int],
  sizes: [Int],
  width: Int,
) {
  require is_table(layers, tiers, sizes, width), layers.size == sizes.size
  require score_in(layers, sizes.size - 1, 0, 0) == cost * sizes.size + steps, steps >= 0
  claim none_is_better(cost, steps, sizes, width, :in_order)

  prove every tree: Tree {
    if is_allowed(tree, sizes, width, :in_order) {
      cost < cost_of(tree) or (cost == cost_of(tree) and steps <= step_count(tree))
    }
  } by {
    list_of_one(tree, width)
    tree_steps_match_pieces(tree, width)
  }
}

// A plan for two or more pieces ends with a step that costs their total.
proof fn last_step_is_needed(sizes: [Int], width: Int) {
  require none_is_negative(sizes)
  claim none_is_better(0, 0, sizes, width, :in_order)
  claim sizes.size < 2 or none_is_better(sizes.sum(), 1, sizes, width, :in_order)

  prove every tree: Tree {
    if is_allowed(tree, sizes, width, :in_order) {
      0 <= cost_of(tree)
        and 0 <= step_count(tree)
        and (sizes.size < 2 or (sizes.sum() <= cost_of(tree) and 1 <= step_count(tree)))
    }
  } by {
    if tree is :step(inputs) { steps_match_pieces(inputs, width) }
  }
}
