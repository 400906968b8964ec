// The words in which the package's claims are stated. None of this is compiled.

pub spec fn is_associative<T>(combine: fn(take T, take T) -> T) -> Bool {
  every a: T {
    every b: T {
      every c: T {
        identical(combine(combine(a, b), c), combine(a, combine(b, c)))
      }
    }
  }
}

pub spec fn is_commutative<T>(combine: fn(take T, take T) -> T) -> Bool {
  every a: T {
    every b: T { identical(combine(a, b), combine(b, a)) }
  }
}

// Folds the pieces start..end from the left.
pub spec fn folded<T>(pieces: [T], start: Int, end: Int, combine: fn(take T, take T) -> T) -> T {
  require 0 <= start < end <= pieces.size

  if end == start + 1 { return pieces[start] }
  combine(folded(pieces, start, end - 1, combine), pieces[end - 1])
}

pub proof fn folds_join<T>(
  pieces: [T],
  start: Int,
  middle: Int,
  end: Int,
  combine: fn(take T, take T) -> T,
) {
  require 0 <= start < middle < end <= pieces.size, is_associative(combine)
  claim identical(
    combine(folded(pieces, start, middle, combine), folded(pieces, middle, end, combine)),
    folded(pieces, start, end, combine),
  )

  if end > middle + 1 { folds_join(pieces, start, middle, end - 1, combine) }
}

// Any way to put parentheses in a run of pieces.
pub spec type Grouping = piece | pair(Grouping, Grouping)

pub spec fn piece_count(grouping: Grouping) -> Int {
  claim result >= 1

  match grouping {
    :piece => 1
    :pair(left, right) => piece_count(left) + piece_count(right)
  }
}

// The predicted description of the pieces from `start` on, when they're grouped this way.
pub spec fn description_of<D: Copy>(
  grouping: Grouping,
  start: Int,
  descriptions: [D],
  describe: fn(D, D) -> D,
) -> D {
  require 0 <= start, start + piece_count(grouping) <= descriptions.size

  :pair(left, right) = grouping else return descriptions[start]
  describe(
    description_of(left, start, descriptions, describe),
    description_of(right, start + piece_count(left), descriptions, describe),
  )
}

// The predicted cost of combining the pieces from `start` on, when they're grouped this way.
pub spec fn cost_of<D: Copy>(
  grouping: Grouping,
  start: Int,
  descriptions: [D],
  cost: fn(D, D) -> Int,
  describe: fn(D, D) -> D,
) -> Int {
  require 0 <= start, start + piece_count(grouping) <= descriptions.size

  :pair(left, right) = grouping else return 0
  middle = start + piece_count(left)
  cost_of(left, start, descriptions, cost, describe)
    + cost_of(right, middle, descriptions, cost, describe)
    + cost(
      description_of(left, start, descriptions, describe),
      description_of(right, middle, descriptions, describe),
    )
}

// No grouping of all the pieces costs less than `least`.
pub spec fn none_is_cheaper<D: Copy>(
  least: Int,
  descriptions: [D],
  cost: fn(D, D) -> Int,
  describe: fn(D, D) -> D,
) -> Bool {
  every grouping: Grouping {
    if piece_count(grouping) == descriptions.size {
      least <= cost_of(grouping, 0, descriptions, cost, describe)
    }
  }
}

// Some grouping of all the pieces costs exactly `total`.
pub spec fn is_cost_of_a_grouping<D: Copy>(
  total: Int,
  descriptions: [D],
  cost: fn(D, D) -> Int,
  describe: fn(D, D) -> D,
) -> Bool {
  any grouping: Grouping {
    piece_count(grouping) == descriptions.size
      and total == cost_of(grouping, 0, descriptions, cost, describe)
  }
}

// `==` misses no difference between two values of this type. That's so of any Key.
pub spec fn equality_is_reliable<D: Equal>() -> Bool {
  every a: D {
    every b: D { (a == b) == identical(a, b) }
  }
}

// A run of neighbors gets the same description however it's grouped. The whole list needn't, since
// no step reads its description.
pub spec fn descriptions_agree<D: Copy + Equal>(
  descriptions: [D],
  describe: fn(D, D) -> D,
) -> Bool {
  every a: Grouping {
    every b: Grouping {
      if piece_count(a) == piece_count(b) < descriptions.size {
        every start in 0..=descriptions.size - piece_count(a) {
          description_of(a, start, descriptions, describe)
            == description_of(b, start, descriptions, describe)
        }
      }
    }
  }
}

// The grouping that a fold from the left makes.
pub spec fn from_the_left(count: Int) -> Grouping {
  require count >= 1
  claim piece_count(result) == count

  if count == 1 { :piece } else { :pair(from_the_left(count - 1), :piece) }
}

// What it would cost to fold all the pieces from the left, with no plan at all.
pub spec fn unplanned_cost<D: Copy>(
  descriptions: [D],
  cost: fn(D, D) -> Int,
  describe: fn(D, D) -> D,
) -> Int {
  if descriptions.is_empty() { return 0 }
  cost_of(from_the_left(descriptions.size), 0, descriptions, cost, describe)
}

// Any way to combine pieces in any order. Each piece is known by its size.
pub spec type Merging = sized(Int) | merge(Merging, Merging)

pub spec fn sizes_of(merging: Merging) -> [Int] {
  claim result.size >= 1

  match merging {
    :sized(size) => [size]
    :merge(left, right) => sizes_of(left) + sizes_of(right)
  }
}

// Each step costs the total size of the pieces in it.
pub spec fn size_cost_of(merging: Merging) -> Int {
  :merge(left, right) = merging else return 0
  size_cost_of(left) + size_cost_of(right) + sizes_of(merging).sum()
}

// Some order and grouping of all the pieces costs exactly `total`.
pub spec fn is_cost_of_a_merging(total: Int, sizes: [Int]) -> Bool {
  any merging: Merging {
    is_permutation(sizes_of(merging), sizes) and total == size_cost_of(merging)
  }
}

// No order and grouping of all the pieces costs less than `least`.
pub spec fn no_merging_is_cheaper(least: Int, sizes: [Int]) -> Bool {
  every merging: Merging {
    if is_permutation(sizes_of(merging), sizes) { least <= size_cost_of(merging) }
  }
}
