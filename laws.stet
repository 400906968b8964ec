// The words in which the package's claims are stated. None of this is compiled.

pub spec fn is_associative<T>(combine: fn(take T, take T) -> T) -> Bool {
  every a: T {
    every b: T {
      every c: T {
        identical(combine(combine(a, b), c), combine(a, combine(b, c)))
      }
    }
  }
}

// Folds the pieces start..end from the left.
pub spec fn folded<T>(pieces: [T], start: Int, end: Int, combine: fn(take T, take T) -> T) -> T {
  require 0 <= start < end <= pieces.size

  if end == start + 1 { return pieces[start] }
  combine(folded(pieces, start, end - 1, combine), pieces[end - 1])
}

pub proof fn folds_join<T>(
  pieces: [T],
  start: Int,
  middle: Int,
  end: Int,
  combine: fn(take T, take T) -> T,
) {
  require 0 <= start < middle < end <= pieces.size, is_associative(combine)
  claim identical(
    combine(folded(pieces, start, middle, combine), folded(pieces, middle, end, combine)),
    folded(pieces, start, end, combine),
  )

  if end > middle + 1 { folds_join(pieces, start, middle, end - 1, combine) }
}
