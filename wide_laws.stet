// The words in which the claims about wide plans are stated. None of this is compiled.

import ./laws { folded, is_associative, is_commutative }

pub spec fn of_two<T>(a: T, b: T, combine: fn(take List<T>) -> T) -> T {
  opaque

  combine([a, b])
}

// What `combine` does to a long list is to fold it with what it does to a list of two.
pub spec fn folds_its_list<T>(combine: fn(take List<T>) -> T) -> Bool {
  every values: List<T> {
    if values.size >= 2 {
      identical(combine(values), folded(values, 0, values.size, (a, b) => of_two(a, b, combine)))
    }
  }
}

pub spec fn is_associative_fold<T>(combine: fn(take List<T>) -> T) -> Bool {
  folds_its_list(combine) and is_associative<T>((a, b) => of_two(a, b, combine))
}

pub spec fn commutes<T>(combine: fn(take List<T>) -> T) -> Bool {
  is_commutative<T>((a, b) => of_two(a, b, combine))
}

// Folds all the pieces from the left, two at a time.
pub spec fn folded_by_twos<T>(pieces: [T], combine: fn(take List<T>) -> T) -> T? {
  if pieces.is_empty() {
    none
  } else {
    some(folded(pieces, 0, pieces.size, (a, b) => of_two(a, b, combine)))
  }
}
