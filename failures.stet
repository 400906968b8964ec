// The ways in which a call can fail, and the checks of a caller's input.

part of foldplan

// A plan was given a list of pieces or sizes of another length than it was made for.
pub data WrongPieceCount { planned: Size, given: Size }

WrongPieceCount is Shown {
  fn text(self) -> Text {
    "the plan is for {@planned.with_noun("piece", "pieces")}, but got {@given}"
  }
}

// The size at this position was below zero. Smallest first isn't the cheapest way for such sizes.
pub data NegativeSize { position: Size }

NegativeSize is Shown {
  fn text(self) -> Text { "piece {@position} has a negative size" }
}

// The width was below two, so no step could combine anything.
pub data WidthTooSmall { width: Int }

WidthTooSmall is Shown {
  fn text(self) -> Text { "the width is {@width}, but has to be at least 2" }
}

fn check_width_and_sizes(width: Int, sizes: [Int]) fails WidthTooSmall | NegativeSize {
  if width < 2 { fail WidthTooSmall { width } }
  check_sizes(sizes)
}

fn check_sizes(sizes: [Int]) fails NegativeSize {
  if sizes.find_where(size => size < 0) is some(position) { fail NegativeSize { position } }
}
