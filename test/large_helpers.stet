// What large.stet and large_wide.stet share. It has no main, so it isn't run as a script.

// Prints how long the work took, and returns its result.
pub fn timed<T, E>(title: Str, work: fn() -> T fails E) -> T fails E {
  start = Clock.monotonic()
  made = work()
  Console.print("{title}: {Clock.monotonic() - start}")
  made
}

// The positions first..end, as a piece that shows whether it's joined to its neighbor.
pub data Span { first: Int, end: Int }
pub data NotNeighbors {}

pub fn spans_for(piece_count: Size) -> List<Span> {
  List.filled_by(piece_count, at => Span { first: at, end: at + 1 })
}

pub fn joined(spans: [Span]) -> Span fails NotNeighbors {
  if any at in 1..spans.size { spans[at - 1].end != spans[at].first } { fail NotNeighbors {} }
  Span { first: spans[0].first, end: spans[spans.size - 1].end }
}

pub fn check_whole(whole: Span?, piece_count: Size) {
  if whole != (Span { first: 0, end: piece_count }) { panic("a piece was lost") }
}
