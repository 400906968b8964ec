import foldplan { WrongPieceCount, plan }
import ./models { Sizes, Texts, add, erratic }

test "joining texts gives what a fold from the left gives" (texts: Texts) {
  best = plan(texts.map(text => Int(text.size)), add, add)
  expect best.run(texts, (a, b) => a + b) == if texts.is_empty() { none } else { texts.join("") }
}

test "a run makes the grouping that the plan shows" (first: u8, rest: Sizes<0, 40>) {
  best = plan([Int(first)] + rest.map(Int), erratic, add)
  names = List.filled_by(best.piece_count, piece => "{piece}")
  expect best.run(names, (a, b) => "({a} {b})") == best.grouping()
}

test "a run spends what the plan predicts" (sizes: Sizes<0, 40>) {
  best = plan(sizes.map(Int), erratic, add)
  var spent = 0
  _ = best.run(sizes.map(Int), (a, b) => {
    spent += erratic(a, b)
    a + b
  })

  expect spent == best.cost
}

test "the wrong number of pieces is refused before anything is combined" {
  given = each(0, 2, 4)
  best = plan([1, 2, 3], add, add)
  expect best.run(List.filled(given, 1), (_, _) => panic("combined")) fails WrongPieceCount {
    planned: 3,
    ..,
  }

  expect "{WrongPieceCount { planned: 3, given }}" == "the plan is for 3 pieces, but got {given}"
}

test "a plan for one piece refuses two, and speaks of 1 piece" {
  var message = ""
  _ = plan([7], add, add, search_limit: 0).run([7, 8], add) catch e { message = "{e}" }
  expect message == "the plan is for 1 piece, but got 2"
}

data DiskFull {}

test "a run stops at the first failure, and passes it on" {
  var calls = 0
  expect plan([1, 2, 3, 4], add, add).run([1, 2, 3, 4], (a, b) => {
    calls += 1
    if calls == 2 { fail DiskFull {} }
    a + b
  }) fails DiskFull {}

  expect calls == 2
}

unique type Roll { meters: Int }

test "pieces needn't be copyable" {
  rolls: List<Roll> = [Roll { meters: 9 }, Roll { meters: 1 }, Roll { meters: 2 }]
  best = plan(rolls.map(roll => roll.meters), add, add)
  expect best.run(rolls, (a, b) => Roll { meters: a.meters + b.meters })?.meters == 12
}

test "a piece or a result may itself be none" {
  pieces: List<Int?> = [none, none, each(none, some(7)), none]
  answer = plan([1, 1, 1, 1], add, add).run(pieces, (a, b) => if a is none { b } else { a })
  expect answer == some(pieces[2])
}

test "a run holds as many results as the plan says" (sizes: Sizes<0, 40>) {
  best = plan(sizes.map(Int), erratic, add)
  var held = 0, most = 0
  _ = best.run(sizes.map(_ => "piece"), (a, b) => {
    most = max(most, held + 1)
    held += 1 - [a, b].count(input => input == "result")
    "result"
  })

  expect most == best.most_held()
  expect sizes.is_empty() or 1 << most <= 2 * sizes.size
}

test "a plan's steps come in the order that holds the fewest results" {
  best = plan([2, 2, 1, 1, 1, 1], (a, b) => if a == b { 0 } else { 1 }, add)
  expect best.grouping() == "((0 1) ((2 3) (4 5)))"
  expect best.most_held() == 3
}
