import foldplan { WrongPieceCount, plan_wide, plan_wide_in_any_order }
import random
import ./models { Texts }
import ./wide_models { expect_run_follows_steps, mixed_sizes }

fn merged(lists: [List<Int>]) -> List<Int> { lists.flat_map(list => list).sorted() }

test "merging sorted lists in any order gives one sorted list" {
  lists: List<List<Int>> = [[50], [10], [90], [20], [70], [30]]
  best = plan_wide_in_any_order([5, 1, 9, 2, 7, 3], 3)
  expect (best.run(lists, inputs => merged(inputs)) else []) == [10, 20, 30, 50, 70, 90]
}

test "a run in any order makes the plan's steps, and uses each piece once" (seed: u32) {
  var rng = random.new(seed)
  count = rng.below(60)
  best = plan_wide_in_any_order(mixed_sizes(edit rng, count), 2 + rng.below(8))
  expect_run_follows_steps(best)

  positions = List.filled_by(count, position => position)
  lists = positions.map(position => List.filled(1, position))
  expect (best.run(lists, inputs => merged(inputs)) else []) == positions
}

const letters: List<Text> = ["a", "b", "c", "d", "e"]

test "each call gets its step's inputs, in order" {
  var calls = List<List<Text>>()
  joined = plan_wide([1, 1, 100, 1, 1], 3).run(letters, inputs => {
    calls.push(inputs)
    inputs.join("")
  })

  expect joined == "abcde"
  expect calls == [["a", "b"], ["d", "e"], ["ab", "c", "de"]]
}

data DiskFull {}

test "a run stops at the first failure, and passes it on" {
  var calls = 0
  expect plan_wide([1, 1, 100, 1, 1], 3).run(letters, inputs => {
    calls += 1
    if calls == 2 { fail DiskFull {} }
    inputs.join("")
  }) fails DiskFull {}

  expect calls == 2
}

test "joining texts gives what a fold from the left gives" (texts: Texts) {
  best = plan_wide(texts.map(text => Int(text.size)), each(2, 3, 7))
  expect_run_follows_steps(best)
  expect (best.run(texts, inputs => inputs.join("")) else "") == texts.join("")
}

test "no pieces give none, and one is returned without a call" {
  expect plan_wide([], 2).run(List<Int>(), _ => panic("combined")) is none
  expect plan_wide([7], 2).run([42], _ => panic("combined")) == 42
  expect plan_wide_in_any_order([], 2).run(List<Int>(), _ => panic("combined")) is none
  expect plan_wide_in_any_order([7], 2).run([42], _ => panic("combined")) == 42
}

test "the wrong number of pieces is refused before anything is combined" {
  given = each(0, 4, 6)
  best = plan_wide([1, 1, 100, 1, 1], 3)
  expect best.run(List.filled(given, 1), _ => panic("combined")) fails WrongPieceCount {
    planned: 5,
    given,
  }
}

unique type Roll { meters: Int }

test "pieces needn't be copyable" {
  rolls = List.filled_by(5, at => Roll { meters: at + 1 })
  best = plan_wide_in_any_order(rolls.map(roll => roll.meters), 3)
  expect best.run(rolls, inputs => Roll { meters: inputs.sum(roll => roll.meters) })?.meters == 15
}

test "a piece or a result may itself be none" {
  pieces: List<Int?> = [none, none, each(none, some(7)), none]
  best = plan_wide_in_any_order([1, 1, 1, 1], 3)
  expect best.run(pieces, inputs => inputs.filter_map(input => input).first()) == some(pieces[2])
}
