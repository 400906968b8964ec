import random
import ./foldplan { Plan, plan, plan_in_any_order }
import ./steps { grouping_text, keeps_order }
import ./tests/models { add, erratic, fewest_held_by_any_order, lossy, slots_of }

// Each pick joins two of the runs that are left, so any grouping can come up in any order.
type Picks = List<u8> where it.size <= 11

fn steps_picked(picks: Picks) -> List<Step> {
  var slots = List.filled_by(picks.size + 1, slot => slot), steps = List<Step>()
  for pick in picks {
    at = Int(pick) % (slots.size - 1)
    steps.push(Step { left: slots[at], right: slots.remove(at + 1) })
  }

  steps
}

fn expect_fewest(steps: [Step]) {
  count = steps.size + 1
  ordered = fewest_held(steps, count)
  expect most_held(ordered, count) == fewest_held_by_any_order(slots_of(steps))
  expect keeps_order(ordered, count)
  expect grouping_text(ordered, count) == grouping_text(steps, count)
}

test "no order of the same steps holds fewer results" (picks: Picks) {
  expect_fewest(steps_picked(picks))
}

test "no order holds fewer results for any grouping of seven pieces" {
  picks = [each(0..6), each(0..5), each(0..4), each(0..3), each(0..2), 0]
  expect_fewest(steps_picked(picks.map(pick => u8(pick))))
}

test "the harder side goes first, even if it's on the right" {
  // ((0 1) ((2 3) (4 5)))
  steps = steps_picked([0, 1, 2, 1, 0])
  expect most_held(steps, 6) == 4
  expect most_held(fewest_held(steps, 6), 6) == 3
}

// Joins the first `left` pieces in a balanced tree, and the rest in another, and then the two.
fn two_balanced_sides(left: Size, right: Size) -> List<Step> {
  var steps = List<Step>()
  for (start, count) in [(0, left), (left, right)] {
    for level in 0..5 {
      for at in 0..count - (1 << level) by 2 << level {
        steps.push(Step { left: start + at, right: start + at + (1 << level) })
      }
    }
  }

  steps + [Step { left: 0, right: left }]
}

// It takes 12 pieces for both sides to be hard and one to be harder, which picks seldom give.
test "the harder side goes first in deep plans" {
  expect_fewest(two_balanced_sides(each(2, 4, 8), each(2, 4, 8)))
}

test "the harder side goes first in a plan that's too deep to try every order of" {
  // The side with 32 pieces needs 6 by itself, and would need 7 if the other's result were waiting.
  expect most_held(fewest_held(two_balanced_sides(16, 32), 48), 48) == 6
}

fn expect_plan_holds_fewest(made: Plan) {
  expect made.most_held() == fewest_held_by_any_order(slots_of(made.steps))
}

test "every method's plan comes in the order that holds the fewest results" (seed: u32) {
  var rng = random.new(seed)
  sizes = List.filled_by(6 + rng.below(11), _ => 10 + rng.below(30))
  expect_plan_holds_fewest(plan(sizes, add, add))
  expect_plan_holds_fewest(plan(sizes, add, add, search_limit: 0))
  expect_plan_holds_fewest(plan(sizes, erratic, lossy))
  expect_plan_holds_fewest(plan_in_any_order(sizes))
}
