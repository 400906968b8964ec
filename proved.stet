// A generic function's claims are only proved for the types that it's given. These calls have them
// proved, whatever the predictions are, for each kind of description that the package takes.

import ./foldplan { Plan, plan, plan_inexact }

pub type Bag { items: List<Int> }

Bag is Equal {
  fn equals(self, other: Self) -> Bool { @items.size == other.items.size }
}

// It holds each kind of value in which `==` can miss a difference.
pub data Loose { keys: Set<Int>, counts: Map<Int, Int>, estimate: F64, bag: Bag }

pub fn plan_lists(
  descriptions: [List<Int>],
  cost: pure fn(List<Int>, List<Int>) -> Int,
  describe: pure fn(List<Int>, List<Int>) -> List<Int>,
  search_limit: Size,
) -> Plan {
  plan(descriptions, cost, describe, search_limit)
}

pub fn plan_loose(
  descriptions: [Loose],
  cost: pure fn(Loose, Loose) -> Int,
  describe: pure fn(Loose, Loose) -> Loose,
  search_limit: Size,
) -> Plan {
  plan_inexact(descriptions, cost, describe, search_limit)
}
