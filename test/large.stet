// Plans and runs the largest lists that the package is meant for, and prints how long each took.
import foldplan { Plan }
import random
import ./large_helpers { check_whole, joined, spans_for, timed }

type Side = Int where 1 <= it <= 1000

data Shape { rows: Side, columns: Side }

fn multiplications(a: Shape, b: Shape) -> Int { a.rows * a.columns * b.columns }
fn product_shape(a: Shape, b: Shape) -> Shape { Shape { rows: a.rows, columns: b.columns } }

// Where a file's bytes go in the joined file.
data Extent { start: u32, end: u32 }

fn bytes_copied(a: Extent, b: Extent) -> Int { Int(b.end) - Int(a.start) }
fn joined_extent(a: Extent, b: Extent) -> Extent { Extent { start: a.start, end: b.end } }

fn extents_of(sizes: [Int]) -> List<Extent> {
  var extents = List<Extent>(), start = 0
  for size in sizes {
    extents.push(Extent { start: u32(start), end: u32(start + size) })
    start += size
  }

  extents
}

fn random_sizes(count: Size) -> List<Int> {
  var rng = random.new(1)
  List.filled_by(count, _ => 1 + rng.below(1000))
}

fn random_chain(count: Size) -> List<Shape> {
  sides = random_sizes(count + 1)
  List.filled_by(count, at => Shape { rows: sides[at], columns: sides[at + 1] })
}

fn estimated_bytes(a: F64, b: F64) -> Int { (a + b).to_int() else panic("the files are small") }

fn plan_estimates(count: Size) -> Plan {
  foldplan.plan_inexact(random_sizes(count).map(F64), estimated_bytes, (a, b) => a + b)
}

data TooLarge {}

fn check_order(plan: Plan) {
  check_whole(plan.run(spans_for(plan.piece_count), (a, b) => joined([a, b])), plan.piece_count)
}

fn checked(title: Str, is_exact: Bool, make: fn() -> Plan) -> Plan {
  plan = timed(title, make)
  if plan.is_exact() != is_exact { panic("the plan has the wrong label") }
  if 1 << plan.most_held() > 2 * plan.piece_count { panic("the plan holds too many results") }
  if plan.grouping().count("(") != plan.piece_count - 1 { panic("the grouping is incomplete") }
  plan
}

fn main() {
  short_chain = random_chain(foldplan.default_search_limit)
  check_order(
    checked("500 matrices", true, () => foldplan.plan(short_chain, multiplications, product_shape))
  )

  long_chain = random_chain(1_000_000)
  check_order(
    checked(
      "a million matrices",
      false,
      () => foldplan.plan(long_chain, multiplications, product_shape),
    )
  )

  check_order(checked("500 estimates", false, () => plan_estimates(foldplan.default_search_limit)))
  check_order(checked("a million estimates", false, () => plan_estimates(1_000_000)))

  sizes = random_sizes(1_000_000)
  in_order = checked(
    "a million files in order",
    false,
    () => foldplan.plan(extents_of(sizes), bytes_copied, joined_extent),
  )
  check_order(in_order)

  any_order = checked("a million files in any order", true, () => {
    foldplan.plan_in_any_order(sizes) catch _ { panic("no size is negative") }
  })

  total = any_order.run(sizes, (a, b) => a.checked_add(b) else fail TooLarge {})
  if total != sizes.sum() { panic("a piece was lost") }
  if any_order.cost > in_order.cost { panic("a free order cost more than a fixed one") }
}
