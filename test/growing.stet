// Plans long lists whose descriptions grow as they're combined, and checks the memory that it
// takes.
import foldplan { Plan, plan, plan_inexact }
import unix

const most_megabytes = 250

// The peak is the whole run's, so this stops at the first plan that goes over.
fn measured(title: Str, make: fn() -> Plan) -> Plan {
  start = Clock.monotonic()
  made = make()
  elapsed = Clock.monotonic() - start
  :ok(_, _, peak) = Process.resource_usage() else panic("the peak memory isn't known")
  megabytes = peak / 1_000_000
  Console.print("{title}: cost {made.cost}, planned in {elapsed}, peak so far {megabytes} MB")
  if megabytes >= most_megabytes { panic("planning took too much memory") }
  if made.method != :shortcut_for_many_pieces { panic("the plan has the wrong method") }
  made
}

fn key_lists(count: Size) -> List<List<Int>> { List.filled_by(count, key => [key]) }
fn merged(a: List<Int>, b: List<Int>) -> List<Int> { (a + b).sorted() }

fn main() {
  lopsided = measured("20,000 lists", () => plan(key_lists(20_000), (a, _) => a.size, merged))
  if lopsided.cost != 19_999 { panic("a fold from the right is the cheapest") }

  lists = measured("40,000 lists", () => plan(key_lists(40_000), (a, b) => a.size + b.size, merged))
  if lists.cost != 614_464 or lists.most_held() > 16 { panic("the plan of lists changed") }

  sets = measured("10,000 sets", () => {
    keys = List.filled_by(10_000, key => Set.of([key]))
    plan_inexact(keys, (a, b) => a.size + b.size, (a, b) => a.union(b))
  })

  if sets.cost != 133_616 { panic("the plan of sets changed") }

  texts = measured("40,000 texts", () => {
    plan(List.filled_by(40_000, at => at.zero_pad(10)), (a, b) => a.size + b.size, (a, b) => a + b)
  })

  if texts.cost != 6_144_640 { panic("the plan of texts changed") }
}
