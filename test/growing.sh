#!/bin/sh
# Plans long lists whose descriptions grow as they're combined, and checks the memory that it takes.
#
# The program is kept out of the package's own files. `stet prove` would try the package's claims
# for its predictions, which it can't show to return, as a list may outgrow the largest size.
set -eu

mkdir -p tmp
folder=$(mktemp -d tmp/growing_XXXXXX)
trap 'rm -rf "$folder"' EXIT

cat > "$folder/main.stet" <<'END'
import foldplan { Plan, plan, plan_inexact }
import unix

// The peak is the whole run's, so this stops at the first plan that goes over.
fn measured(title: Str, most_megabytes: Int, make: fn() -> Plan) -> Plan {
  start = Clock.monotonic()
  made = make()
  elapsed = Clock.monotonic() - start
  :ok(_, _, peak) = Process.resource_usage() else panic("the peak memory isn't known")
  megabytes = peak / 1_000_000
  Console.print("{title}: cost {made.cost}, planned in {elapsed}, peak so far {megabytes} MB")
  if megabytes >= most_megabytes { panic("planning took too much memory") }
  if made.method != :shortcut_for_many_pieces { panic("the plan has the wrong method") }
  made
}

// The pieces from `first` on, with as many bytes as its parts have together.
data Run { first: Int, bytes: List<u8> }

fn joined(a: Run, b: Run) -> Run { Run { first: a.first, bytes: a.bytes + b.bytes } }

// These costs reward, ignore or punish a long left side, a long right side and a late start, so
// their groupings lean each way, or are balanced. All the descriptions come to 200 KB, and keeping
// one for each step can take 200 MB.
fn check_every_shape() {
  runs = List.filled_by(2000, first => Run { first, bytes: List.filled(100, u8(0)) })
  for left in -1..=1 {
    for right in -1..=1 {
      for start in -1..=1 {
        _ = measured("weights {left}, {right} and {start}", 40, () => {
          plan(runs, (a, b) => left * a.bytes.size + right * b.bytes.size + start * a.first, joined)
        })
      }
    }
  }
}

fn key_lists(count: Size) -> List<List<Int>> { List.filled_by(count, key => [key]) }
fn merged(a: List<Int>, b: List<Int>) -> List<Int> { (a + b).sorted() }

fn main() {
  check_every_shape()

  lopsided = measured("20,000 lists", 250, () => plan(key_lists(20_000), (a, _) => a.size, merged))
  if lopsided.cost != 19_999 { panic("a fold from the right is the cheapest") }

  lists =
    measured("40,000 lists", 250, () => plan(key_lists(40_000), (a, b) => a.size + b.size, merged))
  if lists.cost != 614_464 or lists.most_held() > 16 { panic("the plan of lists changed") }

  sets = measured("10,000 sets", 250, () => {
    keys = List.filled_by(10_000, key => Set.of([key]))
    plan_inexact(keys, (a, b) => a.size + b.size, (a, b) => a.union(b))
  })

  if sets.cost != 133_616 { panic("the plan of sets changed") }

  texts = measured("40,000 texts", 250, () => {
    plan(List.filled_by(40_000, at => at.zero_pad(10)), (a, b) => a.size + b.size, (a, b) => a + b)
  })

  if texts.cost != 6_144_640 { panic("the plan of texts changed") }
}
END

stet build "$folder/main.stet" -o "$folder/main"
"$folder/main"
