#!/bin/sh
# Checks which descriptions a caller's program can give to each call. `plan` can only promise that a
# plan is exact if `==` sees all that a prediction can read. `plan_inexact` takes the rest too.
set -eu

mkdir -p tmp
folder=$(mktemp -d tmp/descriptions_XXXXXX)
trap 'rm -rf "$folder"' EXIT
status=0

# Checks a program that gives the call $1 descriptions of the type $2.
builds() {
  cat > "$folder/main.stet" <<END
import foldplan

pub type Bag { items: List<Int> }
Bag is Equal {
  fn equals(self, other: Self) -> Bool { @items.sorted() == other.items.sorted() }
}

pub type Private<T: Owned> { inner: T }
pub data Holder<T: Owned> { size: Int, inner: T }
pub type Tree<T: Owned> = leaf(T) | fork(Tree<T>, Tree<T>)
pub type Wrapped<T: Owned> = distinct T
pub type Share = F64 where 0.0 <= it <= 1.0
pub type Cents = Decimal(2)

fn main() {
  Console.print("{foldplan.$1(List<$2>(), (_, _) => 1, (a, _) => a)}")
}
END
  stet check "$folder/main.stet" > "$folder/output" 2>&1
}

report() {
  echo "$1"
  cat "$folder/output"
  status=1
}

expect_accepted() {
  builds "$1" "$2" || report "$1 refuses $2"
}

# Any other error would be a slip in this script, and not a refusal.
expect_refused() {
  if builds "$1" "$2"; then
    echo "$1 accepts $2"
    status=1
  elif ! grep -q 'error: unmet-trait: .* needs a key' "$folder/output"; then
    report "$1 refuses $2 for another reason"
  fi
}

# Lists the type, and types that hold it in each way that there is.
holders_of() {
  echo "$1 List<$1> [$1;2] (Int,$1) $1? Box<$1> Frozen<$1> Wrapped<$1>"
  echo "Holder<$1> Private<$1> Tree<$1> List<Holder<Tree<$1?>>>"
}

set -f
for type in $(holders_of Int) $(holders_of Text) Bool Char i128 Cents Duration; do
  expect_accepted plan "$type"
  expect_accepted plan_inexact "$type"
done

for type in $(holders_of 'Set<Int>') $(holders_of 'Map<Text,Int>') $(holders_of F64) \
  $(holders_of Bag) F32 Share 'Deque<Int>' Url 'Holder<fn(Int)->Int>'; do
  expect_refused plan "$type"
  expect_accepted plan_inexact "$type"
done

exit $status
