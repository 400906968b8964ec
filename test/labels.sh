#!/bin/sh
# Checks that nothing a caller can read from a wide plan, or from its method, calls it exact unless
# the plan itself does. It takes the names from the package's interface, so it covers new ones too.
set -eu

mkdir -p tmp
folder=$(mktemp -d tmp/labels_XXXXXX)
trap 'rm -rf "$folder"' EXIT

# Lists the fields, columns and functions of the type $1 that speak of exactness, as read from $2.
labels_of() {
  stet doc "foldplan.$1" > "$folder/interface"
  sed -n \
    -e "s/^ *pub .* \([a-z_]*exact[a-z_]*\): Bool.*/$2.\1,/p" \
    -e "s/^pub fn $1\.\([a-z_]*exact[a-z_]*\)(self) -> Bool.*/$2.\1(),/p" \
    "$folder/interface"
}

labels_of WidePlan plan > "$folder/labels"
labels_of Method plan.method >> "$folder/labels"
grep -qF 'plan.is_exact()' "$folder/labels"

cat > "$folder/main.stet" <<END
import foldplan { WidePlan, plan_wide, plan_wide_in_any_order }

fn check(plan: WidePlan) {
  // When is_no_longer_exact is true, it says the opposite.
  labels = [$(grep -v is_no_longer_exact "$folder/labels" | tr -d '\n')]
  says_exact = labels.has(true) or "{plan} {plan.method}".contains("exact")
  if says_exact != plan.is_exact() { panic("the labels of {plan} disagree") }
}

fn main() {
  estimates = [8, 1, 2, 4]
  for first in [
    plan_wide(estimates, 3),
    plan_wide(estimates, 3, search_limit: 0),
    plan_wide_in_any_order(estimates, 3),
  ] {
    // These are all the ways to give each piece a size of 1, 2, 4 or 8.
    for code in 0..256 {
      check(first.with_sizes(List.filled_by(4, at => 1 << ((code >> (2 * at)) & 3))))
    }
  }
}
END

stet run "$folder/main.stet"
