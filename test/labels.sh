#!/bin/sh
# Checks that a caller can't read "exact" from a plan that another beats.
set -eu

mkdir -p tmp
folder=$(mktemp -d tmp/labels_XXXXXX)
trap 'rm -rf "$folder"' EXIT

cat > "$folder/main.stet" <<END
import foldplan

fn main() {
  beaten = foldplan.plan_wide([8, 1, 2, 4], 3).with_sizes([1, 8, 1, 1])
  Console.print("{beaten.method.is_exact}")
}
END

if stet run "$folder/main.stet" 2>&1 | grep -qx true; then
  echo "a beaten plan's method says that it's exact"
  exit 1
fi
