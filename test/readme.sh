#!/bin/sh
# Runs each example in README.md, and checks that it prints what the comments on its prints say.
set -eu

mkdir -p tmp
folder=$(mktemp -d tmp/readme_XXXXXX)
trap 'rm -rf "$folder"' EXIT

# A program inside the package imports it by its plain name.
awk -v folder="$folder" '
  /^```stet/ { file = folder "/example_" ++count ".stet"; next }
  /^```/ { file = "" }
  file { sub(/^import me\//, "import "); print > file }
' README.md

for example in "$folder"/example_*.stet; do
  sed -n 's|.*Console\.print(.*  // ||p' "$example" > "$folder/expected"
  stet run "$example" > "$folder/printed"
  diff "$folder/expected" "$folder/printed"
done

# The tests of merging files run a copy of that example. Only the order of its imports may differ.
diff -I '^import ' "$(grep -l '^fn merge_files' "$folder"/example_*.stet)" demo/merge_files.stet
