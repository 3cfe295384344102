#!/bin/bash
# Runs README.md's recipes as they're written, and then tests them with the cases in readme/. Those
# end in .txt, since they only compile below the recipe.
set -euo pipefail

mkdir -p tmp
work=$(mktemp -d tmp/readme_XXXXXX)
trap 'rm -rf "$work"' EXIT

quietly() { "$@" > "$work/log" 2>&1 || { cat "$work/log"; exit 1; }; }

# The program in README.md that has the function $1 has to print $2, and pass that function's tests.
check_recipe() {
  awk -v wanted="fn $1(" '
    /^```/ { if (index(program, wanted)) printf "%s", program; program = ""; next }
    { sub("local/flatwalk", "flatwalk"); program = program $0 "\n" }
  ' README.md > "$work/$1.stet"
  [ -s "$work/$1.stet" ] || { echo "README.md doesn't show $1."; exit 1; }
  grep -qF "prints \"$2\"" README.md || { echo "README.md doesn't say that $1 prints $2."; exit 1; }

  quietly stet build "$work/$1.stet" --dev -o "$work/program"
  "$work/program" | diff <(echo "$2") -
  cp "test/readme/$1.txt" "$work/$1.tests"
  quietly stet test "$work/$1.stet"
}

check_recipe drop_stuck_bins "31 bins are left, and 30 heads is 1.03 in a billion"
check_recipe weighted_mean "1.537883"
