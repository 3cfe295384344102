#!/bin/bash
# Runs every example in README.md and GUIDE.md. The one that's marked file=NAME.stet is checked by
# check_NAME below, and an example with no check fails. They're built inside this package, so their
# import is changed, but nothing else is.
source "$(dirname "$0")/helpers/examples.sh"

mkdir -p "$package/tmp"
work=$(mktemp -d "$package/tmp/readme_XXXXXX")
trap 'rm -rf "$work"' EXIT
cd "$work"

# The standard input has to be $1, and a page has to say that it is.
expect_printed() {
  diff <(echo "$1") -
  grep -qF "prints \"$1\"" "${pages[@]}" || { echo "No page says that it prints \"$1\"."; exit 1; }
}

# Tests the example with the cases in readme/. They end in .txt, since they only compile beside it.
test_example() {
  cp "$package/test/readme/$1.txt" "$1.tests"
  quietly stet test "$1.stet"
}

check_coins() {
  ./coins | expect_printed "0.95 in a billion"
}

check_job() {
  run_job ./job 1 > printed
  head -n 1 printed | diff <(echo "4: 1.01 ± 0.04 in a billion") -
  sed -n 's/^12: //p' printed | expect_printed "0.95 ± 0.03 in a billion"
}

check_drop_stuck_bins() {
  ./drop_stuck_bins | expect_printed "31 bins are left, and 30 heads is 1.03 in a billion"
  test_example drop_stuck_bins
}

check_weighted_mean() {
  ./weighted_mean | expect_printed "1.537883"
  test_example weighted_mean
}

# Each example has one check, and each check has one example.
examples=$(sed -nE '/^```stet/ { s/^```stet file=(\w+)\.stet$/\1/; p }' "${pages[@]}" | sort)
checks=$(compgen -A function check_ | sed 's/^check_//' | sort)
diff <(echo "$examples") <(echo "$checks") || { echo "Examples and checks don't match."; exit 1; }

for name in $examples; do
  example "$name" | sed 's|^import local/flatwalk|import flatwalk|' > "$name.stet"
  quietly stet build "$name.stet" -o "$name"
  "check_$name"
done
