#!/bin/bash
# A user's release proves each guard in a generic function again, for their type of bin, and rejects
# one that needs more than the short parts of claims. `stet prove` here accepts those, so this looks
# for them. rules/guards.stet says what to write instead.
set -euo pipefail

report=$(stet check -v flatwalk.stet 2>&1) || { echo "$report"; exit 1; }

# Guards outside generic code may need claims, and some do. If there are none, the wording changed.
places=$(grep "left to the prover of claims" <<< "$report" | cut -d: -f1,2 | sort -u) || {
  echo "stet check no longer lists the guards that need claims in the words that this expects."
  exit 1
}

generic_types=$(sed -nE 's/^[a-z ]*(type|data) (\w+)<.*/\2/p' *.stet rules/*.stet | paste -sd '|')
status=0
for place in $places; do
  header=$(head -n "${place#*:}" "${place%:*}" | grep -E '^[a-z ]*fn ' | tail -n 1)
  if grep -qE "fn (($generic_types)\.|[A-Za-z0-9_.]+<)" <<< "$header"; then
    echo "$place: this guard needs claims, so it would stop a user's release. It's in: $header"
    status=1
  fi
done

exit $status
