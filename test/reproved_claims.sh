#!/bin/bash
# A user's release mustn't need any of this package's claims for their type of bin, since a proof
# that's found for one type may not be for another. This looks for those that it would need.
# rules/guards.stet says what to write instead.
set -euo pipefail

# No user's program reaches proved.stet or proofs/.
sources=$(ls *.stet rules/*.stet | grep -vx proved.stet)

awk '
  /^ *proved require / {
    print FILENAME ":" FNR ": a release proves this `proved require` again, for its own type of bin."
    status = 1
  }
  END { exit status }
' $sources
