#!/bin/bash
# A user's release mustn't need any of this package's claims for their type of bin, since a proof
# that's found for one type may not be for another. This looks for those that it would need.
# rules/guards.stet says what to write instead.
set -euo pipefail

# No user's program reaches proved.stet or proofs/.
sources=$(ls *.stet rules/*.stet | grep -vx proved.stet)

awk '
  function report(what) {
    print FILENAME ":" FNR ": a release proves " what " again, for its own type of bin."
    status = 1
  }

  /^[a-z]/ { in_generic_type = /^((pub|internal) )?(type|data) [A-Za-z0-9]+</ }
  /^ *proved require / { report("this `proved require`") }
  in_generic_type && /^ *claim / && !/claim every (pub )?method / { report("this claim on a type") }
  END { exit status }
' $sources
