#!/bin/sh
# The most tries that are allowed take seconds on a short shift. If each try cost more than the one
# before, they'd take many minutes.
set -eu

"$PROGRAM" example |
  sed 's/"shift_minutes": 240/"shift_minutes": 1/; s/_hour": 600/_hour": 100/; s/\[6, .*\]/[10]/' > short.json
timeout 120 "$PROGRAM" compare short.json --tries 1000000 > out
grep -q Recommended: out
