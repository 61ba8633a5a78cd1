#!/bin/sh
# Runs the longest shift at nearly the highest rate, about seven million items, and checks that the
# printed table accounts for each one.
set -eu

"$PROGRAM" example |
  sed 's/"shift_minutes": 240/"shift_minutes": 1440/; s/_hour": 600/_hour": 19000/' > large.json
"$PROGRAM" show large.json --assignment usual --speed 200 > out
awk '
  /^Items/ { in_table = 1; next }
  NF == 0 { in_table = 0 }
  in_table { fed += $2; ended += $3 + $4 + $5 + $6 + $7 }
  END { exit !(fed > 7000000 && ended == fed) }
' out
