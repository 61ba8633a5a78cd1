#!/bin/sh
# The most tries that are allowed take seconds on a short shift. If each try cost more than the one
# before, they'd take many minutes. The three runs together take over a minute, so the gate leaves
# this out. Run it in an empty folder, with $PROGRAM set to the built tool.
set -eu

"$PROGRAM" example |
  sed 's/"shift_minutes": 240/"shift_minutes": 1/; s/_hour": 600/_hour": 100/; s/\[6, .*\]/[10]/' > usual.json

# In one of these every plan earns enough, and in the other hardly any keeps the pace.
sed 's/evenness_percent": 2/evenness_percent": 100/' usual.json > generous.json
sed 's/"picks_per_minute": [0-9]*/"picks_per_minute": 1/; s/, "accepts_rhythm": true//' usual.json > tight.json

for file in usual.json generous.json tight.json; do
  timeout 120 "$PROGRAM" compare "$file" --tries 1000000 --days 1 > out || [ $? = 1 ] ||
    { echo "$file: compare didn't finish"; exit 1; }
  grep -q found: out
done
