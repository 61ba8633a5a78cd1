#!/bin/sh
# A slow belt piles thousands of items in front of each sorter, and still has to take seconds.
set -eu

"$PROGRAM" example | sed 's/_hour": 600/_hour": 19000/' > piled.json

# Items also gather out of reach, in view, or under what lands while the sorters watch.
sed 's/"width_cm": 80/"width_cm": 500/' piled.json > wide.json
sed 's/"item_cm": [0-9]*/"item_cm": 1/' piled.json > tiny.json
sed 's/"at_cm": \([0-9]*\)0/"at_cm": \1/' piled.json > head.json

# Sorters who wait for a rhythm keep watching all that's in view.
sed '/João/! s/\("picks": .*\) }/\1, "rhythm": 1 }/' tiny.json > waiting.json

for file in piled.json wide.json tiny.json head.json waiting.json; do
  for speed in 0.1 1; do
    timeout 120 "$PROGRAM" show "$file" --assignment usual --speed "$speed" > out ||
      { echo "$file at $speed m/min: show didn't finish"; exit 1; }
    grep -q Income: out
  done
done
