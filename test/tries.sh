#!/bin/sh
# A try costs no more than the one before, so one long run takes about as much processor time as
# sixteen runs of a sixteenth as many tries. It may take three times as much, since it holds more in
# memory. slow/tries.sh makes the most tries that are allowed.
set -eu

"$PROGRAM" example |
  sed 's/"shift_minutes": 240/"shift_minutes": 1/; s/_hour": 600/_hour": 100/; s/\[6, .*\]/[10]/' > usual.json

# In one of these every plan earns enough, and in the other hardly any keeps the pace.
sed 's/evenness_percent": 2/evenness_percent": 100/' usual.json > generous.json
sed 's/"picks_per_minute": [0-9]*/"picks_per_minute": 1/; s/, "accepts_rhythm": true//' usual.json > tight.json

# Takes a file, a number of runs and the tries for each. Prints their processor time in milliseconds.
cost() (
  for _ in $(seq "$2"); do
    timeout 120 "$PROGRAM" compare "$1" --tries "$3" --days 1 > out || [ $? = 1 ] ||
      { echo "$1: compare didn't finish" >&2; exit 1; }
    grep -q found: out || exit 1
  done
  times > used
  awk -F '[ms]' 'NR == 2 { printf "%d", ($1 * 60 + $2) * 1000 }' used
)

for file in usual.json generous.json tight.json; do
  short=$(cost "$file" 16 10000)
  long=$(cost "$file" 1 160000)
  echo "$file: $short ms in short runs, and $long ms in one"
  [ "$long" -le $((3 * short)) ]
done
