#!/bin/sh
# A try costs no more than the one before, so one long run takes about as much processor time as
# sixteen runs of a sixteenth as many tries. It may take three times as much, since it holds more in
# memory. slow/tries.sh makes the most tries that are allowed.
set -eu
. "$(dirname "$0")/helpers.sh"

# Takes a file, a number of runs and the tries for each. Prints their processor time in milliseconds.
cost() (
  for _ in $(seq "$2"); do expect_search_finishes "$1" "$3"; done
  times > used
  awk -F '[ms]' 'NR == 2 { printf "%d", ($1 * 60 + $2) * 1000 }' used
)

write_quick_setups
for file in $quick_setups; do
  short=$(cost "$file" 16 10000)
  long=$(cost "$file" 1 160000)
  echo "$file: $short ms in short runs, and $long ms in one"
  [ "$long" -le $((3 * short)) ]
done
