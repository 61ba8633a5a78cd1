#!/bin/sh
# The most tries that are allowed take seconds on a short shift. If each try cost more than the one
# before, they'd take many minutes. The three runs together take over a minute, so the gate leaves
# this out. Run it in an empty folder, with $PROGRAM set to the built tool.
set -eu
. "$(dirname "$0")/../test/helpers.sh"

write_quick_setups
for file in $quick_setups; do
  expect_search_finishes "$file" 1000000
done
