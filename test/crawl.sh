#!/bin/sh
# The slowest belt piles thousands of items in front of each sorter, and still has to take seconds.
set -eu

"$PROGRAM" example | sed 's/_hour": 600/_hour": 19000/' > piled.json
timeout 120 "$PROGRAM" show piled.json --assignment usual --speed 0.1 > out
grep -q Income: out
