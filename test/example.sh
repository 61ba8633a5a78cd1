#!/bin/sh
# With the defaults and no rhythms, the example's recommended plan earns R$ 1,338.25, and show finds
# nobody over their pace on any of its ten days. slow/example.sh has the example as it's printed.
set -eu
. "$(dirname "$0")/helpers.sh"

"$PROGRAM" example | without_rhythms > coop.json
"$PROGRAM" compare coop.json > out
grep -qF 'Income: R$ 1338.25,' out ||
  { echo "the recommended plan's income has changed: $(cat out)"; exit 1; }

expect_pasted_plan_keeps_pace coop.json out
