#!/bin/sh
# With the defaults, the example's recommended plan sorts the PET and earns at least R$ 2,400, and
# show finds nobody over their pace on any of its ten days. This takes nearly two minutes, so the
# gate leaves it out. Run it in an empty folder, with $PROGRAM set to the built tool.
set -eu
. "$(dirname "$0")/../test/helpers.sh"

"$PROGRAM" example > coop.json
"$PROGRAM" compare coop.json > out
awk '/^Income: R\$/ { income = $3 + 0 } END { exit !(income >= 2400) }' out ||
  { echo "the recommended plan earns too little: $(cat out)"; exit 1; }
awk '/^Items/ { in_table = 1 } in_table && $1 == "PET" { is_sorted = $3 > $2 / 2 } END { exit !is_sorted }' out ||
  { echo "most of the PET isn't sorted: $(cat out)"; exit 1; }

expect_pasted_plan_keeps_pace coop.json out
