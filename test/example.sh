#!/bin/sh
# With the defaults and no rhythms, the example's recommended plan earns R$ 1,338.25, as it did before
# there were any, and show finds nobody over their pace on any of its ten days. slow/example.sh has
# the example as it's printed.
set -eu

"$PROGRAM" example | sed 's/, "accepts_rhythm": true//' > coop.json
"$PROGRAM" compare coop.json > out
grep -qF 'Income: R$ 1338.25,' out ||
  { echo "the recommended plan's income has changed: $(cat out)"; exit 1; }

speed=$(sed -n 's/^Recommended: .* at \(.*\) m\/min$/\1/p' out)
sed -n '/^{"name"/,$p' out | sed '$s/$/,/' > roster
sed '/"assignments": \[/r roster' coop.json > pasted.json
for seed in $(seq 1 10); do
  "$PROGRAM" show pasted.json --assignment new --speed "$speed" --seed "$seed" > day
  if grep OVER day; then echo "seed $seed is over the pace"; exit 1; fi
done
