#!/bin/sh
# With the defaults, the example's recommended plan earns at least R$ 1,150, and show finds nobody
# over their pace on any of its ten days.
set -eu

"$PROGRAM" example > coop.json
"$PROGRAM" compare coop.json > out
awk '/^Income: R\$/ { income = $3 + 0 } END { exit !(income >= 1150) }' out ||
  { echo "the recommended plan earns too little: $(cat out)"; exit 1; }

speed=$(sed -n 's/^Recommended: .* at \(.*\) m\/min$/\1/p' out)
sed -n '/^{"name"/,$p' out | sed '$s/$/,/' > roster
sed '/"assignments": \[/r roster' coop.json > pasted.json
for seed in $(seq 1 10); do
  "$PROGRAM" show pasted.json --assignment new --speed "$speed" --seed "$seed" > day
  if grep OVER day; then echo "seed $seed is over the pace"; exit 1; fi
done
