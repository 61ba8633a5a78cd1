# Functions for the scripts in test/ and slow/. They write their files in the working folder.

# Prints the setup in the given file, or on standard input, with nobody accepting a rhythm.
without_rhythms() {
  sed 's/, "accepts_rhythm": true//' "$@"
}

# Takes a setup file and compare's report on it. Pastes the recommended plan into a copy of the
# file, and checks that show finds nobody over their pace on any of the ten days.
expect_pasted_plan_keeps_pace() {
  speed=$(sed -n 's/^Recommended: .* at \(.*\) m\/min$/\1/p' "$2")
  sed -n '/^{"name"/,$p' "$2" | sed '$s/$/,/' > roster
  sed '/"assignments": \[/r roster' "$1" > pasted.json
  for seed in $(seq 1 10); do
    "$PROGRAM" show pasted.json --assignment new --speed "$speed" --seed "$seed" > day
    if grep OVER day; then echo "seed $seed is over the pace"; exit 1; fi
  done
}

# Writes three setups with a one-minute shift, on which a try costs little, and names them in
# $quick_setups. In generous.json every plan earns enough, and in tight.json hardly any keeps the pace.
write_quick_setups() {
  "$PROGRAM" example |
    sed 's/"shift_minutes": 240/"shift_minutes": 1/; s/_hour": 600/_hour": 100/; s/\[6, .*\]/[10]/' > usual.json
  sed 's/evenness_percent": 2/evenness_percent": 100/' usual.json > generous.json
  without_rhythms usual.json | sed 's/"picks_per_minute": [0-9]*/"picks_per_minute": 1/' > tight.json
  quick_setups="usual.json generous.json tight.json"
}

# Takes a setup file and a number of tries. The search has to finish within two minutes, whether or
# not a plan can be recommended.
expect_search_finishes() {
  timeout 120 "$PROGRAM" compare "$1" --tries "$2" --days 1 > out || [ $? = 1 ] ||
    { echo "$1: compare didn't finish" >&2; exit 1; }
  grep -q found: out || exit 1
}
