#!/bin/sh
# Twelve sorters take over a quarter of an hour. A terminal has to show how far they've got, and
# that they've got further, within two minutes. The run is stopped as soon as it has.
set -eu

script -qec true /dev/null < /dev/null > /dev/null 2>&1 ||
  { echo "this needs util-linux's script, for a terminal" > "$SKIP_FILE"; exit 0; }

stations=$(for n in 1 3 5 7 9 11; do
  printf '{"at_cm":%d50,"side":"left"},{"at_cm":%d50,"side":"right"},' "$n" $((n + 1))
done)
sorters=$(printf '{"name":"S%d","reach_cm":60,"accepts_rhythm":true},' $(seq 1 12))
cat > twelve.json << END
{ "shift_minutes": 480, "picks_per_minute": 32,
  "belt": { "length_cm": 1400, "width_cm": 80, "feed_kg_per_hour": 1200,
    "meters_per_minute": [6, 10, 14, 18, 24], "stations": [${stations%,}] },
  $("$PROGRAM" example | sed -n '/"materials"/,/^  \],/p')
  "sorters": [${sorters%,}] }
END

touch screen
script -qfc 'echo $$ > pid; exec timeout --foreground 120 "$PROGRAM" compare twelve.json > out' \
  /dev/null < /dev/null >> screen &
terminal=$!
until [ "$(grep '[0-9]' screen | sort -u | wc -l)" -ge 3 ]; do
  kill -0 "$terminal" 2> /dev/null || { echo "it looked stuck: $(cat screen)"; exit 1; }
  sleep 1
done
kill "$(cat pid)"
wait
