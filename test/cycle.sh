#!/bin/sh
# Rides an hour at the top speed in the shortest cycle and the longest, and in one that isn't a
# whole number of milliseconds. A hoof whose `lands` is 0 lands on the first frame of every cycle.
set -eu

for cycle in "24 120" "240 120" "47 119.881"; do
  set -- $cycle
  python3 "$(dirname "$0")/gallop.py" "$1" "$2" > scene.json
  "$PROGRAM" scene.json --chart --fps "$2" --out cycle.csv
  awk -F, -v frames="$1" '
    NR > 2 && /left_hind lands/ != (($1 - 1) % frames == 0) { print "off its cycle: " $0; exit 1 }
    END { if (NR < 431000) exit 1 }
  ' cycle.csv
done

"$PROGRAM" scene.json --out cycle.svg
python3 "$(dirname "$0")/browser_limit.py" cycle.svg
