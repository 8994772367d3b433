#!/bin/sh
# Rides an hour at the top speed in the shortest cycle and the longest, and in one that isn't a
# whole number of milliseconds. A hoof whose `lands` is 0 lands on the first frame of every cycle.
set -eu

for cycle in "24 120" "240 120" "47 119.881"; do
  set -- $cycle
  python3 - "$(dirname "$0")/../examples/ride.json" "$1" "$2" > scene.json <<'PY'
import json, sys
scene = json.load(open(sys.argv[1]))
scene["gaits"][3]["cycle"] = {"frames": int(sys.argv[2]), "fps": float(sys.argv[3])}
scene["speeds"] = [{"time": time, "speed": 32} for time in (0, 3600)]
json.dump(scene, sys.stdout)
PY

  "$PROGRAM" scene.json --chart --fps "$2" --out cycle.csv
  awk -F, -v frames="$1" '
    NR > 2 && /left_hind lands/ != (($1 - 1) % frames == 0) { print "off its cycle: " $0; exit 1 }
    END { if (NR < 431000) exit 1 }
  ' cycle.csv
done

"$PROGRAM" scene.json --out cycle.svg
python3 "$(dirname "$0")/browser_limit.py" cycle.svg
