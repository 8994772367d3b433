#!/bin/sh
# Runs the longest schedule through $PROGRAM, with the smallest horse changing gait all the time.
set -eu

python3 - "$(dirname "$0")/../examples/ride.json" > scene.json <<'PY'
import json, sys
scene = json.load(open(sys.argv[1]))
scene["body"]["height"] = 0.3
for gait, speed in zip(scene["gaits"], [0, 1, 2, 4]):
    gait["from_speed"] = speed
scene["speeds"] = [{"time": time, "speed": [0, 6, 6, 1][time % 4]} for time in range(3601)]
json.dump(scene, sys.stdout)
PY

"$PROGRAM" scene.json --out long.svg
grep -q "dur='3600000ms'" long.svg
test "$(tail -n 1 long.svg)" = "</svg>"
python3 "$(dirname "$0")/browser_limit.py" long.svg

# The most rows and the most panels.
"$PROGRAM" scene.json --chart --fps 120 --out long.csv
test "$(wc -l < long.csv)" -eq 432001
tail -n 1 long.csv | grep -q '^432000,3599\.991,'
"$PROGRAM" scene.json --sheet --every 720 --out sheet.svg
test "$(grep -o " panel'" sheet.svg | wc -l)" -eq 120
