#!/bin/sh
# No scene goes farther than an hour at the top speed, so none has larger numbers in its SVG.
set -eu

python3 - "$(dirname "$0")/../examples/ride.json" > scene.json <<'PY'
import json, sys
scene = json.load(open(sys.argv[1]))
scene["speeds"] = [{"time": time, "speed": 32} for time in (0, 3600)]
json.dump(scene, sys.stdout)
PY

"$PROGRAM" scene.json --out far.svg
python3 "$(dirname "$0")/browser_limit.py" far.svg
