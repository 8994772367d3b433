#!/bin/sh
# No scene goes farther than an hour at the top speed, so none has larger numbers in its SVG.
set -eu

python3 "$(dirname "$0")/gallop.py" > scene.json
"$PROGRAM" scene.json --out far.svg
python3 "$(dirname "$0")/browser_limit.py" far.svg
