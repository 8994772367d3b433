#!/bin/sh
# Saves the most stills that $PROGRAM allows, across the farthest ride, and checks that they don't
# grow along the way.
set -eu

python3 "$(dirname "$0")/gallop.py" > scene.json
"$PROGRAM" scene.json --stills shots --fps 120 --frames 2043-432000 --every 43

python3 - <<'PY'
import os, re, xml.etree.ElementTree as tree
names = sorted(os.listdir("shots"))
assert names == [f"{number:06}.svg" for number in range(2043, 432001, 43)] and len(names) == 10_000
sizes = [os.path.getsize(f"shots/{name}") for name in names]
assert max(sizes) < 1.1 * sizes[0], (sizes[0], max(sizes))

# Small numbers are ones that any renderer places exactly.
for name in names[::99]:
    for element in tree.parse(f"shots/{name}").iter():
        assert "animate" not in element.tag
        for key in ("transform", "d", "x", "points", "width"):
            assert not re.search(r"(?<![.0-9])[0-9]{5}", element.get(key, "")), (name, element.attrib)
PY
