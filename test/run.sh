#!/bin/sh
# Runs the built program, $PROGRAM, on each example, and checks that it writes well-formed XML.
set -eu

for scene in "$(dirname "$0")"/../examples/*.json; do
  "$PROGRAM" "$scene" --out saved.svg
  "$PROGRAM" - < "$scene" | cmp - saved.svg
  python3 -c 'import xml.etree.ElementTree as tree; tree.parse("saved.svg")'
  "$PROGRAM" "$scene" --sheet --frames 1-120 --out saved.svg
  python3 -c 'import xml.etree.ElementTree as tree; tree.parse("saved.svg")'
done
