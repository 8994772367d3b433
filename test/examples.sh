#!/bin/sh
# Animators have drawn from the examples, so $PROGRAM gives exactly what it always has for them.
set -eu

check() {
  scene="$(dirname "$0")/../examples/$1.json"
  {
    "$PROGRAM" "$scene"
    "$PROGRAM" "$scene" --chart --fps 120
    "$PROGRAM" "$scene" --sheet --every 10
    "$PROGRAM" "$scene" --stills "$1" --every 10
    cat "$1"/*.svg
  } > output 2>&1

  test "$(cksum < output)" = "$2" || { echo "$1.json now gives $(cksum < output)"; exit 1; }
}

check ride "465617920 5482289"
check pony "2958910441 2177691"
