"""Fails if the SVG has a length or a movement that Chromium would cut short."""
import re
import sys

limit = 33_554_428
picture = open(sys.argv[1], "rb").read()
picture = re.sub(rb" (d|keyTimes)='[^']*'", b"", picture)  # Chromium takes a path's data whole.
largest = max((int(digits[0]) for digits in re.finditer(rb"[0-9]{8,}", picture)), default=0)
if largest > limit:
    sys.exit(f"the SVG has the number {largest}, which Chromium cuts to {limit}")
