#!/bin/sh
# Runs each of README.md's commands with $PROGRAM, and checks that it prints what's shown below it.
set -eu

project="$(dirname "$0")/.."
cp -R "$project/examples" .
mkdir out
cp "$PROGRAM" out/horse

python3 - "$project/README.md" <<'PY'
import re, subprocess, sys
readme = open(sys.argv[1], encoding="utf-8").read()
examples = re.findall(r"^    \$ ((?:.*\|\n)*.*)\n((?:    [^$].*\n)*)", readme, re.MULTILINE)
assert examples and len(examples) == readme.count("\n    $ ")
for command, shown in examples:
    printed = subprocess.check_output(command, shell=True, stderr=subprocess.STDOUT, text=True)
    assert printed.splitlines() == [line[4:] for line in shown.splitlines()], (command, printed)
PY
