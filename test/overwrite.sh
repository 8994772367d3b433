#!/bin/sh
# However the scene reaches $PROGRAM, and whatever --out calls its file, the scene is kept.
set -eu

original="$(dirname "$0")/../examples/pony.json"
cp "$original" scene.json
ln -s scene.json soft.json
ln scene.json hard.json

for out in scene.json ./scene.json soft.json hard.json; do
  for command in \
    '"$PROGRAM" scene.json --out "$1"' \
    '"$PROGRAM" soft.json --out "$1"' \
    '"$PROGRAM" /dev/stdin --out "$1" < scene.json' \
    '"$PROGRAM" - --out "$1" < scene.json' \
    '"$PROGRAM" - --out "$1" <> scene.json' \
    'cat scene.json | "$PROGRAM" - --out "$1"' \
    'sed s/1.3/1.4/ scene.json | "$PROGRAM" - --out "$1"' \
    'cat scene.json | "$PROGRAM" /dev/stdin --out "$1"'
  do
    status=0
    sh -c "$command" sh "$out" 2> error.txt || status=$?
    if [ "$status" != 2 ] || ! grep -q 'would overwrite' error.txt || ! cmp "$original" "$out"; then
      echo "with $out as \$1, this exited with $status: $command"
      exit 1
    fi
  done
done

# The same goes for a still, and then no other is saved either.
for make in 'cp scene.json' 'ln scene.json' 'ln -s ../scene.json'; do
  mkdir shots
  $make shots/000002.svg
  status=0
  "$PROGRAM" scene.json --stills shots --frames 1-3 2> error.txt || status=$?
  test "$status" = 2
  grep -q 'would overwrite' error.txt
  cmp "$original" shots/000002.svg
  test "$(ls -A shots)" = 000002.svg
  rm -r shots
done

# A file that doesn't begin with a brace is replaced, even one of the scene's size.
tr '{' '<' < "$original" > other.svg
"$PROGRAM" - --out other.svg < scene.json
test "$(tail -n 1 other.svg)" = "</svg>"

# A pipe isn't read, and a log behind standard output is added to.
"$PROGRAM" scene.json --chart --frames 1 --out /dev/stdout | cat > log.txt
"$PROGRAM" scene.json --chart --frames 1 --out /dev/stdout >> log.txt
test "$(wc -l < log.txt)" -eq 4
