#!/bin/sh
# Checks on a real disk that the built program, $PROGRAM, won't overwrite an input by another name.
set -eu

printf '\000\052\300\000\000\000a' > camera
cp camera original
ln -s camera soft
ln camera hard

for out in soft hard; do
  code=0
  "$PROGRAM" build -c 0=camera -o "$out" 2> err || code=$?
  test "$code" = 2
  echo 'framex: camera is both an input and the output' | diff - err
  cmp original "$out"
done

# A link to the folder that holds a recording isn't a new folder.
mkdir passes
"$PROGRAM" build -c 0=camera -o passes/requests.csv
cp passes/requests.csv recording
ln -s passes alias
code=0
"$PROGRAM" extract passes/requests.csv -o alias 2> err || code=$?
test "$code" = 3
cmp recording passes/requests.csv
