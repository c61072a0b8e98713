#!/bin/sh
# Checks on a real disk that the built program won't overwrite an input by another name.
. "$(dirname "$0")/harness.sh"

printf '\000\052\300\000\000\000a' > camera
cp camera original
ln -s camera soft
ln camera hard

for out in soft hard; do
  expect_exit 2 framex build -c 0=camera -o "$out"
  echo 'framex: camera is both an input and the output' | diff - err
  cmp original "$out"
done

# A link to the folder that holds a recording isn't a new folder.
mkdir passes
framex build -c 0=camera -o passes/requests.csv
cp passes/requests.csv recording
ln -s passes alias
expect_exit 3 framex extract passes/requests.csv -o alias
cmp recording passes/requests.csv
