#!/bin/sh
# Checks on a real disk what the built program, $PROGRAM, does with --replace and links or pipes.
set -eu

printf '\000\052\300\000\000\000a' > camera
"$PROGRAM" build -c 0=camera -o sent
"$PROGRAM" extract sent -o fresh > summary

mkdir out kept linked empty
echo stale > out/requests.csv
cp sent out/east
echo 'Keep this.' > kept/plan.txt
ln -s ../kept out/plots
ln -s ../out/requests.csv linked/requests.csv
ln -s out alias
ln -s empty unused
ln -s nowhere dangling
ln -s out/east soft
ln out/east hard
cp -RP out before

# refused CODE MESSAGE ARGUMENT...
refused() {
  expected_code=$1 message=$2
  shift 2
  code=0
  "$PROGRAM" extract "$@" 2> err || code=$?
  test "$code" = "$expected_code"
  echo "framex: $message" | diff - err
  diff -r before out
}

for link in alias alias/ unused dangling; do
  refused 3 "couldn't create the folder $link: it already exists" sent -o "$link"
  refused 3 "couldn't create the folder $link: it already exists" sent --replace -o "$link"
done

refused 3 "couldn't replace the folder linked: it has no file named requests.csv" \
  sent --replace -o linked
test -L linked/requests.csv

for input in soft alias/east "$PWD/out/east" /dev/stdin; do
  refused 2 "$input is in out, so --replace would remove it" "$input" --replace -o out < out/east
done

# A hard link outlives the name in the folder, and a link in the folder isn't followed.
"$PROGRAM" extract hard --replace -o out/ > summary
diff -r fresh out
cmp sent hard
echo 'Keep this.' | diff - kept/plan.txt

# This is how a shell passes `<(cat sent)`.
echo stale > out/instrument-0007.pkt
cat sent | "$PROGRAM" extract /dev/fd/3 --replace -o out 3<&0 < /dev/null > summary
diff -r fresh out
test ! -e .partial-tree-of-out
