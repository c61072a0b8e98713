#!/bin/sh
# Checks on a real disk what the built program does with --replace and links or pipes.
. "$(dirname "$0")/harness.sh"

printf '\000\052\300\000\000\000a' > camera
framex build -c 0=camera -o sent
framex extract sent -o fresh > summary

mkdir pass kept linked empty
echo stale > pass/requests.csv
cp sent pass/east
echo 'Keep this.' > kept/plan.txt
ln -s ../kept pass/plots
ln -s ../pass/requests.csv linked/requests.csv
ln -s pass alias
ln -s empty unused
ln -s nowhere dangling
ln -s pass/east soft
ln pass/east hard
cp -RP pass before

# refused CODE MESSAGE ARGUMENT...
refused() {
  expected_code=$1 message=$2
  shift 2
  expect_exit "$expected_code" framex extract "$@"
  echo "framex: $message" | diff - err
  diff -r before pass
}

for link in alias alias/ unused dangling; do
  refused 3 "couldn't create the folder $link: it already exists" sent -o "$link"
  refused 3 "couldn't create the folder $link: it already exists" sent --replace -o "$link"
done

refused 3 "couldn't replace the folder linked: it has no file named requests.csv" \
  sent --replace -o linked
test -L linked/requests.csv

for input in soft alias/east "$PWD/pass/east" /dev/stdin; do
  refused 2 "$input is in pass, so --replace would remove it" "$input" --replace -o pass < pass/east
done

# A hard link outlives the name in the folder, and a link in the folder isn't followed.
framex extract hard --replace -o pass/ > summary
diff -r fresh pass
cmp sent hard
echo 'Keep this.' | diff - kept/plan.txt

# This is how a shell passes `<(cat sent)`.
echo stale > pass/instrument-0007.pkt
cat sent | framex extract /dev/fd/3 --replace -o pass 3<&0 < /dev/null > summary
diff -r fresh pass
test ! -e .partial-tree-of-pass
