#!/bin/sh
# Runs the built program, $PROGRAM, on a channel that has all 16,777,216 counters.
set -eu

# frames FILE FIRST_COUNTER
frames() {
  "$PROGRAM" build --frame-size 20 -c 0="$1" --first-counter "$2" -o built
  cat built
}

printf '\000\052\300\000\000\015AAAAAAAAAAAAAA' > a
printf '\000\052\300\000\000\015BBBBBBBBBBBBBB' > b
printf '\007\377\300\000\000\003UUUU' > idle
for _ in $(seq 23); do cat idle idle > twice; mv twice idle; done

# Frame 5 has the end of one packet, and frame 4, which was sent last, has the start of another.
# The two stretches of idle packets overlap by two frames, and agree.
{
  frames a 4 | tail -c 24
  frames idle 6
  frames idle 8388612
  frames b 4 | head -c 24
} > every-counter

code=0
"$PROGRAM" extract --frame-size 20 every-counter -o pass > out 2> err || code=$?
test "$code" = 2
echo 'framex: channel 0 has a good frame for every counter, so nothing shows where it began' |
  diff - err
test ! -s out
test ! -e pass

# With frame 4 disputed, the run is saved.
frames a 4 > rival
code=0
"$PROGRAM" extract --frame-size 20 every-counter rival -o pass > out || code=$?
test "$code" = 1
test "$(ls pass)" = requests.csv
printf 'channel,first,last,reason\n0,4,4,disputed\n' | diff - pass/requests.csv
