#!/bin/sh
# Runs the built program on a channel that has all 16,777,216 counters.
. "$(dirname "$0")/harness.sh"

# frames FILE FIRST_COUNTER
frames() {
  framex build --frame-size 20 -c 0="$1" --first-counter "$2" -o built
  cat built
}

printf '\000\052\300\000\000\015AAAAAAAAAAAAAA' > a
printf '\000\052\300\000\000\015BBBBBBBBBBBBBB' > b
printf '\007\377\300\000\000\003UUUU' > idle
double idle 23

# Frame 5 has the end of one packet, and frame 4, which was sent last, has the start of another.
# The two stretches of idle packets overlap by two frames, and agree.
{
  frames a 4 | tail -c 24
  frames idle 6
  frames idle 8388612
  frames b 4 | head -c 24
} > every-counter

expect_exit 2 framex extract --frame-size 20 every-counter -o pass
echo 'framex: channel 0 has a good frame for every counter, so nothing shows where it began' |
  diff - err
test ! -s out
test ! -e pass

# With frame 4 disputed, the run is saved.
frames a 4 > rival
expect_exit 1 framex extract --frame-size 20 every-counter rival -o pass
test "$(ls pass)" = requests.csv
printf 'channel,first,last,reason\n0,4,4,disputed\n' | diff - pass/requests.csv
