#!/bin/sh
# Runs the built program on the largest packets and on the longest channel.
. "$(dirname "$0")/harness.sh"

# 64 MB of the largest packets, in the largest frames, through the counter's wrap.
{ printf '\000\052\300\000\377\377'; seq 20000 | head -c 65536; } > big
double big 10
expect_exit 0 framex build -c 62=big --frame-size 2048 --first-counter 16777000 -o sent

# Two passes overlap, and each is cut in the middle of a frame.
head -c 40000000 sent > east
tail -c +30000000 sent > west
expect_exit 0 framex extract west east --frame-size 2048 -o both
cmp big both/instrument-0042.pkt

# Alone, the first has 19,493 whole frames. They hold 606 packets, and 29 more would end the next.
expect_exit 1 framex extract east --frame-size 2048 -o alone
head -c $((606 * 65542)) big | cmp - alone/instrument-0042.pkt
printf 'channel,first,last,reason\n62,19277,19305,after_last\n' | diff - alone/requests.csv
expect_exit 0 framex extract west east --frame-size 2048 --replace -o alone
diff -r both alone
rm -r big sent east west both alone

# The smallest frames hold a byte each, so this is the most frames that a channel can have.
printf '\000\007\300\000\000\001ab' > packet
cp packet small
double small 20
expect_exit 0 framex build -c 0=small --frame-size 11 --first-counter 12000000 -o sent
expect_exit 0 framex extract sent --frame-size 11 -o longest
grep -q '^channel 0: 8,388,608 frames' out
cmp small longest/instrument-0007.pkt

# With one packet more, the counters no longer settle the order, and that has to be said.
expect_exit 0 framex build -c 0=packet --frame-size 11 --first-counter 3611392 -o next
expect_exit 1 framex extract sent next --frame-size 11 -o beyond
grep -q '^channel 0: the counters span more than 8,388,608 frames' out
cat small packet | cmp - beyond/instrument-0007.pkt

expect_exit 2 framex build -c 0=small -c 0=packet --frame-size 11 -o too-long
grep -q 'channel 0 needs more than 8,388,608 frames' err
test ! -e too-long
