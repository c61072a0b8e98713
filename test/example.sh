#!/bin/sh
# Runs README.md's example with the built program, $PROGRAM. It runs in an empty folder.
set -eu
framex() { "$PROGRAM" "$@"; }

for n in 1 2 3 4 5; do printf '\000\052\300\000\000\010picture %s' $n; done > camera.pkt
framex build --frame-size 20 -c 0=camera.pkt -o sent.bin
{ head -c 60 sent.bin; tail -c +70 sent.bin | head -c 70; } > east.bin
tail -c +40 sent.bin > west.bin

code=0
framex extract --frame-size 20 east.bin -o alone > summary || code=$?
test "$code" = 1
diff - summary <<END
east.bin: 4 good frames, 34 bytes skipped
channel 0: 4 frames, 2 to request, 10 bytes in broken packets
instrument 42: 2 packets
END
diff - alone/requests.csv <<END
channel,first,last,reason
0,2,2,missing
0,5,5,after_last
END

framex extract --frame-size 20 east.bin west.bin -o both
cmp camera.pkt both/instrument-0042.pkt
