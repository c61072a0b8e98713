#!/bin/sh
# Runs README.md's examples with the built program, $PROGRAM. It runs in an empty folder.
. "$(dirname "$0")/harness.sh"

for n in 1 2 3 4 5; do printf '\000\052\300\000\000\010picture %s' $n; done > camera.pkt
framex build --frame-size 20 -c 0=camera.pkt -o sent.bin
{ head -c 60 sent.bin; tail -c +70 sent.bin | head -c 70; } > east.bin
tail -c +40 sent.bin > west.bin

expect_exit 1 framex extract --frame-size 20 east.bin -o pass
diff - out <<END
east.bin: 4 good frames, 34 bytes skipped
channel 0: 4 frames, 2 to request, 10 bytes in broken packets
instrument 42: 2 packets
END
diff - pass/requests.csv <<END
channel,first,last,reason
0,2,2,missing
0,5,5,after_last
END

framex extract --replace --frame-size 20 east.bin west.bin -o pass
cmp camera.pkt pass/instrument-0042.pkt

# The raw example.
framex build --randomize --frame-size 20 -c 0=camera.pkt -o link.bin
python3 - > raw.bin <<'END'
import sys
bits = ''.join(f'{byte:08b}' for byte in open('link.bin', 'rb').read())
bits = '101' + bits[:500] + bits[501:960] + bits[960:].translate({48: 49, 49: 48}) + '000000'
sys.stdout.buffer.write(int(bits, 2).to_bytes(len(bits) // 8, 'big'))
END

expect_exit 1 framex extract --raw --frame-size 20 raw.bin -o heard
diff - out <<END
raw.bin: 8 good frames (4 inverted, 8 randomized, 0 with a damaged marker), 200 bits skipped
channel 0: 8 frames, 1 to request, 5 bytes in broken packets
instrument 42: 4 packets
END
printf 'channel,first,last,reason\n0,2,2,missing\n' | diff - heard/requests.csv
{ head -c 15 camera.pkt; tail -c 45 camera.pkt; } | cmp - heard/instrument-0042.pkt
