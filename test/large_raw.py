#!/usr/bin/env python3
# Runs the built program, $PROGRAM, on a raw recording of 1 GB. A tenth of it is noise, and a
# thousand slips and flips each have to cost just one frame.
import os
import random
import struct
import subprocess
import time

from harness import PROGRAM

STRETCHES, FRAMES_EACH, NOISE_BYTES = 1000, 805, 100_000
STRUCK = 400  # the frame of each stretch that has a fault
FRAME_BITS = 8 * 1119
rng = random.Random(1)
body = rng.randbytes(1095)


def packet(counter):
    """Each packet fills one frame."""
    return struct.pack('>HHHI', 42, 0xC000, 1098, counter) + body


def packets_of(stretch, lost=None):
    first = stretch * FRAMES_EACH
    return b''.join(packet(first + index) for index in range(FRAMES_EACH) if index != lost)


class Receiver:
    def __init__(self, file):
        self.file, self.is_inverted, self.spare, self.spare_count = file, False, 0, 0

    def write(self, bits, count):
        if self.is_inverted:
            bits ^= (1 << count) - 1
        bits |= self.spare << count
        size, self.spare_count = divmod(count + self.spare_count, 8)
        self.spare = bits & ((1 << self.spare_count) - 1)
        self.file.write((bits >> self.spare_count).to_bytes(size, 'big'))


with open('packets', 'wb') as file:
    for stretch in range(STRETCHES):
        file.write(packets_of(stretch))

subprocess.run([PROGRAM, 'build', '--randomize', '-c', '0=packets', '-o', 'sent'], check=True)
os.remove('packets')

inverted_count = 0
with open('sent', 'rb') as sent, open('raw', 'wb') as raw:
    receiver = Receiver(raw)
    for stretch in range(STRETCHES):
        receiver.write(rng.getrandbits(8 * NOISE_BYTES), 8 * NOISE_BYTES)
        bits = int.from_bytes(sent.read(FRAMES_EACH * FRAME_BITS // 8), 'big')
        before = STRUCK * FRAME_BITS + rng.randrange(32, FRAME_BITS - 32)
        after = FRAMES_EACH * FRAME_BITS - before
        receiver.write(bits >> after, before)
        inverted_count += receiver.is_inverted * STRUCK

        fault = rng.choice(['gain', 'loss', 'flip'])
        if fault == 'gain':
            receiver.write(rng.getrandbits(1), 1)
        elif fault == 'loss':
            after -= 1
        else:
            receiver.is_inverted = not receiver.is_inverted

        receiver.write(bits & ((1 << after) - 1), after)
        inverted_count += receiver.is_inverted * (FRAMES_EACH - STRUCK - 1)

    receiver.write(0, 7)

os.remove('sent')

began = time.monotonic()
run = subprocess.run([PROGRAM, 'extract', '--raw', 'raw', '-o', 'out'], capture_output=True, text=True)
seconds = time.monotonic() - began

skipped = 8 * os.path.getsize('raw') - 804_000 * FRAME_BITS
assert (run.returncode, run.stderr) == (1, ''), run
assert run.stdout.splitlines() == [
    f'raw: 804,000 good frames ({inverted_count:,} inverted, 804,000 randomized, '
    f'0 with a damaged marker), {skipped:,} bits skipped',
    'channel 0: 804,000 frames, 1,000 to request, 0 bytes in broken packets',
    'instrument 42: 804,000 packets',
], run.stdout

lost = [stretch * FRAMES_EACH + STRUCK for stretch in range(STRETCHES)]
with open('out/requests.csv') as requests:
    assert requests.read().splitlines()[1:] == [f'0,{each},{each},missing' for each in lost]

with open('out/instrument-0042.pkt', 'rb') as file:
    for stretch in range(STRETCHES):
        expected = packets_of(stretch, lost=STRUCK)
        assert file.read(len(expected)) == expected, stretch
    assert file.read() == b''

assert seconds < 30, f'it took {seconds:.1f} seconds'
