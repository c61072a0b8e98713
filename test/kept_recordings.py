#!/usr/bin/env python3
# Checks on a real disk that a run never removes a recording that it reads.
from harness import *

with scene('a pipe from the folder') as top:
    write_earlier_results('pass')
    write('pass/west.bin', WEST)
    before = snapshot(top)
    expect_refusal(extract('--replace', '/dev/stdin', '-o', 'pass', input=WEST), 2, 'west.bin')
    assert snapshot(top) == before
    expect_saved(extract('pass/west.bin', '-o', 'check'), 'check')
    expect_saved(extract('--replace', '/dev/stdin', '-o', 'check', input=WEST), 'check')

with scene('a recording in the hidden copy') as top:
    write_earlier_results('pass')
    west = write('.partial-tree-of-pass/.partial-tree-1/west.bin', WEST)
    before = snapshot(top)
    expect_refusal(extract('--replace', west, '-o', 'pass'), 2, 'west.bin')
    assert snapshot(top) == before
