#!/usr/bin/env python3
# Checks on a real disk what --replace says when it's run from inside the earlier results.
from harness import *

for out in ['.', '../pass']:
    with scene(out) as top:
        os.chdir(write('pass/requests.csv', b'channel,first,last,reason\n').parent)
        before = snapshot(top)
        expect_refusal(extract('--replace', '/dev/stdin', '-o', out, input=WEST), 3, 'outside')
        assert snapshot(top) == before
