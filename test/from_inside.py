#!/usr/bin/env python3
# Checks on a real disk what --replace says when it's run from inside the earlier results.
import os

from harness import WEST, expect_refusal, expect_saved, extract, scene, write, write_earlier_results

for out in ['.', '../pass']:
    with scene(out) as top:
        os.chdir(write('pass/requests.csv', b'channel,first,last,reason\n').parent)
        expect_refusal(top, 3, 'outside', '--replace', '/dev/stdin', '-o', out, input=WEST)

# However the folder is named, and whatever else is wrong, the advice comes first and then works.
with scene('every name') as top:
    write_earlier_results('pass')
    os.makedirs('pass/plots/old')
    os.symlink('pass', 'alias')
    os.symlink('.', 'here')
    east = write(top / 'east.bin', WEST)
    refused_anyway = [
        '/dev/stdin',
        write(top / 'pass/west.bin', WEST),
        write(top / '.partial-tree-of-pass/.partial-tree-1/west.bin', WEST),
        write(top / 'idle.bin', bytes.fromhex('1acffc1d407f0000000007fe55555555555555555555b5d3')),
    ]

    os.chmod('.partial-tree-of-pass', 0o700)
    for cwd, up in [('pass', '.'), ('alias', '.'), ('pass/plots/old', '../..')]:
        names = ['pass', 'pass/', 'pass/.', 'pass/plots/..', 'alias', 'alias/', 'here/pass']
        for out in [up, *[f'{above}/{name}' for above in [f'{up}/..', top] for name in names]]:
            for recording in [east, *refused_anyway]:
                expect_refusal(top, 3, 'outside', '--replace', recording, '-o', out,
                               cwd=cwd, input=WEST)

    os.mkdir('pass-2')
    expect_saved(extract('--replace', east, '-o', '../pass', cwd='pass-2'), 'pass')

with scene('an empty folder, which leaves the working folder removed') as top:
    east = write(top / 'east.bin', WEST)
    os.mkdir('pass')
    os.chdir('pass')
    for _ in range(2):
        expect_saved(extract('--replace', east, '-o', top / 'pass'), top / 'pass')
