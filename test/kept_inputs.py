#!/usr/bin/env python3
# Checks on a real disk that a run never overwrites or removes a file that it reads, whether that's
# passed by its name, a link, a redirect or a pipe.
import contextlib
import itertools
import os
import subprocess
from pathlib import Path

from harness import (CAMERA, WEST, build_camera, expect_camera_saved, expect_exact_refusal,
                     expect_refusal, expect_saved, extract, framex, kill_a_run, scene, write,
                     write_earlier_results)


def by_name(recording, *args):
    return extract(recording, *args)


def by_link(recording, *args):
    os.symlink(recording, 'link')
    run = extract('link', *args)
    os.remove('link')
    return run


def by_redirect(recording, *args):
    with open(recording) as file:
        return extract('/dev/stdin', *args, stdin=file)


@contextlib.contextmanager
def piped(recording):
    """Gives a descriptor, as a shell does for `<(cat recording)`."""
    with subprocess.Popen(['cat', recording], stdout=subprocess.PIPE) as cat:
        yield cat.stdout.fileno()


def by_pipe(recording, *args):
    with piped(recording) as pipe:
        return extract(f'/dev/fd/{pipe}', *args, pass_fds=[pipe])


def by_named_pipe_that_goes(recording, *args):
    os.mkfifo('fifo')
    with subprocess.Popen(['sh', '-c', 'exec > fifo; rm fifo; cat "$0"', recording]):
        return extract('fifo', *args)


FILE_WAYS = [by_name, by_link, by_redirect]
WAYS = [*FILE_WAYS, by_pipe, by_named_pipe_that_goes]

for make_link in [os.symlink, os.link]:
    with scene("build's output is its input", make_link) as top:
        make_link(write('camera.pkt', CAMERA), 'link')
        expect_exact_refusal(top, 2, 'camera.pkt is both an input and the output',
                             'build', '-c', '0=camera.pkt', '-o', 'link')

with scene('a recording in the folder, by other names') as top:
    write_earlier_results('pass')
    east = build_camera('pass/east.bin')
    os.symlink('pass', 'alias')
    os.symlink(east, 'soft')
    os.link(east, 'hard')
    for name in ['soft', 'alias/east.bin', top / east, '/dev/stdin']:
        with open(east) as file:
            expect_exact_refusal(top, 2, f'{name} is in pass, so --replace would remove it',
                                 'extract', name, '--replace', '-o', 'pass', stdin=file)

    # A hard link outlives the name in the folder.
    sent = east.read_bytes()
    expect_camera_saved(framex('extract', 'hard', '--replace', '-o', 'pass/'), 'pass')
    assert Path('hard').read_bytes() == sent

with scene('a pipe from outside the folder'):
    write_earlier_results('pass')
    with piped(build_camera('sent.bin')) as pipe:
        run = framex('extract', f'/dev/fd/{pipe}', '--replace', '-o', 'pass', pass_fds=[pipe])
    expect_camera_saved(run, 'pass')
    assert not os.path.exists('.partial-tree-of-pass')

with scene('a pipe from the folder') as top:
    write_earlier_results('pass')
    write('pass/west.bin', WEST)
    expect_refusal(top, 2, 'west.bin', '--replace', '/dev/stdin', '-o', 'pass', input=WEST)
    expect_saved(extract('pass/west.bin', '-o', 'check'), 'check')
    expect_saved(extract('--replace', '/dev/stdin', '-o', 'check', input=WEST), 'check')

with scene('a recording in the hidden copy') as top:
    write_earlier_results('pass')
    west = write('.partial-tree-of-pass/.partial-tree-1/west.bin', WEST)
    expect_refusal(top, 2, 'west.bin', '--replace', west, '-o', 'pass')

# Wherever a save removes files, however a recording there is passed, and whatever the output is.
for name, occupant in itertools.product(['pass', 'p' * 238, 'p' * 239], ['none', 'empty', 'full']):
    with scene(name, occupant) as top:
        os.chdir(write('desk/east.bin', WEST).parent)
        out = Path('..', name)
        unfinished = kill_a_run(out)
        hidden = [unfinished, unfinished / 'raw', unfinished.parent]
        cases = list(itertools.product(hidden, [[], ['--replace']]))
        if occupant == 'empty':
            out.mkdir()
        if occupant == 'full':
            write_earlier_results(out)
            cases += [(out, ['--replace']), (out / 'raw', ['--replace'])]

        # README.md gives this limit: such a copy can only be found by a recording's own path.
        ways = FILE_WAYS if len(name) > 238 and occupant == 'none' else WAYS
        for (place, options), way in itertools.product(cases, ways):
            recording = write(place / 'west.bin', WEST)
            expect_refusal(top, 2, 'remove', recording, 'east.bin', *options, '-o', out, way=way)
            recording.unlink()
            if place.name == 'raw':
                place.rmdir()

        # With nothing but results left in either place, even a pipe clears both.
        expect_saved(by_pipe('east.bin', '--replace', '-o', out), out)
        assert not unfinished.parent.exists()

# A pipe may come from anything that isn't exactly a file of results.
for name, make in [
    *[(name, Path.touch) for name in [
        'instrument-007.pkt', 'instrument-00007.pkt', 'instrument-+007.pkt', 'instrument-000a.pkt',
        'instrument-0007.pkt.gz', 'old-instrument-0007.pkt', 'requests.csv~', '.notes']],
    ('instrument-0008.pkt', Path.mkdir),
    ('instrument-0008.pkt', os.mkfifo),
    ('instrument-0008.pkt', lambda path: path.symlink_to('instrument-0007.pkt')),
]:
    with scene(name, make) as top:
        write_earlier_results('pass')
        make(Path('pass', name))
        expect_refusal(top, 2, name, '--replace', '/dev/stdin', '-o', 'pass', input=WEST)

with scene("another output's hidden copy"):
    west = write(kill_a_run(Path('pass-2')) / 'west.bin', WEST)
    kill_a_run(Path('pass'))
    for way in WAYS:
        expect_saved(way(west, '--replace', '-o', 'pass'), 'pass')

with scene('a recording with no name'), open(write('west.bin', WEST)) as file:
    os.remove('west.bin')
    kill_a_run(Path('pass'))
    run = extract(f'/dev/fd/{file.fileno()}', '-o', 'pass', pass_fds=[file.fileno()])
    expect_saved(run, 'pass')
