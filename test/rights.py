#!/usr/bin/env python3
# Checks on a real disk that saving never gives anyone a right to the folder that they lacked.
import itertools
import os
import random
import struct
import sys
from pathlib import Path

from harness import (WEST, attempt, expect_error, expect_saved, kill_a_run, scene, write,
                     write_earlier_results)

ACCESS, DEFAULT = 'system.posix_acl_access', 'system.posix_acl_default'
OWNER, USER, OWN_GROUP, GROUP, MASK, OTHERS = 1, 2, 4, 8, 16, 32
COLLEAGUE, MY_GROUP = os.geteuid() + 1000, os.getegid()
STAFF = min(set(os.getgroups()) - {MY_GROUP}, default=MY_GROUP + 50)
GROUPS = [MY_GROUP, STAFF, max(MY_GROUP, STAFF) + 1]

# Each kind of save that replaces a folder: whether that has earlier results, and the options.
KINDS = [(False, []), (False, ['--replace']), (True, ['--replace'])]


def set_list(path, kind, group, mask, others, named):
    """Each of `named` is a tag, the rights and an id."""
    entries = [(OWNER, 7, 0), (OWN_GROUP, group, 0), (MASK, mask, 0), (OTHERS, others, 0), *named]
    packed = b''.join(struct.pack('<HHI', *entry) for entry in sorted(entries))
    os.setxattr(path, kind, struct.pack('<I', 2) + packed)


def let_colleague_read(path, kind):
    set_list(path, kind, group=0, mask=5, others=0, named=[(USER, 5, COLLEAGUE)])


def make_folder(path, is_full=False, mode=None, group=-1):
    os.mkdir(path)
    if is_full:
        write_earlier_results(path)
    os.chown(path, -1, group)
    if mode is not None:
        os.chmod(path, mode)


def save(top, options, umask=0o022):
    write('west.bin', WEST)
    return attempt(top, 'west.bin', *options, '-o', 'pass', umask=umask)


def read_list(path, kind):
    packed = os.getxattr(path, kind) if kind in os.listxattr(path) else b''
    return list(struct.iter_unpack('<HHI', packed[4:]))


def rights(path):
    """Everything that anyone may do, by the steps that Linux takes."""
    stat, entries = os.stat(path), read_list(path, ACCESS)
    mask = stat.st_mode >> 3 & 7
    if not entries or not mask:
        entries = [(OWN_GROUP, mask, 0)]

    def grants(user, groups):
        if user == stat.st_uid:
            return [stat.st_mode >> 6]
        return (
            [bits & mask for tag, bits, id in entries if (tag, id) == (USER, user)]
            or [bits & mask for tag, bits, id in entries
                if tag == GROUP and id in groups or tag == OWN_GROUP and stat.st_gid in groups]
            or [stat.st_mode])

    found = set()
    users = [os.geteuid(), COLLEAGUE, COLLEAGUE + 1]
    for user, *groups in itertools.product(users, *[[None, group] for group in GROUPS]):
        for bits in grants(user, groups):
            found |= {(user, *groups, wanted) for wanted in range(1, 8) if bits & wanted == wanted}
            if bits & 2 and (user == stat.st_uid or not stat.st_mode & 0o1000):
                found.add((user, *groups, "remove others' files"))
    return found


def names_in_lists(path):
    return {(kind, entry) for kind in [ACCESS, DEFAULT] for entry in read_list(path, kind)
            if entry[0] in [USER, GROUP]}


def group_passed_on(path):
    return os.stat(path).st_gid if os.stat(path).st_mode & 0o2000 else None


def draw_bits(rng):
    return rng.choice([0, 5, 5, 7, rng.randrange(8)])


def draw_list(rng, path, kind):
    names = [(USER, draw_bits(rng), rng.choice([COLLEAGUE, os.geteuid()])),
             (GROUP, draw_bits(rng), rng.choice(GROUPS))]
    group, mask, others = draw_bits(rng), draw_bits(rng), draw_bits(rng)
    set_list(path, kind, group, mask, others, rng.sample(names, rng.randint(1, 2)))


def draw_parent(rng):
    os.chown('.', -1, rng.choice([MY_GROUP, STAFF]))
    os.chmod('.', rng.choice([0o755, 0o2755]))
    if rng.random() < 0.4:
        draw_list(rng, '.', DEFAULT)
    elif read_list('.', DEFAULT):
        os.removexattr('.', DEFAULT)


try:
    with scene('this machine'):
        make_folder('pass', group=STAFF)
        let_colleague_read('pass', ACCESS)
except (OSError, AttributeError):
    Path(os.environ['SKIP_FILE']).write_text('this needs POSIX access lists and a second group')
    sys.exit()

for is_full, options in KINDS:
    with scene('a list of its own', is_full, options) as top:
        make_folder('pass', is_full, 0o700)
        let_colleague_read('pass', ACCESS)
        expect_error(save(top, options), 3, 'access list')

    with scene('a group of its own', is_full, options) as top:
        make_folder('pass', is_full, 0o750, STAFF)
        expect_error(save(top, options), 3, 'group')

    with scene('a group with the same rights as everyone', is_full, options) as top:
        make_folder('pass', is_full, 0o755, STAFF)
        expect_saved(save(top, options), 'pass')

    with scene('an inherited list', is_full, options) as top:
        let_colleague_read('.', DEFAULT)
        make_folder('pass', is_full)
        expect_saved(save(top, options), 'pass')

    with scene('an inherited group', is_full, options) as top:
        os.chown('.', -1, STAFF)
        os.chmod('.', 0o2750)
        make_folder('pass', is_full, 0o2750)
        expect_saved(save(top, options), 'pass')

    with scene("a refusal leaves a killed run's copy too", is_full, options) as top:
        kill_a_run(Path('pass'))
        make_folder('pass', is_full, 0o750, STAFF)
        expect_error(save(top, options), 3, 'group')
        let_colleague_read('pass', ACCESS)
        expect_error(save(top, options), 3, 'access list')

# Whatever the folder and its parent are like, nobody gains a right.
saved_count = 0
for seed in range(1500):
    rng = random.Random(seed)
    with scene('seed', seed) as top:
        is_full, options = rng.choice(KINDS)
        draw_parent(rng)
        mode = rng.choice([0o700] * 5 + [0o1700, 0o500]) | draw_bits(rng) << 3 | draw_bits(rng)
        make_folder('pass', is_full, rng.choice([None, mode, mode]), rng.choice([-1, -1, STAFF]))
        for kind in [ACCESS, DEFAULT]:
            if rng.random() < 0.1:
                draw_list(rng, 'pass', kind)

        # A save builds inside a hidden copy that it can't clear, and so inherits from that.
        if rng.random() < 0.2:
            os.mkdir('.partial-tree-of-pass', 0o700)
            write('.partial-tree-of-pass/.partial-tree-1/plan.txt', b'Keep this.')
        if rng.random() < 0.4:
            draw_parent(rng)

        had, named = rights('pass'), names_in_lists('pass')
        run = save(top, options, rng.choice([0, 0o002, 0o022, 0o027, 0o077]))
        assert rights('pass') <= had, rights('pass') - had
        assert names_in_lists('pass') >= named
        if run.returncode == 0:
            expect_saved(run, 'pass')
            saved_count += 1
        elif b'blocking a save' in run.stderr:
            expect_error(run, 3, 'remove it and try again')
            assert group_passed_on('.partial-tree-of-pass') != group_passed_on('.')
        else:
            expect_error(run, 3, 'the new one would')

assert saved_count > 500, saved_count  # So refusing everything doesn't pass.
