#!/usr/bin/env python3
# Checks on a real disk that saving never gives anyone a right to the folder that they lacked.
import struct
import sys

from harness import *

ACCESS, DEFAULT = 'system.posix_acl_access', 'system.posix_acl_default'
OWNER, USER, OWN_GROUP, GROUP, MASK, OTHERS = 1, 2, 4, 8, 16, 32
COLLEAGUE, MY_GROUP = os.geteuid() + 1000, os.getegid()
STAFF = min(set(os.getgroups()) - {MY_GROUP}, default=MY_GROUP + 50)


def set_list(path, kind, group, mask, others, named):
    """Each of `named` is a tag, the rights and an id."""
    entries = [(OWNER, 7, 0), (OWN_GROUP, group, 0), (MASK, mask, 0), (OTHERS, others, 0), *named]
    packed = b''.join(struct.pack('<HHI', *entry) for entry in sorted(entries))
    os.setxattr(path, kind, struct.pack('<I', 2) + packed)


def let_colleague_read(path, kind):
    set_list(path, kind, group=0, mask=5, others=0, named=[(USER, 5, COLLEAGUE)])


def make_folder(path, is_full=False, mode=None, group=-1):
    os.mkdir(path)
    if is_full:
        write_earlier_results(path)
    os.chown(path, -1, group)
    if mode is not None:
        os.chmod(path, mode)


def save(top, options, umask=0o022):
    write('west.bin', WEST)
    before = snapshot(top)
    run = extract('west.bin', *options, '-o', 'pass', umask=umask)
    assert run.returncode == 0 or snapshot(top) == before, run
    return run


try:
    with scene('this machine'):
        make_folder('pass', group=STAFF)
        let_colleague_read('pass', ACCESS)
except (OSError, AttributeError):
    Path(os.environ['SKIP_FILE']).write_text('this needs POSIX access lists and a second group')
    sys.exit()

KINDS = [(False, []), (False, ['--replace']), (True, ['--replace'])]
for is_full, options in KINDS:
    with scene('a list of its own', is_full, options) as top:
        make_folder('pass', is_full, 0o700)
        let_colleague_read('pass', ACCESS)
        expect_refusal(save(top, options), 3, 'access list')

    with scene('a group of its own', is_full, options) as top:
        make_folder('pass', is_full, 0o750, STAFF)
        expect_refusal(save(top, options), 3, 'group')

    with scene('a group with the same rights as everyone', is_full, options) as top:
        make_folder('pass', is_full, 0o755, STAFF)
        expect_saved(save(top, options), 'pass')

    with scene('an inherited list', is_full, options) as top:
        let_colleague_read('.', DEFAULT)
        make_folder('pass', is_full)
        expect_saved(save(top, options), 'pass')

    with scene('an inherited group', is_full, options) as top:
        os.chown('.', -1, STAFF)
        os.chmod('.', 0o2750)
        make_folder('pass', is_full, 0o2750)
        expect_saved(save(top, options), 'pass')
