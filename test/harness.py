# What the scripts that run the built program, $PROGRAM, on a real disk have in common.
import contextlib
import glob
import os
import shutil
import struct
import subprocess
import tempfile
from pathlib import Path

PROGRAM = os.environ['PROGRAM']
EXTRACT = [PROGRAM, 'extract', '--raw', '--frame-size', '20']

# Two frames, with two packets of instrument 754.
WEST = bytes.fromhex('30567f606a021208e888be4000d7936c50001d59cbaf37471e'
                     '53003e240f5b022772477436321f25e584b1145f191c3d6d')


@contextlib.contextmanager
def scene(*label):
    """Works in a new folder, and prints the label if that fails."""
    start = os.getcwd()
    with tempfile.TemporaryDirectory(dir=start) as top:
        os.chdir(top)
        try:
            yield Path(top)
        except Exception:
            print('failed:', *label)
            raise
        finally:
            os.chdir(start)


def extract(*args, **how):
    return subprocess.run([*EXTRACT, *args], capture_output=True, timeout=60, **how)


def write(path, contents):
    path = Path(path)
    path.parent.mkdir(parents=True, exist_ok=True)
    path.write_bytes(contents)
    return path


def write_earlier_results(folder):
    write(f'{folder}/requests.csv', b'channel,first,last,reason\n')
    write(f'{folder}/instrument-0007.pkt', b'\0\7@\0\0\3abcd')


def kill_a_run(out):
    """Returns the unfinished folder that a killed run has left in the output's hidden copy."""
    packets = b''.join(struct.pack('>HHHB', number, 0xC000, 0, 0) for number in range(2047))
    build = ['build', '--frame-size', '20', '-c', f'0={write("many.pkt", packets)}', '-o', 'many']
    subprocess.run([PROGRAM, *build], check=True)

    def unfinished():
        return glob.glob(f'{out.parent}/.partial-tree-*/.partial-tree-*/instrument-0000.pkt')

    for _ in range(100):
        with subprocess.Popen([*EXTRACT, 'many', '-o', out], stdout=subprocess.DEVNULL) as run:
            while run.poll() is None and not unfinished():
                pass
            run.kill()
        if found := unfinished():
            return Path(found[0]).parent
        shutil.rmtree(out)
    raise AssertionError('no run was caught while it saved')


def snapshot(top):
    def state(path):
        stat = path.lstat()
        return stat.st_ino, stat.st_mode, stat.st_gid, path.is_file() and path.read_bytes()

    return {path: state(path) for path in top.rglob('*')}


def expect_refusal(run, exit_code, words):
    assert (run.returncode, run.stdout) == (exit_code, b''), run
    assert run.stderr.count(b'\n') == 1 and words.encode() in run.stderr, run


def expect_saved(run, out):
    assert (run.returncode, run.stderr) == (0, b''), run
    assert run.stdout.endswith(
        b': 2 good frames (1 inverted, 1 randomized, 1 with a damaged marker), 9 bits skipped\n'
        b'channel 2: 2 frames, 0 to request, 0 bytes in broken packets\n'
        b'instrument 754: 2 packets\n'), run
    assert sorted(os.listdir(out)) == ['instrument-0754.pkt', 'requests.csv']
