# What the Python scripts have in common. Each runs the built program, $PROGRAM, on a real disk.
import contextlib
import glob
import os
import shutil
import struct
import subprocess
import tempfile
from pathlib import Path

PROGRAM = os.environ['PROGRAM']
EXTRACT = ['extract', '--raw', '--frame-size', '20']
NO_REQUESTS = b'channel,first,last,reason\n'

# One packet of instrument 42.
CAMERA = b'\0\x2a\xc0\0\0\0a'

# Two raw frames, with two packets of instrument 754. This is `flip` in src/sample_recordings.tests.
WEST = bytes.fromhex('30567f606a021208e888be4000d7936c50001d59cbaf37471e'
                     '53003e240f5b022772477436321f25e584b1145f191c3d6d')


@contextlib.contextmanager
def scene(*label):
    """Works in a new folder, and prints the label if that fails."""
    start = os.getcwd()
    with tempfile.TemporaryDirectory(dir=start) as top:
        os.chdir(top)
        try:
            yield Path(top)
        except Exception:
            print('failed:', *label)
            raise
        finally:
            os.chdir(start)


def framex(*args, **how):
    return subprocess.run([PROGRAM, *args], capture_output=True, timeout=60, **how)


def extract(*args, **how):
    return framex(*EXTRACT, *args, **how)


def write(path, contents):
    path = Path(path)
    path.parent.mkdir(parents=True, exist_ok=True)
    path.write_bytes(contents)
    return path


def write_earlier_results(folder):
    write(f'{folder}/requests.csv', NO_REQUESTS)
    write(f'{folder}/instrument-0007.pkt', b'\0\7@\0\0\3abcd')


def build_camera(path):
    """Makes a recording of CAMERA, with the default options."""
    framex('build', '-c', f'0={write("camera.pkt", CAMERA)}', '-o', path).check_returncode()
    return Path(path)


def kill_a_run(out):
    """Returns the unfinished folder that a killed run has left in the output's hidden copy."""
    packets = b''.join(struct.pack('>HHHB', number, 0xC000, 0, 0) for number in range(2047))
    source = write('many.pkt', packets)
    framex('build', '--frame-size', '20', '-c', f'0={source}', '-o', 'many').check_returncode()

    def unfinished():
        return glob.glob(f'{out.parent}/.partial-tree-*/.partial-tree-*/instrument-0000.pkt')

    command = [PROGRAM, *EXTRACT, 'many', '-o', out]
    for _ in range(100):
        with subprocess.Popen(command, stdout=subprocess.DEVNULL) as run:
            while run.poll() is None and not unfinished():
                pass
            run.kill()
        if found := unfinished():
            return Path(found[0]).parent
        shutil.rmtree(out)
    raise AssertionError('no run was caught while it saved')


def snapshot(top):
    def state(path):
        stat = path.lstat()
        return stat.st_ino, stat.st_mode, stat.st_gid, path.is_file() and path.read_bytes()

    return {path: state(path) for path in top.rglob('*')}


def attempt(top, *args, way=extract, **how):
    """Returns the run, which has to either succeed or change nothing under `top`."""
    before = snapshot(top)
    run = way(*args, **how)
    assert run.returncode == 0 or snapshot(top) == before, run
    return run


def expect_refusal(top, exit_code, words, *args, **how):
    """Makes an attempt, and expects it to fail with one line that has these words."""
    run = attempt(top, *args, **how)
    expect_error(run, exit_code, words)
    return run


def expect_exact_refusal(top, exit_code, message, *args, **how):
    """The same, for a whole command line and its whole message."""
    run = expect_refusal(top, exit_code, message, *args, way=framex, **how)
    assert run.stderr.decode() == f'framex: {message}\n', run


def expect_error(run, exit_code, words):
    assert (run.returncode, run.stdout) == (exit_code, b''), run
    assert run.stderr.count(b'\n') == 1 and words.encode() in run.stderr, run


def expect_saved(run, out):
    """Expects the results of WEST."""
    assert (run.returncode, run.stderr) == (0, b''), run
    assert run.stdout.endswith(
        b': 2 good frames (1 inverted, 1 randomized, 1 with a damaged marker), 9 bits skipped\n'
        b'channel 2: 2 frames, 0 to request, 0 bytes in broken packets\n'
        b'instrument 754: 2 packets\n'), run
    assert sorted(os.listdir(out)) == ['instrument-0754.pkt', 'requests.csv']


def expect_camera_saved(run, out):
    assert (run.returncode, run.stderr) == (0, b''), run
    saved = {path.name: path.read_bytes() for path in Path(out).iterdir()}
    assert saved == {'instrument-0042.pkt': CAMERA, 'requests.csv': NO_REQUESTS}, saved
