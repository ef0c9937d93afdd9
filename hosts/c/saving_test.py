"""Stops the caller that's named as the argument at each byte that it saves."""
import resource
import signal
import subprocess
import sys
import tempfile
from pathlib import Path

OUTPUTS = ("changes", "undo")


def run(original, edited, room, on_overflow):
    """Lets no file grow past `room` bytes. Returns the exit code, and the files that were left."""

    def limit():
        resource.setrlimit(resource.RLIMIT_CORE, (0, 0))
        resource.setrlimit(resource.RLIMIT_FSIZE, (room, room))
        signal.signal(signal.SIGXFSZ, on_overflow)

    with tempfile.TemporaryDirectory() as inputs, tempfile.TemporaryDirectory() as outputs:
        Path(inputs, "export").write_text(original)
        Path(inputs, "edited").write_text(edited)
        paths = [Path(inputs, "export"), Path(inputs, "edited")]
        paths += [Path(outputs, name) for name in OUTPUTS]
        done = subprocess.run([sys.argv[1], *paths], preexec_fn=limit, capture_output=True, timeout=60)
        left = list(Path(outputs).iterdir())
        assert all(path.stat().st_mode & 0o077 == 0 for path in left)
        return done.returncode, {path.name: path.read_bytes() for path in left}


def check(original, edited):
    code, whole = run(original, edited, 1000, signal.SIG_DFL)
    assert code == 0 and set(whole) == set(OUTPUTS)
    needed = max(map(len, whole.values()))
    assert run(original, edited, needed, signal.SIG_DFL) == (0, whole)

    for room in range(needed):
        # The write fails, as it would on a full disk.
        assert run(original, edited, room, signal.SIG_IGN) == (1, {})

        # The caller is killed, with no chance to clean up.
        code, left = run(original, edited, room, signal.SIG_DFL)
        assert code == -signal.SIGXFSZ
        assert not set(left) & set(OUTPUTS), f"killed at byte {room}, it left {left}"


# Each of the two files has a turn at being the longer.
group = "dn: cn=Staff\nmember: cn=Ann\nmember: cn=Bob\n"
check("", group)
check(group, "version: 1\n")
