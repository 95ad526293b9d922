"""Runs the built program, $PROGRAM, on a terminal of its own."""
import contextlib
import fcntl
import os
import pty
import select
import struct
import subprocess
import termios
import time


@contextlib.contextmanager
def start_program():
    """Opens cart.json in a window of 80 by 24. Yields the process, and our end of its terminal."""
    keyboard, terminal = pty.openpty()
    fcntl.ioctl(terminal, termios.TIOCSWINSZ, struct.pack("4H", 24, 80, 0, 0))
    program = subprocess.Popen([os.environ["PROGRAM"], "cart.json"], stdin=terminal, stdout=terminal)
    os.close(terminal)
    try:
        yield program, keyboard
    finally:
        program.kill()
        os.close(keyboard)


def read(keyboard, seconds, until=None):
    """Returns what the program writes in this time, or until it writes that text or ends."""
    deadline, output = time.monotonic() + seconds, b""
    while not (until and until in output):
        if not select.select([keyboard], [], [], max(deadline - time.monotonic(), 0))[0]:
            break
        try:
            output += os.read(keyboard, 65536)
        except OSError:
            break
    assert not until or until in output, f"no {until} in {output}"
    return output
