"""Runs the built program, $PROGRAM, on a terminal of its own. The scripts beside this import it."""
import fcntl
import os
import pty
import select
import struct
import subprocess
import termios
import time


class Terminal:
    """Use it in a `with`, which kills the program if it's still running at the end."""

    def __init__(self, arguments, lines=24, columns=80):
        self.keyboard, terminal = pty.openpty()
        fcntl.ioctl(terminal, termios.TIOCSWINSZ, struct.pack("4H", lines, columns, 0, 0))
        command = [os.environ["PROGRAM"], *arguments]
        self.program = subprocess.Popen(command, stdin=terminal, stdout=terminal)
        os.close(terminal)

    def __enter__(self):
        return self

    def __exit__(self, *_):
        self.program.kill()

    def wait_for(self, expected):
        drawn = b""
        while expected.encode() not in drawn:
            assert select.select([self.keyboard], [], [], 30)[0], f"{expected!r} wasn't drawn"
            drawn += os.read(self.keyboard, 65536)

    def press(self, keys, expected):
        """Types the keys, and waits until the text is drawn. Returns how long that took."""
        started = time.monotonic()
        os.write(self.keyboard, keys.encode())
        self.wait_for(expected)
        seconds = time.monotonic() - started
        print(f"{seconds:.2f} s: {expected}")
        return seconds

    def quit(self):
        os.write(self.keyboard, b"q")
        try:
            while os.read(self.keyboard, 65536):
                pass
        except OSError:
            pass  # On Linux, this is how a read says that the program has closed the terminal.
        assert self.program.wait() == 0
