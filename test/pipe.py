#!/usr/bin/env python3
"""A backlog that came through a named pipe can't be read again, so a preview mustn't wait for it."""
import fcntl
import os
import pty
import select
import struct
import subprocess
import termios

os.mkfifo("pipe.json")
keyboard, terminal = pty.openpty()
fcntl.ioctl(terminal, termios.TIOCSWINSZ, struct.pack("4H", 24, 80, 0, 0))
program = subprocess.Popen([os.environ["PROGRAM"], "pipe.json"], stdin=terminal, stdout=terminal)
os.close(terminal)


def wait_for(expected):
    drawn = b""
    while expected.encode() not in drawn:
        assert select.select([keyboard], [], [], 30)[0], f"{expected!r} wasn't drawn"
        drawn += os.read(keyboard, 65536)


try:
    with open("pipe.json", "w") as pipe:
        pipe.write('{"start": "2027-01-04", "items": [{"id": 1, "title": "Sign-in"}]}')
    wait_for("Sign-in")
    os.write(keyboard, b"2 ")
    wait_for("Moving #1")
finally:
    program.kill()
