#!/usr/bin/env python3
"""A backlog that came through a named pipe can't be read again, so a preview mustn't wait for it."""
import os

from terminal import Terminal

os.mkfifo("pipe.json")
with Terminal(["pipe.json"]) as terminal:
    with open("pipe.json", "w") as pipe:
        pipe.write('{"start": "2027-01-04", "items": [{"id": 1, "title": "Sign-in"}]}')
    terminal.wait_for("Sign-in")
    terminal.press("2 ", "Moving #1")
