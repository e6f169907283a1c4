#!/usr/bin/env python3
"""A save keeps a file's permissions, and a new file can be read only by its owner."""
import os
import stat

from terminal import Terminal


def mode(path):
    return stat.S_IMODE(os.stat(path).st_mode)


os.umask(0o022)
with open("shared.json", "w") as file:
    file.write('{"start": "2027-01-04", "items": [{"id": 3, "title": "Fix rounding"}]}')
os.chmod("shared.json", 0o664)
with Terminal(["shared.json"]) as terminal:
    terminal.wait_for("Fix rounding")
    terminal.press("2x", "Finished #3")
assert mode("shared.json") == 0o664

with Terminal(["new.json"]) as terminal:
    terminal.wait_for("Press n")
    terminal.press("n\r", "Added P1")
assert mode("new.json") == 0o600
