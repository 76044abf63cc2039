#!/usr/bin/env python3
"""Closes the terminal of the built program, $PROGRAM, just after a change, and checks its file."""
import fcntl
import json
import os
import pathlib
import pty
import select
import signal
import struct
import subprocess
import termios


def hang_up(path, sends_signal, meanwhile=lambda: None):
    """Returns the exit code. Only a program's controlling terminal sends it SIGHUP."""
    keyboard, terminal = pty.openpty()
    fcntl.ioctl(terminal, termios.TIOCSWINSZ, struct.pack("4H", 24, 80, 0, 0))
    program = subprocess.Popen(
        [os.environ["PROGRAM"], path],
        stdin=terminal,
        stdout=terminal,
        stderr=terminal,
        start_new_session=True,
        preexec_fn=(lambda: fcntl.ioctl(0, termios.TIOCSCTTY, 0)) if sends_signal else None,
    )
    os.close(terminal)
    try:
        for keys, expected in [(b"", b"a frame"), (b"+", b"Added")]:
            if keys:
                meanwhile()
            os.write(keyboard, keys)
            drawn = b""
            while expected not in drawn:
                assert select.select([keyboard], [], [], 60)[0], f"it didn't show {expected}"
                drawn += os.read(keyboard, 65536)
        os.close(keyboard)
        return program.wait(60)
    finally:
        program.kill()


for path, sends_signal in [("signaled.json", True), ("unsignaled.json", False)]:
    code = hang_up(path, sends_signal)
    assert code == -signal.SIGHUP, (path, code)
    with open(path) as file:
        assert len(json.load(file)["banks"]) == 3, path

rewritten = pathlib.Path("rewritten.json")
assert hang_up(rewritten, True, lambda: rewritten.write_text("a script's")) == -signal.SIGHUP
assert rewritten.read_text() == "a script's"
with open("unsaved/1.json") as file:
    assert len(json.load(file)["banks"]) == 3
