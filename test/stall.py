#!/usr/bin/env python3
"""Plays the built program, $PROGRAM, on a terminal that stops taking output in mid-flight."""
import fcntl
import os
import pty
import re
import select
import struct
import subprocess
import termios
import time

keyboard, terminal = pty.openpty()
fcntl.ioctl(keyboard, termios.TIOCSWINSZ, struct.pack("4H", 24, 80, 0, 0))
output = b""


def wait_for(text):
    global output
    deadline = time.monotonic() + 20
    while text not in output:
        assert time.monotonic() < deadline, f"it never showed {text}"
        if select.select([keyboard], [], [], 0.1)[0]:
            output += os.read(keyboard, 1 << 16)


program = subprocess.Popen(
    [os.environ["PROGRAM"], "--seed", "3"],
    stdin=terminal,
    stdout=terminal,
    env={**os.environ, "TERM": "xterm-256color"},
)
try:
    wait_for(b"begin")
    os.write(keyboard, b"\r")
    wait_for(b"25s")
    cried = time.monotonic()
    os.write(keyboard, b" ")
    wait_for(b"24s")

    termios.tcflow(terminal, termios.TCOOFF)
    time.sleep(1)
    os.write(keyboard, b"p")
    flown = time.monotonic() - cried
    time.sleep(4)
    termios.tcflow(terminal, termios.TCOON)
    wait_for(b"Paused")
    seconds = int(re.findall(rb"energy +(\d+)s", output)[-1])
    assert seconds >= 24 - flown - 1, f"{seconds}s are left, after a flight of {flown:.1f}s"

    # It can be quit while it's stuck, and then puts the terminal back once it can.
    termios.tcflow(terminal, termios.TCOOFF)
    os.write(keyboard, b"q")
    time.sleep(0.3)
    os.write(keyboard, b"y")
    time.sleep(0.3)
    termios.tcflow(terminal, termios.TCOON)
    wait_for(b"\x1b[?1049l")
    assert program.wait(20) == 0
    is_silent = not select.select([keyboard], [], [], 0.1)[0]
    assert is_silent and output.endswith(b"\x1b[?1049l"), "it drew on the shell's screen"
finally:
    program.kill()
