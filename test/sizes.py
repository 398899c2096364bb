#!/usr/bin/env python3
"""Plays the built program, $PROGRAM, on a huge terminal that then shrinks to almost nothing."""
import fcntl
import os
import pty
import re
import select
import signal
import struct
import subprocess
import termios
import time

keyboard, terminal = pty.openpty()


def resize(columns, rows):
    fcntl.ioctl(keyboard, termios.TIOCSWINSZ, struct.pack("4H", rows, columns, 0, 0))


def wait_for(text):
    output, deadline = b"", time.monotonic() + 20
    while text not in output:
        assert time.monotonic() < deadline, f"it never showed {text}"
        if select.select([keyboard], [], [], 0.1)[0]:
            output += os.read(keyboard, 1 << 16)
    assert b"panic" not in output.lower(), output[-500:]


def show_at(columns, rows, text):
    resize(columns, rows)
    program.send_signal(signal.SIGWINCH)
    wait_for(text)


resize(640, 180)
program = subprocess.Popen(
    [os.environ["PROGRAM"], "--seed", "1"],
    stdin=terminal,
    stdout=terminal,
    stderr=subprocess.PIPE,
    env={**os.environ, "TERM": "xterm-256color", "COLORTERM": "truecolor", "NO_COLOR": ""},
)
os.close(terminal)
try:
    wait_for(b"begin")
    os.write(keyboard, b"\r")
    wait_for(b"energy")
    os.write(keyboard, b" ")
    wait_for(b"235;250;255")  # the flash of a new echo
    show_at(10, 3, b"energy")
    show_at(80, 24, b"pause")
    os.write(keyboard, b"qy")
    try:
        while select.select([keyboard], [], [], 20)[0] and os.read(keyboard, 1 << 16):
            pass
    except OSError:
        pass  # On Linux, this is how a read says that the program has closed the terminal.

    assert program.wait(20) == 0

    # An unoptimized build remarks on any event that takes 100 ms, as one can at this size.
    remark = rb"(?s)A task has held its core for .*?It kept that core for [^\n]*\n"
    errors = re.sub(remark, b"", program.stderr.read())
    assert errors == b"", errors
finally:
    program.kill()
